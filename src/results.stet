// The released results that the charts and the list of grades are drawn from.
import server/backend { User }
import ../share/history { AssignmentOutcomes, History, Outcome }
import ../share/marks
import ./access { Seat }
import ./state { State, WorkKey }
import ./work

// A student gets their own, and a teacher the whole class's.
export query released(user: User, db: State, class_id: Text) -> History {
  seat = access.seat(db, user, class_id)
  student_ids = seat.student_ids(db)
  History(seat.assignments(db).map(((id, assignment)) => {
    found = student_ids.map(student_id => outcome(db, seat, (class_id, id, student_id)))
    AssignmentOutcomes { id, title: assignment.title, outcomes: found.filter_map(it => it) }
  }))
}

// Nobody may see both sets of marks before their release, so until then this is none.
fn outcome(db: State, seat: Seat, key: WorkKey) -> Outcome? {
  (own, given) = (try seat.self_marks(db, key), try seat.teacher_marks(db, key))
  Outcome {
    student_id: key.2,
    gaps: marks.gaps(own, given.sheet),
    grade: try work.grade(db, seat, key),
  }
}
