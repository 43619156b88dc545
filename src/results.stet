// The released results that the charts and the list of grades are drawn from.
import server/backend { User }
import ../share/history { AssignmentOutcomes, History, Outcome }
import ../share/marks
import ./access { Seat }
import ./state { Assignment, State, WorkKey }
import ./work

// A student gets their own, and a teacher the whole class's.
export query released(user: User, db: State, class_id: Text) -> History {
  seat = access.seat(db, user, class_id)
  assignments = seat.assignments(db)
  keys = work_keys(class_id, assignments, seat.student_ids(db))

  // The marks are all read in one `map`, which is a shape that secrecy.stet's proof can follow.
  by_assignment(assignments, keys, keys.map(key => outcome(db, seat, key)))
}

fn work_keys(
  class_id: Str,
  assignments: [(Text, Assignment)],
  student_ids: [Text],
) -> List<WorkKey> {
  var keys = List<WorkKey>()
  for (id, _) in assignments {
    for student_id in student_ids { keys.push((class_id, id, student_id)) }
  }

  keys
}

// `found` has an entry for each of `keys`.
fn by_assignment(assignments: [(Text, Assignment)], keys: [WorkKey], found: [Outcome?]) -> History {
  var groups = Map<Text, List<Outcome>>()
  for i, (_, assignment_id, _) in keys {
    if found[i] is some(it) { groups.get_or_insert(assignment_id, []).push(it) }
  }

  History(assignments.map(((id, assignment)) => AssignmentOutcomes {
    id,
    title: assignment.title,
    outcomes: groups.get(id) else [],
  }))
}

// Nobody may see both sets of marks before their release, so until then this is none.
fn outcome(db: State, seat: Seat, key: WorkKey) -> Outcome? {
  (own, given) = (try seat.self_marks(db, key), try seat.teacher_marks(db, key))
  Outcome {
    student_id: key.2,
    gaps: marks.gaps(own, given.sheet),
    grade: try work.grade(db, seat, key),
  }
}
