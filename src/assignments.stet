// The assignments that a teacher sets.
import calls { Edit, Seen }
import server/backend { Tx, User }
import ../share/marks { Grade }
import ./access { Seat }
import ./state { attempt_of, Instructions, Place, State, Title }
import ./work

pub data Assignment { title: Title, instructions: Instructions, due: Moment? }

fn Assignment.new(row: state.Assignment) -> Assignment {
  Assignment { title: row.title, instructions: row.instructions, due: row.due }
}

fn Assignment.to_row(self) -> state.Assignment {
  state.Assignment { title: @title, instructions: @instructions, due: @due }
}

// How many students are at each stage of the attempt that they're on. A student's counts are of
// their own work alone. `missing` is for first attempts, and `asked` for redrafts.
pub data Counts {
  missing: Int = 0,
  asked: Int = 0,
  handed_in: Int = 0,
  marked: Int = 0,
  released: Int = 0,
}

pub fn Counts.new(db: State, seat: Seat, assignment_id: Str) -> Counts {
  var counts = Counts {}
  for student_id in seat.student_ids(db) {
    key = db.current_attempt(Place { class_id: seat.class_id, assignment_id, student_id })
    match seat.hand_in(db, key)?.stage {
      none if attempt_of(key) == 1 => counts.missing += 1
      none => counts.asked += 1
      some(:handed_in) => counts.handed_in += 1
      some(:marked) => counts.marked += 1
      some(:released) => counts.released += 1
    }
  }

  counts
}

// For a student, `due` is that of the attempt that they're on.
pub data ListedAssignment {
  key id: Text,
  title: Text,
  due: Moment?,
  counts: Counts,
  own_grade: Grade?,
}

// The newest comes first.
export query list(user: User, db: State, class_id: Text) -> List<ListedAssignment> {
  seat = access.seat(db, user, class_id)
  seat.assignments(db).reversed().map(((id, assignment)) => {
    own_place = Place { class_id, assignment_id: id, student_id: user.id }
    ListedAssignment {
      id,
      title: assignment.title,
      due: db.due(db.current_attempt(own_place)),
      counts: Counts(db, seat, id),
      own_grade: work.standing_grade(db, seat, own_place),
    }
  })
}

export query one(user: User, db: State, class_id: Text, id: Text) -> Assignment {
  Assignment(access.seat(db, user, class_id).assignment(db, id))
}

export mutation add(
  user: User,
  edit db: State,
  edit tx: Tx,
  class_id: Text,
  assignment: Assignment,
) -> Text {
  seat = access.teacher_seat(db, user, class_id)
  id = tx.new_id()
  db.assignments.insert((seat.class_id, id), assignment.to_row())
  id
}

export mutation change(
  user: User,
  edit db: State,
  class_id: Text,
  id: Text,
  assignment: Edit<Assignment>,
) -> Assignment {
  edited = assignment.over(Assignment(access.teacher_seat(db, user, class_id).assignment(db, id)))
  db.assignments.put((class_id, id), edited.to_row())
  edited
}

export query can_delete(user: User, db: State, class_id: Text, id: Text) -> Bool {
  db.hand_ins.count_under((access.teacher_seat(db, user, class_id).class_id, id)) == 0
}

export mutation delete(
  user: User,
  edit db: State,
  class_id: Text,
  id: Text,
  seen: Seen<Assignment>,
) {
  seen.check_unchanged(Assignment(access.teacher_seat(db, user, class_id).assignment(db, id)))
  if not can_delete(user, db, class_id, id) {
    fail calls.invalid("Work has been handed in for this assignment, so it can't be deleted.")
  }

  db.assignments.remove((class_id, id))
}
