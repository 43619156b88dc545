// The assignments that a teacher sets.
import calls { Edit, Seen }
import server/backend { Tx, User }
import ../share/marks { Grade }
import ./access { Seat }
import ./state { Instructions, State, Title }
import ./work

pub data Assignment { title: Title, instructions: Instructions, due: Moment? }

fn Assignment.new(row: state.Assignment) -> Assignment {
  Assignment { title: row.title, instructions: row.instructions, due: row.due }
}

fn Assignment.to_row(self) -> state.Assignment {
  state.Assignment { title: @title, instructions: @instructions, due: @due }
}

// How many students' work is at each stage. A student's counts are of their own work alone.
pub data Counts { missing: Int, handed_in: Int, marked: Int, released: Int }

pub fn Counts.new(db: State, seat: Seat, assignment_id: Str) -> Counts {
  stages =
    seat.student_ids(db).map(id => seat.hand_in(db, (seat.class_id, assignment_id, id, 1))?.stage)
  Counts {
    missing: stages.count(stage => stage is none),
    handed_in: stages.count(stage => stage == :handed_in),
    marked: stages.count(stage => stage == :marked),
    released: stages.count(stage => stage == :released),
  }
}

pub data ListedAssignment {
  key id: Text,
  title: Text,
  due: Moment?,
  counts: Counts,
  own_grade: Grade?,
}

// The newest comes first.
export query list(user: User, db: State, class_id: Text) -> List<ListedAssignment> {
  seat = access.seat(db, user, class_id)
  seat.assignments(db).reversed().map(((id, assignment)) => ListedAssignment {
    id,
    title: assignment.title,
    due: assignment.due,
    counts: Counts(db, seat, id),
    own_grade: work.grade(db, seat, (class_id, id, user.id, 1)),
  })
}

export query one(user: User, db: State, class_id: Text, id: Text) -> Assignment {
  Assignment(access.seat(db, user, class_id).assignment(db, id))
}

export mutation add(
  user: User,
  edit db: State,
  edit tx: Tx,
  class_id: Text,
  assignment: Assignment,
) -> Text {
  seat = access.teacher_seat(db, user, class_id)
  id = tx.new_id()
  db.assignments.insert((seat.class_id, id), assignment.to_row())
  id
}

export mutation change(
  user: User,
  edit db: State,
  class_id: Text,
  id: Text,
  assignment: Edit<Assignment>,
) -> Assignment {
  edited = assignment.over(Assignment(access.teacher_seat(db, user, class_id).assignment(db, id)))
  db.assignments.put((class_id, id), edited.to_row())
  edited
}

export query can_delete(user: User, db: State, class_id: Text, id: Text) -> Bool {
  db.hand_ins.count_under((access.teacher_seat(db, user, class_id).class_id, id)) == 0
}

export mutation delete(
  user: User,
  edit db: State,
  class_id: Text,
  id: Text,
  seen: Seen<Assignment>,
) {
  seen.check_unchanged(Assignment(access.teacher_seat(db, user, class_id).assignment(db, id)))
  if not can_delete(user, db, class_id, id) {
    fail calls.invalid("Work has been handed in for this assignment, so it can't be deleted.")
  }

  db.assignments.remove((class_id, id))
}
