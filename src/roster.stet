// Who is in a class. Only its teacher sees this.
import calls
import fields
import server/backend { User }
import ./access
import ./account
import ./state { database, State }

// Anyone can type any name, so the teacher also gets the address, which has been confirmed.
pub data Student { key id: Text, name: Text, email: Text, is_removed: Bool }
pub Student is fields.Fields

export query students(user: User, class_id: Text) -> List<Student> {
  db = database.state()
  seat = access.teacher_seat(db, user, class_id)
  db.enrollments.all().under(seat.class_id).map(row => {
    (_, id) = row.key()
    email =
      database.members().get(id)?.name else panic("an account that has been used is never removed")
    Student { id, name: account.name_of(db, id), email, is_removed: row.value() is :removed }
  })
}

export query student_name(user: User, db: State, class_id: Text, student_id: Text) -> Text {
  if not access.teacher_seat(db, user, class_id).student_ids(db).has(student_id) {
    fail calls.not_found("That student isn't in this class.")
  }

  account.name_of(db, student_id)
}

// Their work is kept, and comes back with them.
export mutation set_removed(
  user: User,
  edit db: State,
  class_id: Text,
  student_id: Text,
  is_removed: Bool,
) {
  key = (access.teacher_seat(db, user, class_id).class_id, student_id)
  if not db.enrollments.has(key) {
    fail calls.not_found("That student hasn't joined this class.")
  }

  db.enrollments.put(key, if is_removed { :removed } else { :enrolled })
}
