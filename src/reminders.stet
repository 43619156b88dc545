// A student's note to themselves, which they're shown whenever they next mark their own work.
import calls { Edit }
import server/backend { Now, User }
import server/private_rows { Private }
import ../share/marks { Note }
import ./access
import ./daily_limits
import ./state { State }

export query mine(user: User, db: State, class_id: Text) -> Note {
  access.seat(db, user, class_id).own_reminder(db)
}

export mutation change(
  user: User,
  edit db: State,
  now: Now,
  class_id: Text,
  note: Edit<Note>,
) -> Note {
  new_note = note.over(access.student_seat(db, user, class_id).own_reminder(db))
  daily_limits.spend(edit db, user, :change, now)
  db.reminders.put((class_id, user.id), Private(user.id, new_note))
  new_note
}
