// What a student has typed and not yet handed in, which only they can know of. It's theirs and not
// the class's, so they need no Seat to read or discard it.
import calls { SavedText, Seen, TextEdit }
import server/backend { Now, User }
import server/private_rows { Private }
import ../share/work_text { max_characters }
import ./access { Seat }
import ./daily_limits
import ./state { Place, State }

// `exists` is false before the first save, and once the text is handed in or discarded.
pub data Unfinished { saved: SavedText, exists: Bool }

export query mine(user: User, db: State, class_id: Text, assignment_id: Text) -> Unfinished {
  row = access.own_unfinished(db, user, class_id, assignment_id)
  Unfinished { saved: row.saved, exists: row.exists }
}

// `title` is none if the assignment has gone, or the student has been removed from its class.
pub data ListedText { class_id: Text, assignment_id: Text, title: Text?, beginning: Text }

export query list(user: User, db: State) -> List<ListedText> {
  db.unfinished.all()
    .under(user.id)
    .keys()
    .filter_map(((_, class_id, assignment_id)) => listed(db, user, class_id, assignment_id))
}

fn listed(db: State, user: User, class_id: Str, assignment_id: Str) -> ListedText? {
  row = access.own_unfinished(db, user, class_id, assignment_id)
  if not row.exists or row.saved.text.is_blank() { return none }
  ListedText {
    class_id,
    assignment_id,
    title: access.assignment_title(db, user, class_id, assignment_id),
    beginning: row.saved.text.trim().first_bytes(200),
  }
}

// It's refused if another device has saved a text that this one hadn't seen.
export mutation write(
  user: User,
  edit db: State,
  now: Now,
  class_id: Text,
  assignment_id: Text,
  typed: TextEdit,
) {
  run in background

  var row = access.own_unfinished(db, user, class_id, assignment_id)

  // Once a text is begun, nothing that the teacher does stops its last words from being saved.
  if not row.exists {
    seat = access.student_seat(db, user, class_id)

    // A rewrite or a redraft starts from the last text handed in, so deleting all that is a change.
    row.saved.text = last_text(db, seat, seat.place(db, assignment_id, user.id))
  }

  if typed.text.char_count() > max_characters {
    fail calls.invalid(
      "This is too long to save. Keep it to {max_characters.with_commas()} characters."
    )
  }

  revision = row.saved.revision
  row.saved.apply(typed)
  if row.saved.revision == revision { return }  // It was a repeat, or has been overtaken.
  daily_limits.spend(edit db, user, :typing, now)
  row.exists = true
  db.unfinished.put((user.id, class_id, assignment_id), Private(user.id, row))
}

fn last_text(db: State, seat: Seat, place: Place) -> Text {
  for attempt in reverse 1..=state.max_attempts {
    if seat.text(db, place.key(attempt)) is some(text) { return text }
  }

  ""
}

export mutation discard(
  user: User,
  edit db: State,
  class_id: Text,
  assignment_id: Text,
  seen: Seen<Text>,
) {
  row = access.own_unfinished(db, user, class_id, assignment_id)
  if not row.exists { return }
  seen.check_unchanged(
    row.saved.text,
    message: "You've changed this on another device. Read it again before you discard it.",
  )
  clear(edit db, user, class_id, assignment_id, seen.value)
}

// Only clears that very text, since any other has words that were saved from another device.
pub fn clear(edit db: State, user: User, class_id: Str, assignment_id: Str, text: Str) {
  var row = access.own_unfinished(db, user, class_id, assignment_id)
  if not row.exists or row.saved.text != text { return }

  // An id from `tx.new_id()` has a counter in it, by which others might notice this change.
  row.saved.replace("", "cleared {row.saved.revision}")
  row.exists = false
  db.unfinished.put((user.id, class_id, assignment_id), Private(user.id, row))
}
