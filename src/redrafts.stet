// A teacher asks students for another attempt at an assignment, or withdraws that request.
import calls { Seen }
import server/backend { User }
import server/store
import ./access
import ./state { attempt_of, max_attempts, Place, Request, State, WorkKey }
import ./work { OpenRequest }

// The attempt that a student can be asked for now, if there is one.
pub fn next_attempt(db: State, place: Place) -> WorkKey? {
  current = db.current_attempt(place)
  if db.stage(current) != :released or attempt_of(current) == max_attempts { return none }
  place.key(attempt_of(current) + 1)
}

// `attempt` is the one that's asked for.
export mutation ask(
  user: User,
  edit db: State,
  class_id: Text,
  assignment_id: Text,
  student_id: Text,
  attempt: Int,
  due: Moment?,
) {
  place = access.teacher_seat(db, user, class_id).place(db, assignment_id, student_id)
  key = place.key(attempt)
  if attempt > max_attempts {
    fail calls.invalid("A student has {max_attempts} attempts at most.")
  }

  if db.requests.has(key) { fail calls.invalid("You've already asked for this redraft.") }
  if next_attempt(db, place) != key {
    fail calls.invalid("You can only ask for a redraft once their latest attempt is released.")
  }

  db.requests.put(key, Request { due })
}

// Asks each student who can be asked, and returns how many that was.
export mutation ask_everyone(
  user: User,
  edit db: State,
  class_id: Text,
  assignment_id: Text,
  due: Moment?,
) -> Int {
  seat = access.teacher_seat(db, user, class_id)
  _ = seat.assignment(db, assignment_id)
  next = seat.student_ids(db)
    .map(student_id => next_attempt(db, Place { class_id, assignment_id, student_id }))
  add_requests(edit db.requests, next, due)
}

// This is given just one table, so that secrecy.stet's proof can tell that its loop reads no
// secret.
fn add_requests(
  edit requests: store.Table<WorkKey, Request>,
  next: [WorkKey?],
  due: Moment?,
) -> Int {
  claim every key: WorkKey {
    requests.row(key)
      == if next.has(some(key)) { some(Request { due }) } else { (old requests).row(key) }
  }

  for i, found in next {
    invariant every key: WorkKey {
      requests.row(key)
        == if next[..i].has(some(key)) { some(Request { due }) } else { (old requests).row(key) }
    }

    if found is some(key) { requests.put(key, Request { due }) }
  }

  next.count(found => found is not none)
}

export mutation withdraw(
  user: User,
  edit db: State,
  class_id: Text,
  assignment_id: Text,
  student_id: Text,
  seen: Seen<OpenRequest>,
) {
  seat = access.teacher_seat(db, user, class_id)
  key = seat.work_key(db, assignment_id, student_id, seen.value.attempt)
  if seat.hand_in(db, key) is not none {
    fail calls.invalid("This redraft has been handed in, so its request can't be withdrawn.")
  }

  request = work.open_request(db, seat, key) else return
  seen.check_unchanged(request)
  db.requests.remove(key)
}
