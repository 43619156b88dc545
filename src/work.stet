// What a student does with an assignment: hand in their text and marks, and change them. Each
// mutation names its attempt, so one from a page that's out of date can't land on another.
import calls { Edit }
import server/backend { Now, Tx, User }
import server/private_rows { Private }
import ../share/marks { Grade, Marksheet }
import ../share/rubric { Outline, Rubric }
import ../share/work_text { WorkText }
import ./access { Seat }
import ./daily_limits
import ./state { attempt_of, Comment, HandIn, Place, SelfMarks, State, WorkKey }
import ./unfinished

pub type Stage = state.Stage

pub data Feedback { sheet: Marksheet, comment: Comment }

// One attempt, with whichever marks its reader may see.
pub data Work {
  key attempt: Int,
  text: WorkText,
  revision: Int,
  handed_in_at: Moment,
  due: Moment?,
  stage: Stage,
  self_marks: Marksheet?,
  feedback: Feedback?,
  grade: Grade?,
}

// Returns none if nothing has been handed in.
pub fn find(db: State, seat: Seat, key: WorkKey) -> Work? {
  hand_in = try seat.hand_in(db, key)
  Work {
    attempt: attempt_of(key),
    text: try seat.text(db, key),
    revision: hand_in.revision,
    handed_in_at: hand_in.at,
    due: db.due(key),
    stage: hand_in.stage,
    self_marks: seat.self_marks(db, key),
    feedback: feedback(db, seat, key),
    grade: grade(db, seat, key),
  }
}

pub fn feedback(db: State, seat: Seat, key: WorkKey) -> Feedback? {
  given = try seat.teacher_marks(db, key)
  Feedback { sheet: given.sheet, comment: given.comment }
}

// Every grade that the server sends comes from here.
pub fn grade(db: State, seat: Seat, key: WorkKey) -> Grade? {
  given = try seat.teacher_marks(db, key)
  marks.grade(seat.rubric(db), given.sheet)
}

// A student's grade for the assignment, which stands until another attempt is released.
pub fn standing_grade(db: State, seat: Seat, place: Place) -> Grade? {
  grade(db, seat, try db.graded_attempt(place))
}

// A redraft that has been asked for, and hasn't been handed in.
pub data OpenRequest { attempt: Int, due: Moment? }

pub fn open_request(db: State, seat: Seat, key: WorkKey) -> OpenRequest? {
  request = try seat.request(db, key)
  if seat.hand_in(db, key) is none {
    OpenRequest { attempt: attempt_of(key), due: request.due }
  } else {
    none
  }
}

// All of one student's work for an assignment. Their first attempt comes first.
pub data Attempts { handed_in: List<Work>, request: OpenRequest? }

pub fn attempts(db: State, seat: Seat, place: Place) -> Attempts {
  var handed_in = List<Work>()
  for attempt in 1..=state.max_attempts {
    if find(db, seat, place.key(attempt)) is some(work) { handed_in.push(work) }
  }

  Attempts { handed_in, request: open_request(db, seat, db.current_attempt(place)) }
}

export query mine(user: User, db: State, class_id: Text, assignment_id: Text) -> Attempts {
  seat = access.seat(db, user, class_id)
  attempts(db, seat, Place { class_id, assignment_id, student_id: user.id })
}

// `outline` is the one that the student marked by, which the teacher may have changed since.
pub data Entry { text: WorkText, sheet: Marksheet, outline: Outline }

export mutation hand_in(
  user: User,
  edit db: State,
  edit tx: Tx,
  class_id: Text,
  assignment_id: Text,
  attempt: Int,
  entry: Entry,
) {
  seat = access.student_seat(db, user, class_id)
  key = seat.work_key(db, assignment_id, user.id, attempt)
  if db.hand_ins.has(key) { fail calls.invalid("You've already handed this in.") }
  if attempt != 1 and seat.request(db, key) is none {
    fail calls.invalid("Your teacher isn't asking for this redraft.")
  }

  rubric = seat.rubric(db)
  if entry.outline != rubric.outline() {
    fail calls.invalid(
      "Your teacher has just changed the rubric. Check your marks, and hand in again."
    )
  }

  check_fits(entry.sheet, rubric)
  db.hand_ins.insert(key, HandIn { at: tx.now, revision: 1, stage: :handed_in })
  db.texts.put(key, Private(user.id, entry.text))
  db.self_marks.put(key, Private(user.id, SelfMarks { sheet: entry.sheet }))
  unfinished.clear(edit db, user, class_id, assignment_id, entry.text)
}

// A new text counts as handed in now, so a placeholder can't be used to beat the due date.
export mutation change_text(
  user: User,
  edit db: State,
  edit tx: Tx,
  class_id: Text,
  assignment_id: Text,
  attempt: Int,
  text: Edit<WorkText>,
) -> WorkText {
  seat = access.student_seat(db, user, class_id)
  key = seat.work_key(db, assignment_id, user.id, attempt)
  work = find(db, seat, key) else fail not_handed_in()
  if work.stage is not :handed_in {
    fail calls.invalid("Your teacher has marked this, so its text can't change now.")
  }

  new_text = text.over(work.text)
  daily_limits.spend(edit db, user, :change, tx.now)
  if new_text != work.text {
    db.hand_ins.put(key, HandIn { at: tx.now, revision: work.revision + 1, stage: :handed_in })
    db.texts.put(key, Private(user.id, new_text))
  }

  unfinished.clear(edit db, user, class_id, assignment_id, new_text)
  new_text
}

// This changes nothing that the teacher can see, so they can't tell that it happened.
export mutation change_marks(
  user: User,
  edit db: State,
  now: Now,
  class_id: Text,
  assignment_id: Text,
  attempt: Int,
  sheet: Edit<Marksheet>,
) -> Marksheet {
  seat = access.student_seat(db, user, class_id)
  key = seat.work_key(db, assignment_id, user.id, attempt)
  if db.stage(key) == :released {
    fail calls.invalid("Your result has been released, so your marks are fixed.")
  }

  new_sheet = sheet.over(seat.self_marks(db, key) else fail not_handed_in())
  check_fits(new_sheet, seat.rubric(db))
  daily_limits.spend(edit db, user, :change, now)
  db.self_marks.put(key, Private(user.id, SelfMarks { sheet: new_sheet }))
  new_sheet
}

pub fn check_fits(sheet: Marksheet, rubric: Rubric) {
  if not sheet.fits(rubric) {
    fail calls.invalid("Choose one of the rubric's levels for each quality.")
  }
}

pub fn not_handed_in() -> calls.CallError { calls.not_found("That work hasn't been handed in.") }
