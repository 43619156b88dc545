// What a teacher does with an assignment: mark each piece of work, and release the results.
import calls { Edit, Seen }
import server/backend { User }
import server/private_rows { Private }
import server/store
import ../share/marks { Gap, Grade, Level }
import ../share/row_attempt
import ./access { Seat }
import ./account
import ./redrafts
import ./state { attempt_of, HandIn, Place, State, TeacherMarks, WorkKey }
import ./work { Attempts, Feedback, OpenRequest, Stage }

pub data StudentWork { student_name: Text, attempts: Attempts }

export query work_of(
  user: User,
  db: State,
  class_id: Text,
  assignment_id: Text,
  student_id: Text,
) -> StudentWork {
  seat = access.teacher_seat(db, user, class_id)
  attempts = work.attempts(db, seat, seat.place(db, assignment_id, student_id))
  if attempts.handed_in.is_empty() { fail work.not_handed_in() }
  StudentWork { student_name: account.name_of(db, student_id), attempts }
}

// A student's own marks for one attempt: their levels added up, and their gap on each quality.
pub data Comparison { own_points: Int, gaps: List<Gap> }

// How far a student has got with the attempt that they're on. `levels` are the teacher's own, and
// empty until it's marked.
pub data Progress {
  key student_id: Text,
  name: Text,
  attempt: Int,
  stage: Stage?,
  handed_in_at: Moment?,
  due: Moment?,
  levels: List<Level>,
  grade: Grade?,
  standing_grade: Grade?,

  // For the attempt that `row_attempt.choose` picks.
  comparison: Comparison?,
  request: OpenRequest?,
  can_ask: Bool,
}

export query progress(
  user: User,
  db: State,
  class_id: Text,
  assignment_id: Text,
) -> List<Progress> {
  seat = access.teacher_seat(db, user, class_id)
  seat.student_ids(db)
    .map(student_id => progress_of(db, seat, Place { class_id, assignment_id, student_id }))
}

fn progress_of(db: State, seat: Seat, place: Place) -> Progress {
  key = db.current_attempt(place)
  hand_in = seat.hand_in(db, key)
  grade = work.grade(db, seat, key)
  shown = match row_attempt.choose(grade) {
    :current => some(key)
    :previous => db.graded_attempt(place)
  }

  Progress {
    student_id: place.student_id,
    name: account.name_of(db, place.student_id),
    attempt: attempt_of(key),
    stage: hand_in?.stage,
    handed_in_at: hand_in?.at,
    due: db.due(key),
    levels: seat.teacher_marks(db, key)?.sheet.levels() else [],
    grade,
    standing_grade: work.standing_grade(db, seat, place),
    comparison: if shown is some(it) { compare(db, seat, it) } else { none },
    request: work.open_request(db, seat, key),
    can_ask: redrafts.next_attempt(db, place) is not none,
  }
}

// A teacher can't see a student's marks before their release, so until then this is none.
fn compare(db: State, seat: Seat, key: WorkKey) -> Comparison? {
  (own, given) = (try seat.self_marks(db, key), try seat.teacher_marks(db, key))
  Comparison { own_points: own.levels().sum(), gaps: marks.gaps(own, given.sheet) }
}

// `revision` is that of the text which the teacher read. `feedback` begins as none.
export mutation save(
  user: User,
  edit db: State,
  class_id: Text,
  assignment_id: Text,
  student_id: Text,
  attempt: Int,
  revision: Seen<Int>,
  feedback: Edit<Feedback?>,
) -> Feedback? {
  seat = access.teacher_seat(db, user, class_id)
  key = seat.work_key(db, assignment_id, student_id, attempt)
  hand_in = seat.hand_in(db, key) else fail work.not_handed_in()
  if hand_in.stage is :released {
    fail calls.invalid("This result has been released, so its marks are fixed.")
  }

  revision.check_unchanged(
    hand_in.revision,
    message: "The student has changed their text. Read it again before you save.",
  )
  Feedback { sheet, comment } = feedback.over(work.feedback(db, seat, key))
    else fail calls.invalid("Marks can be changed, but not taken away.")
  work.check_fits(sheet, seat.rubric(db))
  db.teacher_marks.put(key, Private(user.id, TeacherMarks { sheet, comment }))
  db.hand_ins.put(key, HandIn { ..hand_in, stage: :marked })
  Feedback { sheet, comment }
}

// A result that the teacher chose to release, with their marks as they saw them.
pub data Release { student_id: Text, attempt: Int, levels: List<Level> }

// Releases all of them or none. It can't be undone, so it refuses marks that have changed since.
export mutation release(
  user: User,
  edit db: State,
  class_id: Text,
  assignment_id: Text,
  seen: Seen<List<Release>>,
) {
  seat = access.teacher_seat(db, user, class_id)
  saved = seen.value.map(chosen => ready_to_release(db, seat, assignment_id, chosen))
  seen.check_unchanged(saved)
  set_released(edit db.hand_ins, class_id, assignment_id, saved)
}

fn ready_to_release(db: State, seat: Seat, assignment_id: Str, chosen: Release) -> Release {
  key = seat.work_key(db, assignment_id, chosen.student_id, chosen.attempt)
  if seat.hand_in(db, key) is none { fail work.not_handed_in() }
  given =
    seat.teacher_marks(db, key) else fail calls.invalid("Mark the work before you release it.")
  Release { ..chosen, levels: given.sheet.levels() }
}

// This is given just one table, so that secrecy.stet's proof can tell that its loop reads no marks.
fn set_released(
  edit hand_ins: store.Table<WorkKey, HandIn>,
  class_id: Str,
  assignment_id: Str,
  releases: [Release],
) {
  for Release { student_id, attempt, .. } in releases {
    invariant every key: WorkKey {
      hand_ins.row(key)?.at == (old hand_ins).row(key)?.at
        and hand_ins.row(key)?.revision == (old hand_ins).row(key)?.revision
    }

    _ = hand_ins.update((class_id, assignment_id, student_id, attempt), hand_in => {
      hand_in.stage = :released
    })
  }
}
