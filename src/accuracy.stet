// Proofs that work and marks are saved as they were given, and that the marks, grades and gaps in a
// reply are those of the saved work. Nothing calls these functions. Each runs an export and holds
// it against the tables, without the help of access.stet or of the sums in share/, or a mistake
// there would change the rule along with the code.
import calls { Edit, SavedText, Seen, TextEdit }
import server/backend { Now, Tx, User }
import server/private_rows { Private }
import ../share/history { History }
import ../share/marks { Gap, Grade, Marksheet }
import ../share/work_text { WorkText }
import ./assignments
import ./marking { Comparison, Release }
import ./redrafts
import ./results
import ./roles { Role }
import ./state { Place, State, TeacherMarks, UnfinishedKey, WorkKey }
import ./unfinished
import ./work { Attempts, Entry, Feedback, OpenRequest, Work }

// ## Keys
// These don't use state.stet's functions, for the same reason.

spec fn place_of(student: User, class_id: Text, assignment_id: Text) -> Place {
  Place { class_id, assignment_id, student_id: student.id }
}

spec fn key_of(place: Place, attempt: Int) -> WorkKey {
  (place.class_id, place.assignment_id, place.student_id, attempt)
}

spec fn unfinished_key_of(place: Place) -> UnfinishedKey {
  (place.student_id, place.class_id, place.assignment_id)
}

// ## What's saved

spec fn saved_text(db: State, key: WorkKey) -> WorkText? {
  row = try db.texts.row(key)
  try row.read(private_rows.read_as(row.owner))
}

spec fn saved_self_marks(db: State, key: WorkKey) -> Marksheet? {
  row = try db.self_marks.row(key)
  row.read(private_rows.read_as(row.owner))?.sheet
}

spec fn saved_teacher_marks(db: State, key: WorkKey) -> TeacherMarks? {
  row = try db.teacher_marks.row(key)
  try row.read(private_rows.read_as(row.owner))
}

spec fn saved_due(db: State, key: WorkKey) -> Moment? {
  (class_id, assignment_id, _, attempt) = key
  if attempt != 1 { return db.requests.row(key)?.due }
  db.assignments.row((class_id, assignment_id))?.due
}

// Returns none if there's no such text.
spec fn saved_unfinished(db: State, place: Place) -> SavedText? {
  row = try db.unfinished.row(unfinished_key_of(place))
  kept = try row.read(private_rows.read_as(row.owner))
  if kept.exists { kept.saved } else { none }
}

// The unfinished text goes if it's this one, and no other changes.
spec fn clears_only(before: State, after: State, place: Place, text: Text) -> Bool {
  was = saved_unfinished(before, place)
  after.unfinished.differs_only_at(before.unfinished, unfinished_key_of(place))
    and if was?.text == text {
      saved_unfinished(after, place) is none
    } else {
      saved_unfinished(after, place) == was
    }
}

// Every other attempt, and every request, stays as it was.
spec fn changes_only(before: State, after: State, key: WorkKey) -> Bool {
  after.hand_ins.differs_only_at(before.hand_ins, key)
    and after.texts.differs_only_at(before.texts, key)
    and after.self_marks.differs_only_at(before.self_marks, key)
    and after.teacher_marks.differs_only_at(before.teacher_marks, key)
    and identical(after.requests, before.requests)
}

spec fn is_handed_in(db: State, key: WorkKey) -> Bool {
  (class_id, assignment_id, _, _) = key
  db.assignments.row((class_id, assignment_id)) is not none
    and db.hand_ins.row(key) is not none
    and saved_text(db, key) is not none
}

spec fn is_released(db: State, key: WorkKey) -> Bool { db.hand_ins.row(key)?.stage == :released }

// A student is on the last attempt that they've been asked for.
spec fn current_attempt(db: State, place: Place) -> Int {
  if db.requests.row(key_of(place, 3)) is not none { return 3 }
  if db.requests.row(key_of(place, 2)) is not none { 2 } else { 1 }
}

spec fn is_latest_released(db: State, key: WorkKey) -> Bool {
  (class_id, assignment_id, student_id, attempt) = key
  1 <= attempt <= 3 and is_released(db, key) and every later in attempt + 1..=3 {
    not is_released(db, (class_id, assignment_id, student_id, later))
  }
}

spec fn is_student(db: State, class_id: Text, user: User) -> Bool {
  db.enrollments.row((class_id, user.id)) == :enrolled
    and db.classes.row(class_id)?.teacher_id != user.id
}

spec fn teaches(db: State, user: User, place: Place) -> Bool {
  db.classes.row(place.class_id)?.teacher_id == user.id
    and user.role >= Role.teacher.rank()
    and db.enrollments.row((place.class_id, place.student_id)) == :enrolled
}

// Unmarked work has no grade.
spec fn is_grade_of(grade: Grade?, db: State, key: WorkKey) -> Bool {
  (class_id, _, _, _) = key
  given = saved_teacher_marks(db, key) else return grade is none
  grade is some(sent)
    and db.classes.row(class_id) is some(class)
    and sent.points == given.sheet.marks.sum(mark => mark.level)
    and sent.out_of == class.rubric.qualities.size * class.rubric.levels.size
}

// It's the latest released attempt's, and there's none until one is released.
spec fn is_standing_grade(grade: Grade?, db: State, place: Place) -> Bool {
  (first, second, third) = (key_of(place, 1), key_of(place, 2), key_of(place, 3))
  if is_released(db, third) { return is_grade_of(grade, db, third) }
  if is_released(db, second) { return is_grade_of(grade, db, second) }
  if is_released(db, first) { is_grade_of(grade, db, first) } else { grade is none }
}

spec fn has_text_of(sent: Work, db: State, key: WorkKey) -> Bool {
  db.hand_ins.row(key) is some(hand_in)
    and (sent.handed_in_at, sent.revision, sent.stage)
      == (hand_in.at, hand_in.revision, hand_in.stage)
    and saved_text(db, key) == sent.text
    and sent.due == saved_due(db, key)
}

spec fn has_teacher_marks_of(sent: Work, db: State, key: WorkKey) -> Bool {
  given = saved_teacher_marks(db, key)
  sent.feedback?.sheet == given?.sheet
    and sent.feedback?.comment == given?.comment
    and is_grade_of(sent.grade, db, key)
}

spec fn are_gaps_of(gaps: [Gap], db: State, key: WorkKey) -> Bool {
  saved_self_marks(db, key) is some(own)
    and saved_teacher_marks(db, key) is some(given)
    and gaps.size == own.marks.size
    and gaps.size == given.sheet.marks.size
    and every i in 0..gaps.size { gaps[i] == own.marks[i].level - given.sheet.marks[i].level }
}

// There's none until both sets of marks are released.
spec fn is_comparison_of(comparison: Comparison?, db: State, key: WorkKey) -> Bool {
  own = saved_self_marks(db, key) else return comparison is none
  if saved_teacher_marks(db, key) is none or not is_released(db, key) { return comparison is none }
  comparison is some(sent)
    and sent.own_points == own.marks.sum(mark => mark.level)
    and are_gaps_of(sent.gaps, db, key)
}

// ## What's sent

// A student gets their teacher's marks and their grade for an attempt from its release on.
pub fn own_work_is_as_saved(
  db: State,
  user: User,
  class_id: Text,
  assignment_id: Text,
) -> Attempts {
  claim if is_student(db, class_id, user) {
    succeeds and every sent in result.handed_in {
      key = (class_id, assignment_id, user.id, sent.attempt)
      has_text_of(sent, db, key)
        and sent.self_marks == saved_self_marks(db, key)
        and if is_released(db, key) {
          has_teacher_marks_of(sent, db, key)
        } else {
          sent.feedback is none and sent.grade is none
        }
    }
  }

  work.mine(user, db, class_id, assignment_id)
}

// Whatever has been asked for or handed in since.
pub fn no_attempt_is_hidden_from_its_student(
  db: State,
  user: User,
  class_id: Text,
  assignment_id: Text,
  attempt: Int,
) -> Attempts {
  spec key = (class_id, assignment_id, user.id, attempt)
  spec is_saved = db.hand_ins.row(key) is not none and saved_text(db, key) is not none
  claim if is_student(db, class_id, user) and 1 <= attempt <= 3 and is_saved {
    succeeds and any sent in result.handed_in { sent.attempt == attempt }
  }

  work.mine(user, db, class_id, assignment_id)
}

pub fn student_work_is_as_saved(db: State, user: User, place: Place) -> Attempts {
  claim if succeeds {
    every sent in result.handed_in {
      key = key_of(place, sent.attempt)
      has_text_of(sent, db, key)
        and has_teacher_marks_of(sent, db, key)
        and if is_released(db, key) { sent.self_marks == saved_self_marks(db, key) }
    }
  }

  marking.work_of(user, db, place.class_id, place.assignment_id, place.student_id).attempts
}

pub fn no_attempt_is_hidden_from_its_teacher(
  db: State,
  user: User,
  place: Place,
  attempt: Int,
) -> Attempts {
  claim if teaches(db, user, place)
      and 1 <= attempt <= 3
      and is_handed_in(db, key_of(place, attempt)) {
    succeeds and any sent in result.handed_in { sent.attempt == attempt }
  }

  marking.work_of(user, db, place.class_id, place.assignment_id, place.student_id).attempts
}

pub fn progress_is_as_saved(
  db: State,
  user: User,
  class_id: Text,
  assignment_id: Text,
) -> List<marking.Progress> {
  claim every id: Text {
    if teaches(db, user, Place { class_id, assignment_id, student_id: id }) {
      succeeds and any sent in result { sent.student_id == id }
    }
  }

  claim if succeeds {
    every sent in result {
      place = Place { class_id, assignment_id, student_id: sent.student_id }
      key = key_of(place, current_attempt(db, place))
      sent.attempt == current_attempt(db, place)
        and is_grade_of(sent.grade, db, key)
        and is_standing_grade(sent.standing_grade, db, place)
        and sent.due == saved_due(db, key)
        and sent.stage == db.hand_ins.row(key)?.stage
        and sent.handed_in_at == db.hand_ins.row(key)?.at
        and sent.levels
          == (saved_teacher_marks(db, key)?.sheet.marks.map(mark => mark.level) else [])
    }
  }

  marking.progress(user, db, class_id, assignment_id)
}

// A row shows `grade`, or else `standing_grade`. `attempt` stands for any attempt at all.
pub fn figures_go_with_the_grade(
  db: State,
  user: User,
  class_id: Text,
  assignment_id: Text,
  attempt: Int,
) -> List<marking.Progress> {
  claim if succeeds {
    every sent in result {
      key = (class_id, assignment_id, sent.student_id, attempt)
      if sent.grade is not none {
        if attempt == sent.attempt {
          is_grade_of(sent.grade, db, key) and is_comparison_of(sent.comparison, db, key)
        }
      } else if is_latest_released(db, key) {
        is_grade_of(sent.standing_grade, db, key) and is_comparison_of(sent.comparison, db, key)
      }
    }
  }

  // Nobody is shown to have misjudged work with no grade, or one that's still to be released.
  claim if succeeds {
    every sent in result {
      if sent.comparison is not none {
        if sent.grade is none { sent.standing_grade is not none } else { sent.stage == :released }
      }
    }
  }

  marking.progress(user, db, class_id, assignment_id)
}

pub fn listed_grades_are_as_saved(
  db: State,
  user: User,
  class_id: Text,
) -> List<assignments.ListedAssignment> {
  claim if is_student(db, class_id, user) {
    succeeds and every sent in result {
      place = Place { class_id, assignment_id: sent.id, student_id: user.id }
      is_standing_grade(sent.own_grade, db, place)
    }
  }

  assignments.list(user, db, class_id)
}

// The charts and the list of grades are drawn from these.
pub fn results_are_as_saved(db: State, user: User, class_id: Text) -> History {
  claim if succeeds {
    every assignment in result.assignments {
      every sent in assignment.outcomes {
        first = (class_id, assignment.id, sent.student_id, 1)
        graded = (class_id, assignment.id, sent.student_id, sent.graded_attempt)
        is_released(db, first)
          and are_gaps_of(sent.gaps, db, first)
          and is_latest_released(db, graded)
          and is_grade_of(sent.grade, db, graded)
      }
    }
  }

  results.released(user, db, class_id)
}

// An empty reply would pass the proof above.
pub fn no_result_is_left_out(db: State, user: User, place: Place) -> History {
  spec key = key_of(place, 1)
  spec is_theirs = (is_student(db, place.class_id, user) and place.student_id == user.id)
    or teaches(db, user, place)
  spec is_whole = is_handed_in(db, key)
    and saved_self_marks(db, key) is not none
    and every it: WorkKey {
      (class_id, assignment_id, student_id, _) = it
      if Place { class_id, assignment_id, student_id } == place and is_released(db, it) {
        saved_teacher_marks(db, it) is not none
      }
    }

  claim if is_theirs and is_whole and is_released(db, key) {
    succeeds and any assignment in result.assignments {
      assignment.id == place.assignment_id
        and any sent in assignment.outcomes { sent.student_id == place.student_id }
    }
  }

  results.released(user, db, place.class_id)
}

// It makes no difference what has become of the class, the assignment or the work.
pub fn unfinished_text_is_as_saved(
  db: State,
  user: User,
  class_id: Text,
  assignment_id: Text,
) -> unfinished.Unfinished {
  spec kept = saved_unfinished(db, place_of(user, class_id, assignment_id))
  claim succeeds and if result.exists { kept == result.saved } else { kept is none }

  unfinished.mine(user, db, class_id, assignment_id)
}

pub fn only_own_unfinished_texts_are_listed(db: State, user: User) -> List<unfinished.ListedText> {
  claim succeeds and every sent in result {
    saved_unfinished(db, place_of(user, sent.class_id, sent.assignment_id)) is some(kept)
      and sent.beginning == kept.text.trim().first_bytes(200)
      and if sent.title is some(title) {
        db.assignments.row((sent.class_id, sent.assignment_id)) is some(assignment)
          and assignment.title == title
          and (db.enrollments.row((sent.class_id, user.id)) == :enrolled
            or db.classes.row(sent.class_id)?.teacher_id == user.id)
      }
  }

  unfinished.list(user, db)
}

pub fn no_unfinished_text_is_left_out(
  db: State,
  user: User,
  class_id: Text,
  assignment_id: Text,
) -> List<unfinished.ListedText> {
  claim if saved_unfinished(db, place_of(user, class_id, assignment_id)) is some(kept)
      and not kept.text.is_blank() {
    succeeds and any sent in result {
      sent.class_id == class_id and sent.assignment_id == assignment_id
    }
  }

  unfinished.list(user, db)
}

// ## What's given

pub fn entry_is_saved(
  edit db: State,
  edit tx: Tx,
  user: User,
  class_id: Text,
  assignment_id: Text,
  attempt: Int,
  entry: Entry,
) {
  spec key = (class_id, assignment_id, user.id, attempt)
  claim if succeeds {
    saved_text(db, key) == entry.text and saved_self_marks(db, key) == entry.sheet
  }

  claim if succeeds { db.classes.row(class_id)?.rubric.outline() == entry.outline }
  claim if succeeds {
    clears_only(old db, db, place_of(user, class_id, assignment_id), entry.text)
  }

  claim changes_only(old db, db, key)

  work.hand_in(user, edit db, edit tx, class_id, assignment_id, attempt, entry)
}

pub fn new_text_is_saved(
  edit db: State,
  edit tx: Tx,
  user: User,
  class_id: Text,
  assignment_id: Text,
  attempt: Int,
  was: WorkText,
  now: WorkText,
) {
  claim if succeeds {
    saved_text(db, (class_id, assignment_id, user.id, attempt)) == now
  }

  claim if succeeds {
    clears_only(old db, db, place_of(user, class_id, assignment_id), now)
  }

  claim changes_only(old db, db, (class_id, assignment_id, user.id, attempt))

  _ = work.change_text(user, edit db, edit tx, class_id, assignment_id, attempt, Edit.of(was, now))
}

// A save that's a repeat, or that a later one has overtaken, is accepted and changes nothing.
pub fn typing_is_saved(
  edit db: State,
  at: Now,
  user: User,
  class_id: Text,
  assignment_id: Text,
  typed: TextEdit,
) {
  spec place = place_of(user, class_id, assignment_id)
  spec was = saved_unfinished(old db, place)
  claim saved_unfinished(db, place)?.text == typed.text or saved_unfinished(db, place) == was
  claim if was is some(kept) and kept.conflicts_with(typed) { fails }

  unfinished.write(user, edit db, at, class_id, assignment_id, typed)
}

pub fn only_the_text_that_was_seen_is_discarded(
  edit db: State,
  user: User,
  class_id: Text,
  assignment_id: Text,
  seen: Seen<Text>,
) {
  claim if succeeds {
    clears_only(old db, db, place_of(user, class_id, assignment_id), seen.value)
  }

  unfinished.discard(user, edit db, class_id, assignment_id, seen)
}

pub fn new_self_marks_are_saved(
  edit db: State,
  at: Now,
  user: User,
  class_id: Text,
  assignment_id: Text,
  attempt: Int,
  was: Marksheet,
  now: Marksheet,
) {
  claim if succeeds {
    saved_self_marks(db, (class_id, assignment_id, user.id, attempt)) == now
  }

  claim changes_only(old db, db, (class_id, assignment_id, user.id, attempt))

  _ = work.change_marks(user, edit db, at, class_id, assignment_id, attempt, Edit.of(was, now))
}

// So the student's marks play no part in them. `revision` is that of the text which was read.
pub fn teacher_marks_are_saved(
  edit db: State,
  user: User,
  place: Place,
  attempt: Int,
  revision: Int,
  was: Feedback?,
  now: Feedback?,
) {
  spec key = key_of(place, attempt)
  claim if succeeds {
    now is some(given)
      and saved_teacher_marks(db, key) is some(saved)
      and saved.sheet == given.sheet
      and saved.comment == given.comment
      and db.hand_ins.row(key)?.revision == revision
  }

  claim changes_only(old db, db, key)

  Place { class_id, assignment_id, student_id } = place
  (seen, feedback) = (Seen.of(revision), Edit.of(was, now))
  _ = marking.save(user, edit db, class_id, assignment_id, student_id, attempt, seen, feedback)
}

pub fn only_chosen_results_are_released(
  edit db: State,
  user: User,
  class_id: Text,
  assignment_id: Text,
  seen: Seen<List<Release>>,
) {
  claim identical(db.teacher_marks, old db.teacher_marks)
  claim if succeeds {
    every key: WorkKey {
      is_chosen = any it in seen.value {
        key == (class_id, assignment_id, it.student_id, it.attempt)
      }

      is_released(db, key) == (is_chosen or is_released(old db, key))
    }
  }

  claim if succeeds {
    every it in seen.value {
      saved_teacher_marks(old db, (class_id, assignment_id, it.student_id, it.attempt))
          is some(given)
        and given.sheet.marks.map(mark => mark.level) == it.levels
    }
  }

  marking.release(user, edit db, class_id, assignment_id, seen)
}

// ## Requests for a redraft

pub fn request_is_saved(edit db: State, user: User, place: Place, attempt: Int, due: Moment?) {
  spec key = key_of(place, attempt)
  claim identical(db, State { ..old db, requests: db.requests })
  claim db.requests.differs_only_at(old db.requests, key)
  claim if succeeds { db.requests.row(key) is some(request) and request.due == due }

  redrafts.ask(user, edit db, place.class_id, place.assignment_id, place.student_id, attempt, due)
}

// `student_id` stands for any student at all.
pub fn everyone_who_can_be_is_asked(
  edit db: State,
  user: User,
  class_id: Text,
  assignment_id: Text,
  due: Moment?,
  student_id: Text,
) {
  spec place = Place { class_id, assignment_id, student_id }
  spec current = current_attempt(old db, place)
  claim identical(db, State { ..old db, requests: db.requests })
  claim if succeeds
      and teaches(old db, user, place)
      and is_released(old db, key_of(place, current))
      and current < 3 {
    db.requests.row(key_of(place, current + 1)) is some(request) and request.due == due
  }

  _ = redrafts.ask_everyone(user, edit db, class_id, assignment_id, due)
}

pub fn only_that_request_is_withdrawn(
  edit db: State,
  user: User,
  place: Place,
  seen: Seen<OpenRequest>,
) {
  spec key = key_of(place, seen.value.attempt)
  claim identical(db, State { ..old db, requests: db.requests })
  claim db.requests.differs_only_at(old db.requests, key)
  claim if succeeds { db.requests.row(key) is none }

  redrafts.withdraw(user, edit db, place.class_id, place.assignment_id, place.student_id, seen)
}
