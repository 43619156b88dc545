// What the server saves, and the rules that it follows. Rows are held in memory, and each change is
// synced to a log on disk before the reply is sent.
part class_rules
part work_rules

import calls { SavedText }
import server/members
import server/private_rows { Private }
import server/saved_state
import server/store
import ../share/marks { Marksheet, Note }
import ../share/rubric { Rubric }
import ../share/sessions
import ../share/work_text { WorkText }
import ./roles { Role }

// A form shows the message that follows each `where`.
pub type UserName = Text
  where not it.is_blank() and it.char_count() <= 100, "Enter a name of up to 100 characters."

pub type Title = Text
  where not it.is_blank() and it.char_count() <= 80, "Enter a name of up to 80 characters."

pub data Class { name: Title, teacher_id: Text, join_code: Text, rubric: Rubric }

pub data ClassIndexes { teacher: store.Index<Text>, join_code: store.Index<Text> }

pub ClassIndexes is store.Indexes<Text, Class> {
  fn add_keys(edit self, _id: Text, class: Class) {
    @teacher.add(class.teacher_id)
    @join_code.add_unique(class.join_code)
  }
}

// A student who is removed keeps their row, so that the code doesn't let them back in.
pub type Enrollment = enrolled | removed

pub data EnrollmentIndexes { student: store.Index<Text> }

pub EnrollmentIndexes is store.Indexes<(Text, Text), Enrollment> {
  fn add_keys(edit self, key: (Text, Text), _enrollment: Enrollment) {
    (_, student_id) = key
    @student.add(student_id)
  }
}

pub type Instructions = Text where it.char_count() <= 5_000, "Keep this to 5,000 characters."

pub data Assignment { title: Title, instructions: Instructions, due: Moment? }

// What all of a student's attempts at an assignment share.
pub data Place { class_id: Text, assignment_id: Text, student_id: Text }

// One attempt's key. It's a tuple, since a table can't count the rows under a record's first
// fields. Make one with `Place.key`, and read it with the functions below.
pub type WorkKey = (Text, Text, Text, Int)

// Attempts are numbered from 1.
pub fn Place.key(self, attempt: Int) -> WorkKey {
  (@class_id, @assignment_id, @student_id, attempt)
}

pub fn class_id_of(key: WorkKey) -> Str { key.0 }
pub fn assignment_id_of(key: WorkKey) -> Str { key.1 }
pub fn student_id_of(key: WorkKey) -> Str { key.2 }
pub fn attempt_of(key: WorkKey) -> Int { key.3 }

pub const max_attempts = 3

// A teacher's request for a redraft. It's open until that's handed in, and then keeps its due date.
pub data Request { due: Moment? }

pub type Stage = handed_in | marked | released

// What both sides may know of a piece of work. `revision` goes up when its text changes.
pub data HandIn { at: Moment, revision: Int, stage: Stage }

pub type Comment = Text where it.char_count() <= 3_000, "Keep this to 3,000 characters."

pub data SelfMarks { sheet: Marksheet }
pub data TeacherMarks { sheet: Marksheet, comment: Comment }

// A row stays once its text has gone, with `exists` false, so that its revision never starts again
// and a device that's behind can always be told from one that isn't.
pub data Unfinished { saved: SavedText, exists: Bool }

// The ids of an unfinished text's student, class and assignment. The student comes first, so that
// their texts can be listed.
pub type UnfinishedKey = (Text, Text, Text)

// `day` counts from 1970.
pub data SaveCount { day: Int, count: Int }

pub type State {
  // By user id. Show these to others, and not email addresses.
  pub names: store.Table<Text, UserName> = store.Table(),
  pub classes: store.Table<Text, Class, store.InMemory, ClassIndexes> = store.Table(),

  // By class and student.
  pub enrollments: store.Table<(Text, Text), Enrollment, store.InMemory, EnrollmentIndexes> =
    store.Table(),

  // By class and id.
  pub assignments: store.Table<(Text, Text), Assignment> = store.Table(),

  // Each secret has a table of its own, and only access.stet can look inside its rows.
  pub hand_ins: store.Table<WorkKey, HandIn> = store.Table(),
  pub texts: store.Table<WorkKey, Private<WorkText>> = store.Table(),
  pub self_marks: store.Table<WorkKey, Private<SelfMarks>> = store.Table(),
  pub teacher_marks: store.Table<WorkKey, Private<TeacherMarks>> = store.Table(),

  // By the attempt that's asked for.
  pub requests: store.Table<WorkKey, Request> = store.Table(),

  // Students' notes to themselves, by class and student.
  pub reminders: store.Table<(Text, Text), Private<Note>> = store.Table(),

  // A row can outlast its assignment.
  pub unfinished: store.Table<UnfinishedKey, Private<Unfinished>> = store.Table(),

  // By student and kind of save. These would show that someone is writing, or changing their marks.
  pub save_counts: store.Table<(Text, Text), Private<SaveCount>> = store.Table(),
}

pub State is store.Tables {
  hand_ins as store.key_version(2, by: to_first_attempt)
  texts as store.key_version(2, by: to_first_attempt)
  self_marks as store.key_version(2, by: to_first_attempt)
  teacher_marks as store.key_version(2, by: to_first_attempt)
}

// For work that was saved before there were redrafts.
fn to_first_attempt(key: (Text, Text, Text)) -> WorkKey? {
  (class_id, assignment_id, student_id) = key
  (class_id, assignment_id, student_id, 1)
}

pub fn State.is_teacher_of(self, class_id: Str, user_id: Str) -> Bool {
  // The rules and the code both call this, so only its own claim would notice a mistake in it.
  claim result == (@classes.row(class_id) is some(class) and class.teacher_id == user_id)

  @classes.get(class_id)?.teacher_id == user_id
}

// Returns none if the work hasn't been handed in.
pub fn State.stage(self, key: WorkKey) -> Stage? {
  claim result == @hand_ins.row(key)?.stage

  @hand_ins.get(key)?.stage
}

// The attempt that a student is on is the last one asked for, whether or not it's handed in.
pub fn State.current_attempt(self, place: Place) -> WorkKey {
  for attempt in reverse 2..=max_attempts {
    key = place.key(attempt)
    if @requests.has(key) { return key }
  }

  place.key(1)
}

// The attempt that gives a student their grade, which is the latest that's released.
pub fn State.graded_attempt(self, place: Place) -> WorkKey? {
  claim result
    == if @stage(place.key(3)) == :released {
      some(place.key(3))
    } else if @stage(place.key(2)) == :released {
      some(place.key(2))
    } else if @stage(place.key(1)) == :released {
      some(place.key(1))
    } else {
      none
    }

  for attempt in reverse 1..=max_attempts {
    key = place.key(attempt)
    if @stage(key) == :released { return key }
  }

  none
}

// A redraft goes by its request's date alone, even if that has none.
pub fn State.due(self, key: WorkKey) -> Moment? {
  if attempt_of(key) != 1 { return @requests.get(key)?.due }
  @assignments.get((class_id_of(key), assignment_id_of(key)))?.due
}

pub const database = saved_state.Database<State>.new()

// Users sign in with an email address that they've shown is theirs. Their session is in a cookie.
pub const store_options: saved_state.Options = saved_state.Options {
  members: members.Options {
    token_transport: :cookie,
    names: :confirmed_emails,
    // An open page ends its own session on time, and only reports use every half minute.
    idle_timeout: sessions.idle_limit + 1m,
    // So that an admin who leaves can be removed by another.
    top_role: Role.admin.rank(),
  },
}

// `by` is the id of the user who made the change, and `at` is when.
type Change { before: read State, after: read State, by: Text, at: Moment }

pub State is saved_state.Stored {
  keeps_members = true
  keeps_jobs = true
  staff_role = Role.teacher.rank()  // The lowest rank for an export that takes `Staff`.

  // This runs after every change, whichever mutation, job or sign-up made it. If a rule is broken,
  // nothing is saved. Each `proved require` has `stet prove` show that no mutation breaks it.
  fn rules(before: State, after: State, edit tx: saved_state.Tx) {
    // A new table won't compile until it's listed here, as a reminder to give it a rule.
    State {
      names,
      classes: _,
      enrollments: _,
      assignments: _,
      hand_ins: _,
      texts: _,
      self_marks: _,
      teacher_marks: _,
      requests: _,
      reminders: _,
      unfinished: _,
      save_counts: _,
    } = after

    change = Change { before, after, by: tx.user_id, at: tx.now }
    is_staff = tx.role >= Role.teacher.rank()

    only_own_name = names.all_changes(before.names, (member_id, _, _) => member_id == tx.user_id)
    tx.guard_rule("only staff can set someone else's name", only_own_name or is_staff)
    tx.guard_rule("only a teacher can have a class", is_staff or change.leaves_classes_alone())

    own_classes = tx.keeps_rule("only its teacher can change a class", change.is_to_own_classes())
    proved require own_classes

    fair_enrollments = tx.keeps_rule(
      "students join by themselves, and only their teacher removes them or lets them back in",
      change.enrolls_properly(),
    )
    proved require fair_enrollments

    own_assignments =
      tx.keeps_rule("only a class's teacher sets its assignments", change.is_to_own_assignments())
    proved require own_assignments

    fixed_rubrics = tx.keeps_rule(
      "a rubric's qualities and levels are fixed once work is handed in",
      change.keeps_used_rubrics(),
    )
    proved require fixed_rubrics

    kept_work = tx.keeps_rule("work is never deleted, nor its assignment", change.keeps_work())
    proved require kept_work

    own_work =
      tx.keeps_rule("students hand in their own work, with their marks", change.hands_in_own_work())
    proved require own_work

    own_text = tx.keeps_rule(
      "only its student changes a text, and not once it's marked",
      change.edits_own_unmarked_text(),
    )
    proved require own_text

    revised_text =
      tx.keeps_rule("a changed text gets a later revision", change.revises_changed_texts())
    proved require revised_text

    dated_by_text = tx.keeps_rule(
      "a hand-in's time and revision are those of its latest text",
      change.dates_work_by_its_text(),
    )
    proved require dated_by_text

    own_marks = tx.keeps_rule("students choose their own marks", change.is_to_own_self_marks())
    proved require own_marks

    by_teacher =
      tx.keeps_rule("only the class's teacher marks and releases", change.marks_own_class())
    proved require by_teacher

    in_order = tx.keeps_rule(
      "work is marked before it's released, and neither is undone",
      change.moves_work_forward(),
    )
    proved require in_order

    fixed_marks = tx.keeps_rule("released marks are fixed", change.leaves_released_marks_alone())
    proved require fixed_marks

    marks_fit = tx.keeps_rule("marks fit the rubric", change.saves_marks_that_fit())
    proved require marks_fit

    own_requests =
      tx.keeps_rule("only the class's teacher asks for a redraft", change.is_to_own_requests())
    proved require own_requests

    timely_requests = tx.keeps_rule(
      "a second or third attempt is asked for after a release, and that's fixed once it's handed in",
      change.asks_between_attempts(),
    )
    proved require timely_requests

    asked_for = tx.keeps_rule("a redraft has to be asked for", change.takes_only_asked_redrafts())
    proved require asked_for

    // The rules above should add up to this one, which is here in case they don't.
    fixed_attempts =
      tx.keeps_rule("a released attempt never changes", change.leaves_released_attempts_alone())
    proved require fixed_attempts

    own_reminders =
      tx.keeps_rule("students write their own reminders", change.is_to_own_reminders())
    proved require own_reminders

    own_unfinished =
      tx.keeps_rule("only its author changes an unfinished text", change.is_to_own_unfinished())
    proved require own_unfinished

    own_counts =
      tx.keeps_rule("only a student's own saves count against them", change.is_to_own_save_counts())
    proved require own_counts
  }
}
