// Proofs that marks, texts and students' notes to themselves stay hidden from those who may not see
// them. Nothing calls these functions. Each runs an export twice, the second time with a secret
// swapped for any other, and `stet prove` shows that the two runs always agree. There's one for
// each export that reads or writes a secret, so add one with any new export that does.
import calls { Edit, Seen, TextEdit }
import server/backend { Now, Tx, User }
import server/private_rows { Private }
import ../share/marks { Marksheet, Note }
import ../share/rubric_grid { Grid }
import ./access { Seat }
import ./assignments { Assignment }
import ./marking { Release }
import ./redrafts
import ./reminders
import ./results
import ./roles { Role }
import ./roster
import ./rubrics
import ./state { SaveCount, SelfMarks, State, TeacherMarks, Unfinished, WorkKey, WorkText }
import ./unfinished
import ./work { Entry, Feedback, OpenRequest }

// Another value, to put in place of one secret.
pub type Swap =
  | self_marks(WorkKey, Private<SelfMarks>)
  | teacher_marks(WorkKey, Private<TeacherMarks>)
  | text(WorkKey, Private<WorkText>)
  | reminder(class_id: Text, student_id: Text, note: Private<Note>)
  | unfinished((Text, Text, Text), Private<Unfinished>)
  | save_count((Text, Text), Private<SaveCount>)

// This doesn't ask access.stet, or a mistake there would change the rule along with the code.
fn Swap.is_hidden_from(self, user: User, db: State) -> Bool {
  not match self {
    :self_marks(key, _) =>
      is_author(db, user, key) or (teaches(db, user, key) and is_released(db, key))
    :teacher_marks(key, _) =>
      teaches(db, user, key) or (is_author(db, user, key) and is_released(db, key))
    :text(key, _) => is_author(db, user, key) or teaches(db, user, key)
    :reminder(_, student_id, _) => student_id == user.id
    :unfinished(key, _) => key.0 == user.id
    :save_count(key, _) => key.0 == user.id
  }
}

fn is_author(db: State, user: User, key: WorkKey) -> Bool {
  key.2 == user.id and is_in_class(db, key)
}

fn teaches(db: State, user: User, key: WorkKey) -> Bool {
  db.classes.get(key.0)?.teacher_id == user.id
    and user.role >= Role.teacher.rank()
    and is_in_class(db, key)
}

// A removed student's work is hidden from both sides.
fn is_in_class(db: State, key: WorkKey) -> Bool { db.enrollments.get((key.0, key.2)) == :enrolled }

fn is_released(db: State, key: WorkKey) -> Bool { db.hand_ins.get(key)?.stage == :released }

// A refusal could give a secret away too, so those are compared as well.
type Reply<T, E> = answered(T) | refused(E)

// ## Queries

fn reply<T: Owned, E: Owned>(db: State, query: fn(State) -> T fails E) -> Reply<T, E> {
  :answered(query(db) catch refusal { return :refused(refusal) })
}

fn is_unaffected<T: Owned, E: Owned>(
  edit db: State,
  user: User,
  swap: Swap,
  query: fn(State) -> T fails E,
) -> ProofOnly<Bool> fails nothing {
  if not swap.is_hidden_from(user, db) { return proof_only(true) }
  before = reply(db, query)

  // Each arm does its own comparing, so that the prover can take one table at a time.
  match swap {
    :self_marks(key, row) => {
      db.self_marks.put(key, row)
      after = reply(db, query)
      proof_only(identical(before, after))
    }
    :teacher_marks(key, row) => {
      db.teacher_marks.put(key, row)
      after = reply(db, query)
      proof_only(identical(before, after))
    }
    :text(key, row) => {
      db.texts.put(key, row)
      after = reply(db, query)
      proof_only(identical(before, after))
    }
    :reminder(class_id, student_id, row) => {
      db.reminders.put((class_id, student_id), row)
      after = reply(db, query)
      proof_only(identical(before, after))
    }
    :unfinished(key, row) => {
      db.unfinished.put(key, row)
      after = reply(db, query)
      proof_only(identical(before, after))
    }
    :save_count(key, row) => {
      db.save_counts.put(key, row)
      after = reply(db, query)
      proof_only(identical(before, after))
    }
  }
}

pub fn list_keeps_secret(edit db: State, user: User, swap: Swap, class_id: Text) -> ProofOnly<Bool>
    fails nothing {
  claim result

  is_unaffected(edit db, user, swap, it => assignments.list(user, it, class_id))
}

pub fn own_work_keeps_secret(
  edit db: State,
  user: User,
  swap: Swap,
  asked: WorkKey,
) -> ProofOnly<Bool> fails nothing {
  claim result

  is_unaffected(edit db, user, swap, it => work.mine(user, it, asked.0, asked.1))
}

pub fn student_work_keeps_secret(
  edit db: State,
  user: User,
  swap: Swap,
  asked: WorkKey,
) -> ProofOnly<Bool> fails nothing {
  claim result

  is_unaffected(edit db, user, swap, it => marking.work_of(user, it, asked.0, asked.1, asked.2))
}

pub fn progress_keeps_secret(
  edit db: State,
  user: User,
  swap: Swap,
  asked: WorkKey,
) -> ProofOnly<Bool> fails nothing {
  claim result

  is_unaffected(edit db, user, swap, it => marking.progress(user, it, asked.0, asked.1))
}

pub fn results_keep_secret(
  edit db: State,
  user: User,
  swap: Swap,
  class_id: Text,
) -> ProofOnly<Bool> fails nothing {
  claim result

  is_unaffected(edit db, user, swap, it => results.released(user, it, class_id))
}

pub fn reminder_keeps_secret(
  edit db: State,
  user: User,
  swap: Swap,
  class_id: Text,
) -> ProofOnly<Bool> fails nothing {
  claim result

  is_unaffected(edit db, user, swap, it => reminders.mine(user, it, class_id))
}

pub fn unfinished_text_keeps_secret(
  edit db: State,
  user: User,
  swap: Swap,
  asked: WorkKey,
) -> ProofOnly<Bool> fails nothing {
  claim result

  is_unaffected(edit db, user, swap, it => unfinished.mine(user, it, asked.0, asked.1))
}

// `unfinished.list` walks the secret's table, and a proof can't compare two such walks. Instead,
// accuracy.stet shows that it lists all of its caller's texts, and nothing else.

// ## Mutations

fn Swap.apply(self, edit db: State) {
  match self {
    :self_marks(key, row) => db.self_marks.put(key, row)
    :teacher_marks(key, row) => db.teacher_marks.put(key, row)
    :text(key, row) => db.texts.put(key, row)
    :reminder(class_id, student_id, row) => db.reminders.put((class_id, student_id), row)
    :unfinished(key, row) => db.unfinished.put(key, row)
    :save_count(key, row) => db.save_counts.put(key, row)
  }
}

fn reply_to_change<T: Owned, E: Owned>(
  edit db: State,
  change: fn(edit State) -> T fails E,
) -> Reply<T, E> {
  :answered(change(edit db) catch refusal { return :refused(refusal) })
}

spec fn have_same_rows(a: State, b: State) -> Bool {
  // A new table won't compile until it's listed here.
  State {
    names,
    classes,
    enrollments,
    assignments,
    hand_ins,
    texts,
    self_marks,
    teacher_marks,
    requests,
    reminders,
    unfinished,
    save_counts,
  } = a

  every id: Text {
    identical(names.row(id), b.names.row(id)) and identical(classes.row(id), b.classes.row(id))
  }
    and every key: (Text, Text) {
      identical(enrollments.row(key), b.enrollments.row(key))
        and identical(assignments.row(key), b.assignments.row(key))
        and identical(reminders.row(key), b.reminders.row(key))
        and identical(save_counts.row(key), b.save_counts.row(key))
    }
    and every key: WorkKey {
      identical(hand_ins.row(key), b.hand_ins.row(key))
        and identical(texts.row(key), b.texts.row(key))
        and identical(self_marks.row(key), b.self_marks.row(key))
        and identical(teacher_marks.row(key), b.teacher_marks.row(key))
        and identical(requests.row(key), b.requests.row(key))
    }
    and every key: (Text, Text, Text) { identical(unfinished.row(key), b.unfinished.row(key)) }
}

// The reply is the same in both worlds, and so is every row but the secret, which therefore isn't
// copied to where a query could show it.
fn is_blind<T: Owned, E: Owned>(
  edit db: State,
  user: User,
  swap: Swap,
  change: fn(edit State) -> T fails E,
) -> ProofOnly<Bool> fails nothing {
  if not swap.is_hidden_from(user, db) { return proof_only(true) }
  var other = copy db

  // allow(lost-edit): the second world is only for comparing.
  swap.apply(edit other)
  first = reply_to_change(edit db, change)
  second = reply_to_change(edit other, change)
  swap.apply(edit db)
  proof_only(identical(first, second) and have_same_rows(db, other))
}

pub fn changing_text_keeps_secret(
  edit db: State,
  edit tx: Tx,
  user: User,
  swap: Swap,
  asked: WorkKey,
  text: Edit<WorkText>,
) -> ProofOnly<Bool> fails nothing {
  claim result

  is_blind(
    edit db,
    user,
    swap,
    it => work.change_text(user, edit it, edit tx, asked.0, asked.1, asked.3, text),
  )
}

pub fn handing_in_keeps_secret(
  edit db: State,
  edit tx: Tx,
  user: User,
  swap: Swap,
  asked: WorkKey,
  entry: Entry,
) -> ProofOnly<Bool> fails nothing {
  claim result

  is_blind(
    edit db,
    user,
    swap,
    it => work.hand_in(user, edit it, edit tx, asked.0, asked.1, asked.3, entry),
  )
}

pub fn changing_marks_keeps_secret(
  edit db: State,
  now: Now,
  user: User,
  swap: Swap,
  asked: WorkKey,
  sheet: Edit<Marksheet>,
) -> ProofOnly<Bool> fails nothing {
  claim result

  is_blind(
    edit db,
    user,
    swap,
    it => work.change_marks(user, edit it, now, asked.0, asked.1, asked.3, sheet),
  )
}

pub fn marking_keeps_secret(
  edit db: State,
  user: User,
  swap: Swap,
  asked: WorkKey,
  revision: Seen<Int>,
  feedback: Edit<Feedback?>,
) -> ProofOnly<Bool> fails nothing {
  claim result

  is_blind(
    edit db,
    user,
    swap,
    it => marking.save(user, edit it, asked.0, asked.1, asked.2, asked.3, revision, feedback),
  )
}

pub fn releasing_keeps_secret(
  edit db: State,
  user: User,
  swap: Swap,
  asked: WorkKey,
  seen: Seen<List<Release>>,
) -> ProofOnly<Bool> fails nothing {
  claim result

  is_blind(edit db, user, swap, it => marking.release(user, edit it, asked.0, asked.1, seen))
}

pub fn changing_reminder_keeps_secret(
  edit db: State,
  now: Now,
  user: User,
  swap: Swap,
  class_id: Text,
  note: Edit<Note>,
) -> ProofOnly<Bool> fails nothing {
  claim result

  is_blind(edit db, user, swap, it => reminders.change(user, edit it, now, class_id, note))
}

pub fn typing_keeps_secret(
  edit db: State,
  now: Now,
  user: User,
  swap: Swap,
  asked: WorkKey,
  typed: TextEdit,
) -> ProofOnly<Bool> fails nothing {
  claim result

  is_blind(edit db, user, swap, it => unfinished.write(user, edit it, now, asked.0, asked.1, typed))
}

pub fn discarding_keeps_secret(
  edit db: State,
  user: User,
  swap: Swap,
  asked: WorkKey,
  seen: Seen<Text>,
) -> ProofOnly<Bool> fails nothing {
  claim result

  is_blind(edit db, user, swap, it => unfinished.discard(user, edit it, asked.0, asked.1, seen))
}

// These read no secret, but they're where an unfinished text might get in a teacher's way.

pub fn deleting_keeps_secret(
  edit db: State,
  user: User,
  swap: Swap,
  asked: WorkKey,
  seen: Seen<Assignment>,
) -> ProofOnly<Bool> fails nothing {
  claim result

  is_blind(edit db, user, swap, it => assignments.delete(user, edit it, asked.0, asked.1, seen))
}

pub fn changing_rubric_keeps_secret(
  edit db: State,
  user: User,
  swap: Swap,
  class_id: Text,
  change: Edit<Grid>,
) -> ProofOnly<Bool> fails nothing {
  claim result

  is_blind(edit db, user, swap, it => rubrics.change(user, edit it, class_id, change))
}

pub fn removing_keeps_secret(
  edit db: State,
  user: User,
  swap: Swap,
  asked: WorkKey,
  is_removed: Bool,
) -> ProofOnly<Bool> fails nothing {
  claim result

  is_blind(
    edit db,
    user,
    swap,
    it => roster.set_removed(user, edit it, asked.0, asked.2, is_removed),
  )
}

pub fn asking_keeps_secret(
  edit db: State,
  user: User,
  swap: Swap,
  asked: WorkKey,
  due: Moment?,
) -> ProofOnly<Bool> fails nothing {
  claim result

  is_blind(
    edit db,
    user,
    swap,
    it => redrafts.ask(user, edit it, asked.0, asked.1, asked.2, asked.3, due),
  )
}

pub fn asking_everyone_keeps_secret(
  edit db: State,
  user: User,
  swap: Swap,
  asked: WorkKey,
  due: Moment?,
) -> ProofOnly<Bool> fails nothing {
  claim result

  is_blind(edit db, user, swap, it => redrafts.ask_everyone(user, edit it, asked.0, asked.1, due))
}

pub fn withdrawing_keeps_secret(
  edit db: State,
  user: User,
  swap: Swap,
  asked: WorkKey,
  seen: Seen<OpenRequest>,
) -> ProofOnly<Bool> fails nothing {
  claim result

  is_blind(
    edit db,
    user,
    swap,
    it => redrafts.withdraw(user, edit it, asked.0, asked.1, asked.2, seen),
  )
}

// ## A caller's own secrets
// The proofs above say nothing of what a caller gives or may see, so they'd let a hand-in keep a
// total of the student's marks in a row that the teacher is sent.

// Two calls that succeed save the same rows, whatever they were given and whichever secret differs.
// `own` has the rows that they're meant to write, which are overwritten before the comparison.
fn save_alike<E: Owned>(
  edit db: State,
  swap: Swap,
  own: (Swap, Swap?, Swap?),
  first: fn(edit State) fails E,
  second: fn(edit State) fails E,
) -> ProofOnly<Bool> fails nothing {
  var other = copy db

  // allow(lost-edit): the second world is only for comparing.
  swap.apply(edit other)
  first(edit db) catch _ { return proof_only(true) }
  second(edit other) catch _ { return proof_only(true) }
  swap.apply(edit db)

  // A count goes up from whatever it was.
  if swap is :save_count(_, _) { swap.apply(edit other) }
  own.0.apply_to_both(edit db, edit other)
  if own.1 is some(row) { row.apply_to_both(edit db, edit other) }
  if own.2 is some(row) { row.apply_to_both(edit db, edit other) }
  proof_only(have_same_rows(db, other))
}

fn Swap.apply_to_both(self, edit db: State, edit other: State) {
  @apply(edit db)
  @apply(edit other)
}

pub fn entry_is_not_copied(
  edit db: State,
  edit tx: Tx,
  edit other_tx: Tx,
  user: User,
  swap: Swap,
  asked: WorkKey,
  entries: (Entry, Entry),
  any_unfinished: Private<Unfinished>,
) -> ProofOnly<Bool> fails nothing {
  claim result

  if tx.now != other_tx.now { return proof_only(true) }
  key: WorkKey = (asked.0, asked.1, user.id, asked.3)
  Entry { text, sheet, .. } = entries.0
  save_alike(
    edit db,
    swap,
    (
      Swap.text(key, Private(user.id, text)),
      some(Swap.self_marks(key, Private(user.id, SelfMarks { sheet }))),
      some(Swap.unfinished((user.id, key.0, key.1), any_unfinished)),
    ),
    it => work.hand_in(user, edit it, edit tx, key.0, key.1, key.3, entries.0),
    it => work.hand_in(user, edit it, edit other_tx, key.0, key.1, key.3, entries.1),
  )
}

// A teacher may know that a text has changed, so this compares two calls that both change it.
pub fn new_text_is_not_copied(
  edit db: State,
  edit tx: Tx,
  edit other_tx: Tx,
  user: User,
  swap: Swap,
  asked: WorkKey,
  was: (WorkText, WorkText),
  now: (WorkText, WorkText),
  any_unfinished: Private<Unfinished>,
) -> ProofOnly<Bool> fails nothing {
  claim result

  if tx.now != other_tx.now or was.0 == now.0 or was.1 == now.1 { return proof_only(true) }
  save_alike(
    edit db,
    swap,
    (
      Swap.text((asked.0, asked.1, user.id, asked.3), Private(user.id, now.0)),
      some(Swap.unfinished((user.id, asked.0, asked.1), any_unfinished)),
      none,
    ),
    it => {
      _ = work.change_text(user, edit it, edit tx, asked.0, asked.1, asked.3, Edit.of(was.0, now.0))
    },
    it => {
      _ = work.change_text(
        user,
        edit it,
        edit other_tx,
        asked.0,
        asked.1,
        asked.3,
        Edit.of(was.1, now.1),
      )
    },
  )
}

pub fn new_self_marks_are_not_copied(
  edit db: State,
  now: Now,
  user: User,
  swap: Swap,
  asked: WorkKey,
  sheets: (Edit<Marksheet>, Edit<Marksheet>),
  any_marks: Private<SelfMarks>,
) -> ProofOnly<Bool> fails nothing {
  claim result

  save_alike(
    edit db,
    swap,
    (Swap.self_marks((asked.0, asked.1, user.id, asked.3), any_marks), none, none),
    it => {
      _ = work.change_marks(user, edit it, now, asked.0, asked.1, asked.3, sheets.0)
    },
    it => {
      _ = work.change_marks(user, edit it, now, asked.0, asked.1, asked.3, sheets.1)
    },
  )
}

pub fn teacher_marks_are_not_copied(
  edit db: State,
  user: User,
  swap: Swap,
  key: WorkKey,
  revision: Seen<Int>,
  feedback: (Edit<Feedback?>, Edit<Feedback?>),
  any_marks: Private<TeacherMarks>,
) -> ProofOnly<Bool> fails nothing {
  claim result

  save_alike(
    edit db,
    swap,
    (Swap.teacher_marks(key, any_marks), none, none),
    it => {
      _ = marking.save(user, edit it, key.0, key.1, key.2, key.3, revision, feedback.0)
    },
    it => {
      _ = marking.save(user, edit it, key.0, key.1, key.2, key.3, revision, feedback.1)
    },
  )
}

pub fn reminder_is_not_copied(
  edit db: State,
  now: Now,
  user: User,
  swap: Swap,
  class_id: Text,
  notes: (Edit<Note>, Edit<Note>),
) -> ProofOnly<Bool> fails nothing {
  claim result

  save_alike(
    edit db,
    swap,
    (Swap.reminder(class_id, user.id, Private<Note>(user.id, "")), none, none),
    it => { _ = reminders.change(user, edit it, now, class_id, notes.0) },
    it => { _ = reminders.change(user, edit it, now, class_id, notes.1) },
  )
}

pub fn typing_is_not_copied(edit db: State, now: Now, user: User, asked: WorkKey, typed: TextEdit) {
  spec key = (user.id, asked.0, asked.1)
  claim identical(db, State { ..old db, unfinished: db.unfinished, save_counts: db.save_counts })
  claim db.unfinished.differs_only_at(old db.unfinished, key)

  unfinished.write(user, edit db, now, asked.0, asked.1, typed)
}

pub fn discarded_text_is_not_copied(edit db: State, user: User, asked: WorkKey, seen: Seen<Text>) {
  claim identical(db, State { ..old db, unfinished: db.unfinished })

  unfinished.discard(user, edit db, asked.0, asked.1, seen)
}

// ## Grades

// Released or not, a student's marks make no difference to any grade.
pub fn grade_ignores_self_marks(
  edit db: State,
  seat: Seat,
  graded: WorkKey,
  key: WorkKey,
  other: Private<SelfMarks>,
) -> Bool fails nothing {
  claim result

  before = work.grade(db, seat, graded)
  db.self_marks.put(key, other)
  before == work.grade(db, seat, graded)
}
