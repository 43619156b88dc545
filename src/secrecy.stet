// Proofs that marks, texts and students' notes to themselves stay hidden from those who may not see
// them. Nothing calls these functions. Each runs an export twice, the second time with a secret
// swapped for any other, and `stet prove` shows that the two runs always agree. There's one for
// each export that reads or writes a secret, so add one with any new export that does.
import calls { Edit, Seen, TextEdit }
import server/backend { Now, Tx, User }
import server/private_rows { Private }
import ../share/marks { Marksheet, Note }
import ../share/rubric_grid { Grid }
import ../share/work_text { WorkText }
import ./access { Seat }
import ./assignments { Assignment }
import ./marking { Release }
import ./redrafts
import ./reminders
import ./results
import ./roles { Role }
import ./roster
import ./rubrics
import ./state { SaveCount, SelfMarks, State, TeacherMarks, Unfinished, UnfinishedKey, WorkKey }
import ./unfinished
import ./work { Entry, Feedback, OpenRequest }

// Another value, to put in place of one secret.
pub type Swap =
  | self_marks(WorkKey, Private<SelfMarks>)
  | teacher_marks(WorkKey, Private<TeacherMarks>)
  | text(WorkKey, Private<WorkText>)
  | reminder(class_id: Text, student_id: Text, note: Private<Note>)
  | unfinished(UnfinishedKey, Private<Unfinished>)
  | save_count(student_id: Text, kind: Text, count: Private<SaveCount>)

// This doesn't ask access.stet, or a mistake there would change the rule along with the code.
fn Swap.is_hidden_from(self, user: User, db: State) -> Bool {
  not match self {
    :self_marks(key, _) =>
      is_author(db, user, key) or (teaches(db, user, key) and is_released(db, key))
    :teacher_marks(key, _) =>
      teaches(db, user, key) or (is_author(db, user, key) and is_released(db, key))
    :text(key, _) => is_author(db, user, key) or teaches(db, user, key)
    :reminder(_, student_id, _) => student_id == user.id
    :unfinished((student_id, _, _), _) => student_id == user.id
    :save_count(student_id, _, _) => student_id == user.id
  }
}

fn is_author(db: State, user: User, key: WorkKey) -> Bool {
  (_, _, student_id, _) = key
  student_id == user.id and is_in_class(db, key)
}

fn teaches(db: State, user: User, key: WorkKey) -> Bool {
  (class_id, _, _, _) = key
  db.classes.get(class_id)?.teacher_id == user.id
    and user.role >= Role.teacher.rank()
    and is_in_class(db, key)
}

// A removed student's work is hidden from both sides.
fn is_in_class(db: State, key: WorkKey) -> Bool {
  (class_id, _, student_id, _) = key
  db.enrollments.get((class_id, student_id)) == :enrolled
}

fn is_released(db: State, key: WorkKey) -> Bool { db.hand_ins.get(key)?.stage == :released }

// A refusal could give a secret away too, so those are compared as well.
type Reply<T, E> = answered(T) | refused(E)

// ## Queries

fn reply<T: Owned, E: Owned>(db: State, query: fn(State) -> T fails E) -> Reply<T, E> {
  :answered(query(db) catch refusal { return :refused(refusal) })
}

fn is_unaffected<T: Owned, E: Owned>(
  edit db: State,
  user: User,
  swap: Swap,
  query: fn(State) -> T fails E,
) -> ProofOnly<Bool> fails nothing {
  if not swap.is_hidden_from(user, db) { return proof_only(true) }
  before = reply(db, query)

  // Each arm does its own comparing, so that the prover can take one table at a time.
  match swap {
    :self_marks(key, row) => {
      db.self_marks.put(key, row)
      after = reply(db, query)
      proof_only(identical(before, after))
    }
    :teacher_marks(key, row) => {
      db.teacher_marks.put(key, row)
      after = reply(db, query)
      proof_only(identical(before, after))
    }
    :text(key, row) => {
      db.texts.put(key, row)
      after = reply(db, query)
      proof_only(identical(before, after))
    }
    :reminder(class_id, student_id, row) => {
      db.reminders.put((class_id, student_id), row)
      after = reply(db, query)
      proof_only(identical(before, after))
    }
    :unfinished(key, row) => {
      db.unfinished.put(key, row)
      after = reply(db, query)
      proof_only(identical(before, after))
    }
    :save_count(student_id, kind, row) => {
      db.save_counts.put((student_id, kind), row)
      after = reply(db, query)
      proof_only(identical(before, after))
    }
  }
}

pub fn list_keeps_secret(edit db: State, user: User, swap: Swap, class_id: Text) -> ProofOnly<Bool>
    fails nothing {
  claim result

  is_unaffected(edit db, user, swap, it => assignments.list(user, it, class_id))
}

pub fn own_work_keeps_secret(
  edit db: State,
  user: User,
  swap: Swap,
  class_id: Text,
  assignment_id: Text,
) -> ProofOnly<Bool> fails nothing {
  claim result

  is_unaffected(edit db, user, swap, it => work.mine(user, it, class_id, assignment_id))
}

pub fn student_work_keeps_secret(
  edit db: State,
  user: User,
  swap: Swap,
  class_id: Text,
  assignment_id: Text,
  student_id: Text,
) -> ProofOnly<Bool> fails nothing {
  claim result

  is_unaffected(
    edit db,
    user,
    swap,
    it => marking.work_of(user, it, class_id, assignment_id, student_id),
  )
}

pub fn progress_keeps_secret(
  edit db: State,
  user: User,
  swap: Swap,
  class_id: Text,
  assignment_id: Text,
) -> ProofOnly<Bool> fails nothing {
  claim result

  is_unaffected(edit db, user, swap, it => marking.progress(user, it, class_id, assignment_id))
}

pub fn results_keep_secret(
  edit db: State,
  user: User,
  swap: Swap,
  class_id: Text,
) -> ProofOnly<Bool> fails nothing {
  claim result

  is_unaffected(edit db, user, swap, it => results.released(user, it, class_id))
}

pub fn reminder_keeps_secret(
  edit db: State,
  user: User,
  swap: Swap,
  class_id: Text,
) -> ProofOnly<Bool> fails nothing {
  claim result

  is_unaffected(edit db, user, swap, it => reminders.mine(user, it, class_id))
}

pub fn unfinished_text_keeps_secret(
  edit db: State,
  user: User,
  swap: Swap,
  class_id: Text,
  assignment_id: Text,
) -> ProofOnly<Bool> fails nothing {
  claim result

  is_unaffected(edit db, user, swap, it => unfinished.mine(user, it, class_id, assignment_id))
}

// `unfinished.list` walks the secret's table, and a proof can't compare two such walks. Instead,
// accuracy.stet shows that it lists all of its caller's texts, and nothing else.

// ## Mutations

fn Swap.apply(self, edit db: State) {
  match self {
    :self_marks(key, row) => db.self_marks.put(key, row)
    :teacher_marks(key, row) => db.teacher_marks.put(key, row)
    :text(key, row) => db.texts.put(key, row)
    :reminder(class_id, student_id, row) => db.reminders.put((class_id, student_id), row)
    :unfinished(key, row) => db.unfinished.put(key, row)
    :save_count(student_id, kind, row) => db.save_counts.put((student_id, kind), row)
  }
}

fn reply_to_change<T: Owned, E: Owned>(
  edit db: State,
  change: fn(edit State) -> T fails E,
) -> Reply<T, E> {
  :answered(change(edit db) catch refusal { return :refused(refusal) })
}

spec fn have_same_rows(a: State, b: State) -> Bool {
  // A new table won't compile until it's listed here.
  State {
    names,
    classes,
    enrollments,
    assignments,
    hand_ins,
    texts,
    self_marks,
    teacher_marks,
    requests,
    reminders,
    unfinished,
    save_counts,
  } = a

  every id: Text {
    identical(names.row(id), b.names.row(id)) and identical(classes.row(id), b.classes.row(id))
  }
    and every key: (Text, Text) {
      identical(enrollments.row(key), b.enrollments.row(key))
        and identical(assignments.row(key), b.assignments.row(key))
        and identical(reminders.row(key), b.reminders.row(key))
        and identical(save_counts.row(key), b.save_counts.row(key))
    }
    and every key: WorkKey {
      identical(hand_ins.row(key), b.hand_ins.row(key))
        and identical(texts.row(key), b.texts.row(key))
        and identical(self_marks.row(key), b.self_marks.row(key))
        and identical(teacher_marks.row(key), b.teacher_marks.row(key))
        and identical(requests.row(key), b.requests.row(key))
    }
    and every key: UnfinishedKey { identical(unfinished.row(key), b.unfinished.row(key)) }
}

// The reply is the same in both worlds, and so is every row but the secret, which therefore isn't
// copied to where a query could show it.
fn is_blind<T: Owned, E: Owned>(
  edit db: State,
  user: User,
  swap: Swap,
  change: fn(edit State) -> T fails E,
) -> ProofOnly<Bool> fails nothing {
  if not swap.is_hidden_from(user, db) { return proof_only(true) }
  var other = copy db

  // allow(lost-edit): the second world is only for comparing.
  swap.apply(edit other)
  first = reply_to_change(edit db, change)
  second = reply_to_change(edit other, change)
  swap.apply(edit db)
  proof_only(identical(first, second) and have_same_rows(db, other))
}

pub fn changing_text_keeps_secret(
  edit db: State,
  edit tx: Tx,
  user: User,
  swap: Swap,
  class_id: Text,
  assignment_id: Text,
  attempt: Int,
  text: Edit<WorkText>,
) -> ProofOnly<Bool> fails nothing {
  claim result

  is_blind(
    edit db,
    user,
    swap,
    it => work.change_text(user, edit it, edit tx, class_id, assignment_id, attempt, text),
  )
}

pub fn handing_in_keeps_secret(
  edit db: State,
  edit tx: Tx,
  user: User,
  swap: Swap,
  class_id: Text,
  assignment_id: Text,
  attempt: Int,
  entry: Entry,
) -> ProofOnly<Bool> fails nothing {
  claim result

  is_blind(
    edit db,
    user,
    swap,
    it => work.hand_in(user, edit it, edit tx, class_id, assignment_id, attempt, entry),
  )
}

pub fn changing_marks_keeps_secret(
  edit db: State,
  now: Now,
  user: User,
  swap: Swap,
  class_id: Text,
  assignment_id: Text,
  attempt: Int,
  sheet: Edit<Marksheet>,
) -> ProofOnly<Bool> fails nothing {
  claim result

  is_blind(
    edit db,
    user,
    swap,
    it => work.change_marks(user, edit it, now, class_id, assignment_id, attempt, sheet),
  )
}

pub fn marking_keeps_secret(
  edit db: State,
  user: User,
  swap: Swap,
  class_id: Text,
  assignment_id: Text,
  student_id: Text,
  attempt: Int,
  revision: Seen<Int>,
  feedback: Edit<Feedback?>,
) -> ProofOnly<Bool> fails nothing {
  claim result

  is_blind(
    edit db,
    user,
    swap,
    it => marking.save(
      user,
      edit it,
      class_id,
      assignment_id,
      student_id,
      attempt,
      revision,
      feedback,
    ),
  )
}

pub fn releasing_keeps_secret(
  edit db: State,
  user: User,
  swap: Swap,
  class_id: Text,
  assignment_id: Text,
  seen: Seen<List<Release>>,
) -> ProofOnly<Bool> fails nothing {
  claim result

  is_blind(edit db, user, swap, it => marking.release(user, edit it, class_id, assignment_id, seen))
}

pub fn changing_reminder_keeps_secret(
  edit db: State,
  now: Now,
  user: User,
  swap: Swap,
  class_id: Text,
  note: Edit<Note>,
) -> ProofOnly<Bool> fails nothing {
  claim result

  is_blind(edit db, user, swap, it => reminders.change(user, edit it, now, class_id, note))
}

pub fn typing_keeps_secret(
  edit db: State,
  now: Now,
  user: User,
  swap: Swap,
  class_id: Text,
  assignment_id: Text,
  typed: TextEdit,
) -> ProofOnly<Bool> fails nothing {
  claim result

  is_blind(
    edit db,
    user,
    swap,
    it => unfinished.write(user, edit it, now, class_id, assignment_id, typed),
  )
}

pub fn discarding_keeps_secret(
  edit db: State,
  user: User,
  swap: Swap,
  class_id: Text,
  assignment_id: Text,
  seen: Seen<Text>,
) -> ProofOnly<Bool> fails nothing {
  claim result

  is_blind(
    edit db,
    user,
    swap,
    it => unfinished.discard(user, edit it, class_id, assignment_id, seen),
  )
}

// These read no secret, but they're where an unfinished text might get in a teacher's way.

pub fn deleting_keeps_secret(
  edit db: State,
  user: User,
  swap: Swap,
  class_id: Text,
  assignment_id: Text,
  seen: Seen<Assignment>,
) -> ProofOnly<Bool> fails nothing {
  claim result

  is_blind(
    edit db,
    user,
    swap,
    it => assignments.delete(user, edit it, class_id, assignment_id, seen),
  )
}

pub fn changing_rubric_keeps_secret(
  edit db: State,
  user: User,
  swap: Swap,
  class_id: Text,
  change: Edit<Grid>,
) -> ProofOnly<Bool> fails nothing {
  claim result

  is_blind(edit db, user, swap, it => rubrics.change(user, edit it, class_id, change))
}

pub fn removing_keeps_secret(
  edit db: State,
  user: User,
  swap: Swap,
  class_id: Text,
  student_id: Text,
  is_removed: Bool,
) -> ProofOnly<Bool> fails nothing {
  claim result

  is_blind(
    edit db,
    user,
    swap,
    it => roster.set_removed(user, edit it, class_id, student_id, is_removed),
  )
}

pub fn asking_keeps_secret(
  edit db: State,
  user: User,
  swap: Swap,
  class_id: Text,
  assignment_id: Text,
  student_id: Text,
  attempt: Int,
  due: Moment?,
) -> ProofOnly<Bool> fails nothing {
  claim result

  is_blind(
    edit db,
    user,
    swap,
    it => redrafts.ask(user, edit it, class_id, assignment_id, student_id, attempt, due),
  )
}

pub fn asking_everyone_keeps_secret(
  edit db: State,
  user: User,
  swap: Swap,
  class_id: Text,
  assignment_id: Text,
  due: Moment?,
) -> ProofOnly<Bool> fails nothing {
  claim result

  is_blind(
    edit db,
    user,
    swap,
    it => redrafts.ask_everyone(user, edit it, class_id, assignment_id, due),
  )
}

pub fn withdrawing_keeps_secret(
  edit db: State,
  user: User,
  swap: Swap,
  class_id: Text,
  assignment_id: Text,
  student_id: Text,
  seen: Seen<OpenRequest>,
) -> ProofOnly<Bool> fails nothing {
  claim result

  is_blind(
    edit db,
    user,
    swap,
    it => redrafts.withdraw(user, edit it, class_id, assignment_id, student_id, seen),
  )
}

// ## A caller's own secrets
// The proofs above say nothing of what a caller gives or may see, so they'd let a hand-in keep a
// total of the student's marks in a row that the teacher is sent.

// Two calls that succeed save the same rows, whatever they were given and whichever secret differs.
// `overwrite_own` replaces the rows that they're meant to write, so that only the rest can differ.
fn save_alike<E: Owned>(
  edit db: State,
  swap: Swap,
  first: fn(edit State) fails E,
  second: fn(edit State) fails E,
  overwrite_own: fn(edit State),
) -> ProofOnly<Bool> fails nothing {
  var other = copy db

  // allow(lost-edit): the second world is only for comparing.
  swap.apply(edit other)
  first(edit db) catch _ { return proof_only(true) }
  second(edit other) catch _ { return proof_only(true) }
  swap.apply(edit db)

  // A count goes up from whatever it was.
  if swap is :save_count(..) { swap.apply(edit other) }
  overwrite_own(edit db)
  overwrite_own(edit other)
  proof_only(have_same_rows(db, other))
}

pub fn entry_is_not_copied(
  edit db: State,
  edit tx: Tx,
  edit other_tx: Tx,
  user: User,
  swap: Swap,
  class_id: Text,
  assignment_id: Text,
  attempt: Int,
  entry: Entry,
  other_entry: Entry,
  any_unfinished: Private<Unfinished>,
) -> ProofOnly<Bool> fails nothing {
  claim result

  if tx.now != other_tx.now { return proof_only(true) }
  key: WorkKey = (class_id, assignment_id, user.id, attempt)
  save_alike(
    edit db,
    swap,
    it => work.hand_in(user, edit it, edit tx, class_id, assignment_id, attempt, entry),
    it => work.hand_in(user, edit it, edit other_tx, class_id, assignment_id, attempt, other_entry),
    it => {
      it.texts.put(key, Private(user.id, entry.text))
      it.self_marks.put(key, Private(user.id, SelfMarks { sheet: entry.sheet }))
      it.unfinished.put((user.id, class_id, assignment_id), any_unfinished)
    },
  )
}

// A teacher may know that a text has changed, so this compares two calls that both change it.
pub fn new_text_is_not_copied(
  edit db: State,
  edit tx: Tx,
  edit other_tx: Tx,
  user: User,
  swap: Swap,
  class_id: Text,
  assignment_id: Text,
  attempt: Int,
  was: WorkText,
  now: WorkText,
  other_was: WorkText,
  other_now: WorkText,
  any_unfinished: Private<Unfinished>,
) -> ProofOnly<Bool> fails nothing {
  claim result

  if tx.now != other_tx.now or was == now or other_was == other_now { return proof_only(true) }
  (text, other) = (Edit.of(was, now), Edit.of(other_was, other_now))
  save_alike(
    edit db,
    swap,
    it => {
      _ = work.change_text(user, edit it, edit tx, class_id, assignment_id, attempt, text)
    },
    it => {
      _ = work.change_text(user, edit it, edit other_tx, class_id, assignment_id, attempt, other)
    },
    it => {
      it.texts.put((class_id, assignment_id, user.id, attempt), Private(user.id, now))
      it.unfinished.put((user.id, class_id, assignment_id), any_unfinished)
    },
  )
}

pub fn new_self_marks_are_not_copied(
  edit db: State,
  now: Now,
  user: User,
  swap: Swap,
  class_id: Text,
  assignment_id: Text,
  attempt: Int,
  sheet: Edit<Marksheet>,
  other_sheet: Edit<Marksheet>,
  any_marks: Private<SelfMarks>,
) -> ProofOnly<Bool> fails nothing {
  claim result

  save_alike(
    edit db,
    swap,
    it => {
      _ = work.change_marks(user, edit it, now, class_id, assignment_id, attempt, sheet)
    },
    it => {
      _ = work.change_marks(user, edit it, now, class_id, assignment_id, attempt, other_sheet)
    },
    it => it.self_marks.put((class_id, assignment_id, user.id, attempt), any_marks),
  )
}

pub fn teacher_marks_are_not_copied(
  edit db: State,
  user: User,
  swap: Swap,
  class_id: Text,
  assignment_id: Text,
  student_id: Text,
  attempt: Int,
  revision: Seen<Int>,
  given: Edit<Feedback?>,
  other: Edit<Feedback?>,
  any_marks: Private<TeacherMarks>,
) -> ProofOnly<Bool> fails nothing {
  claim result

  save_alike(
    edit db,
    swap,
    it => {
      _ = marking.save(user, edit it, class_id, assignment_id, student_id, attempt, revision, given)
    },
    it => {
      _ = marking.save(user, edit it, class_id, assignment_id, student_id, attempt, revision, other)
    },
    it => it.teacher_marks.put((class_id, assignment_id, student_id, attempt), any_marks),
  )
}

pub fn reminder_is_not_copied(
  edit db: State,
  now: Now,
  user: User,
  swap: Swap,
  class_id: Text,
  note: Edit<Note>,
  other_note: Edit<Note>,
) -> ProofOnly<Bool> fails nothing {
  claim result

  save_alike(
    edit db,
    swap,
    it => { _ = reminders.change(user, edit it, now, class_id, note) },
    it => {
      _ = reminders.change(user, edit it, now, class_id, other_note)
    },
    it => it.reminders.put((class_id, user.id), Private<Note>(user.id, "")),
  )
}

pub fn typing_is_not_copied(
  edit db: State,
  now: Now,
  user: User,
  class_id: Text,
  assignment_id: Text,
  typed: TextEdit,
) {
  spec key = (user.id, class_id, assignment_id)
  claim identical(db, State { ..old db, unfinished: db.unfinished, save_counts: db.save_counts })
  claim db.unfinished.differs_only_at(old db.unfinished, key)

  unfinished.write(user, edit db, now, class_id, assignment_id, typed)
}

pub fn discarded_text_is_not_copied(
  edit db: State,
  user: User,
  class_id: Text,
  assignment_id: Text,
  seen: Seen<Text>,
) {
  claim identical(db, State { ..old db, unfinished: db.unfinished })

  unfinished.discard(user, edit db, class_id, assignment_id, seen)
}

// ## Grades

// Released or not, a student's marks make no difference to any grade.
pub fn grade_ignores_self_marks(
  edit db: State,
  seat: Seat,
  graded: WorkKey,
  key: WorkKey,
  other: Private<SelfMarks>,
) -> Bool fails nothing {
  claim result

  before = work.grade(db, seat, graded)
  db.self_marks.put(key, other)
  before == work.grade(db, seat, graded)
}
