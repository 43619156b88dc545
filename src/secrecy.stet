// Proofs that marks, texts and students' notes to themselves stay hidden from those who may not see
// them. Nothing calls these functions. Each runs a query, swaps a secret for any other, and runs it
// again, and `stet prove` shows that the replies always agree. There's one for each query that
// reads a secret, so add one with any new query that does.
import server/backend { User }
import server/private_rows { Private }
import ../share/marks { Note }
import ./access { Seat }
import ./assignments
import ./marking
import ./reminders
import ./results
import ./state { SelfMarks, State, TeacherMarks, WorkKey, WorkText }
import ./work

// Another value, to put in place of one secret.
pub type Swap =
  | self_marks(WorkKey, Private<SelfMarks>)
  | teacher_marks(WorkKey, Private<TeacherMarks>)
  | text(WorkKey, Private<WorkText>)
  | reminder(class_id: Text, student_id: Text, note: Private<Note>)

// This doesn't ask access.stet, or a mistake there would change the rule along with the code.
fn Swap.is_hidden_from(self, user: User, db: State) -> Bool {
  not match self {
    :self_marks(key, _) => key.2 == user.id or (teaches(db, user, key) and is_released(db, key))
    :teacher_marks(key, _) => teaches(db, user, key) or (key.2 == user.id and is_released(db, key))
    :text(key, _) => key.2 == user.id or teaches(db, user, key)
    :reminder(_, student_id, _) => student_id == user.id
  }
}

fn teaches(db: State, user: User, key: WorkKey) -> Bool {
  db.classes.get(key.0)?.teacher_id == user.id
}

fn is_released(db: State, key: WorkKey) -> Bool { db.hand_ins.get(key)?.stage == :released }

// A refusal could give a secret away too, so those are compared as well.
type Reply<T, E> = answered(T) | refused(E)

fn reply<T: Owned, E: Owned>(db: State, query: fn(State) -> T fails E) -> Reply<T, E> {
  :answered(query(db) catch refusal { return :refused(refusal) })
}

fn is_unaffected<T: Owned, E: Owned>(
  edit db: State,
  user: User,
  swap: Swap,
  query: fn(State) -> T fails E,
) -> ProofOnly<Bool> fails nothing {
  if not swap.is_hidden_from(user, db) { return proof_only(true) }
  before = reply(db, query)

  // Each arm does its own comparing, so that the prover can take one table at a time.
  match swap {
    :self_marks(key, row) => {
      db.self_marks.put(key, row)
      after = reply(db, query)
      proof_only(identical(before, after))
    }
    :teacher_marks(key, row) => {
      db.teacher_marks.put(key, row)
      after = reply(db, query)
      proof_only(identical(before, after))
    }
    :text(key, row) => {
      db.texts.put(key, row)
      after = reply(db, query)
      proof_only(identical(before, after))
    }
    :reminder(class_id, student_id, row) => {
      db.reminders.put((class_id, student_id), row)
      after = reply(db, query)
      proof_only(identical(before, after))
    }
  }
}

pub fn list_keeps_secret(edit db: State, user: User, swap: Swap, class_id: Text) -> ProofOnly<Bool>
    fails nothing {
  claim result

  is_unaffected(edit db, user, swap, it => assignments.list(user, it, class_id))
}

pub fn own_work_keeps_secret(
  edit db: State,
  user: User,
  swap: Swap,
  asked: WorkKey,
) -> ProofOnly<Bool> fails nothing {
  claim result

  is_unaffected(edit db, user, swap, it => work.mine(user, it, asked.0, asked.1))
}

pub fn student_work_keeps_secret(
  edit db: State,
  user: User,
  swap: Swap,
  asked: WorkKey,
) -> ProofOnly<Bool> fails nothing {
  claim result

  is_unaffected(edit db, user, swap, it => marking.work_of(user, it, asked.0, asked.1, asked.2))
}

pub fn progress_keeps_secret(
  edit db: State,
  user: User,
  swap: Swap,
  asked: WorkKey,
) -> ProofOnly<Bool> fails nothing {
  claim result

  is_unaffected(edit db, user, swap, it => marking.progress(user, it, asked.0, asked.1))
}

pub fn results_keep_secret(
  edit db: State,
  user: User,
  swap: Swap,
  class_id: Text,
) -> ProofOnly<Bool> fails nothing {
  claim result

  is_unaffected(edit db, user, swap, it => results.released(user, it, class_id))
}

pub fn reminder_keeps_secret(
  edit db: State,
  user: User,
  swap: Swap,
  class_id: Text,
) -> ProofOnly<Bool> fails nothing {
  claim result

  is_unaffected(edit db, user, swap, it => reminders.mine(user, it, class_id))
}

// Released or not, a student's marks make no difference to any grade.
pub fn grade_ignores_self_marks(
  edit db: State,
  seat: Seat,
  graded: WorkKey,
  key: WorkKey,
  other: Private<SelfMarks>,
) -> Bool fails nothing {
  claim result

  before = work.grade(db, seat, graded)
  db.self_marks.put(key, other)
  before == work.grade(db, seat, graded)
}
