// Proofs that hidden marks stay hidden. Nothing calls these functions. Each runs a query, swaps a
// set of marks for any other, and runs it again, and `stet prove` shows that the replies always
// agree. There's one for each query that reads marks, so add one with any new query that does.
import server/backend { User }
import server/private_rows { Private }
import ./access { Seat }
import ./assignments
import ./marking
import ./results
import ./state { SelfMarks, State, TeacherMarks, WorkKey }
import ./work

pub type Marks = by_student(Private<SelfMarks>) | by_teacher(Private<TeacherMarks>)

// Other marks, to put in place of one side's on one piece of work.
pub data Swap { key: WorkKey, marks: Marks }

// This doesn't ask access.stet, or a mistake there would change the rule along with the code.
fn Swap.is_hidden_from(self, user: User, db: State) -> Bool {
  is_student = @key.2 == user.id
  is_teacher = db.classes.get(@key.0)?.teacher_id == user.id
  is_released = db.hand_ins.get(@key)?.stage == :released
  match @marks {
    :by_student(_) => not (is_student or (is_teacher and is_released))
    :by_teacher(_) => not (is_teacher or (is_student and is_released))
  }
}

// A refusal could give a secret away too, so those are compared as well.
type Reply<T, E> = answered(T) | refused(E)

fn reply<T: Owned, E: Owned>(db: State, query: fn(State) -> T fails E) -> Reply<T, E> {
  :answered(query(db) catch refusal { return :refused(refusal) })
}

fn is_unaffected<T: Owned, E: Owned>(
  edit db: State,
  user: User,
  swap: Swap,
  query: fn(State) -> T fails E,
) -> ProofOnly<Bool> fails nothing {
  if not swap.is_hidden_from(user, db) { return proof_only(true) }
  before = reply(db, query)

  // Each arm does its own comparing, so that the prover can take one table at a time.
  match swap.marks {
    :by_student(row) => {
      db.self_marks.put(swap.key, row)
      after = reply(db, query)
      proof_only(identical(before, after))
    }
    :by_teacher(row) => {
      db.teacher_marks.put(swap.key, row)
      after = reply(db, query)
      proof_only(identical(before, after))
    }
  }
}

pub fn list_keeps_secret(edit db: State, user: User, swap: Swap, class_id: Text) -> ProofOnly<Bool>
    fails nothing {
  claim result

  is_unaffected(edit db, user, swap, it => assignments.list(user, it, class_id))
}

pub fn own_work_keeps_secret(
  edit db: State,
  user: User,
  swap: Swap,
  asked: WorkKey,
) -> ProofOnly<Bool> fails nothing {
  claim result

  is_unaffected(edit db, user, swap, it => work.mine(user, it, asked.0, asked.1))
}

pub fn student_work_keeps_secret(
  edit db: State,
  user: User,
  swap: Swap,
  asked: WorkKey,
) -> ProofOnly<Bool> fails nothing {
  claim result

  is_unaffected(edit db, user, swap, it => marking.work_of(user, it, asked.0, asked.1, asked.2))
}

pub fn progress_keeps_secret(
  edit db: State,
  user: User,
  swap: Swap,
  asked: WorkKey,
) -> ProofOnly<Bool> fails nothing {
  claim result

  is_unaffected(edit db, user, swap, it => marking.progress(user, it, asked.0, asked.1))
}

pub fn results_keep_secret(
  edit db: State,
  user: User,
  swap: Swap,
  class_id: Text,
) -> ProofOnly<Bool> fails nothing {
  claim result

  is_unaffected(edit db, user, swap, it => results.released(user, it, class_id))
}

// Released or not, a student's marks make no difference to any grade.
pub fn grade_ignores_self_marks(
  edit db: State,
  seat: Seat,
  graded: WorkKey,
  key: WorkKey,
  other: Private<SelfMarks>,
) -> Bool fails nothing {
  claim result

  before = work.grade(db, seat, graded)
  db.self_marks.put(key, other)
  before == work.grade(db, seat, graded)
}
