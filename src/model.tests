// Runs generated steps on both the server and a plain model that's written from NOTES.md. The
// proofs would let a mutation refuse everything, or a result be listed twice, and this wouldn't.
import calls { Edit, Seen }
import server/scenarios { kill, start }
import ../share/history { History, Outcome }
import ../share/marks { sheet_of, Gap, Grade, Level }
import ./main { play }
import ./marking { Release }
import ./results
import ./roster
import ./school { new_class, TestAssignment, TestStudent }
import ./unfinished
import ./work { Feedback, WorkText }

type Student = ann | bo
type Essay = zoos | exams
type EssayLevel = Int where 1 <= it <= 4
type Levels = (EssayLevel, EssayLevel, EssayLevel, EssayLevel)

type Action =
  | hand_in
  | change_text
  | change_marks
  | write
  | discard
  | mark
  | release
  | remove
  | let_back_in
  | restart

data Step { student: Student, essay: Essay, action: Action, levels: Levels }
type Steps = List<Step> where it.size <= 12

// One student's work for one essay. A set of levels is empty until it's given.
data Piece {
  student: TestStudent,
  essay: TestAssignment,
  revision: Int = 1,
  own: List<Level> = [],
  given: List<Level> = [],
  unfinished: Text = "",
  is_released: Bool = false,
  is_removed: Bool = false,
}

fn Piece.allows(self, action: Action) -> Bool {
  is_open = not @is_removed and not @own.is_empty() and not @is_released
  match action {
    :hand_in => not @is_removed and @own.is_empty()
    :change_text => is_open and @given.is_empty()
    :change_marks | :mark => is_open
    :release => not @is_removed and not @given.is_empty()
    :write => not @is_removed or not @unfinished.is_empty()
    :discard | :remove | :let_back_in | :restart => true
  }
}

// Returns whether the server took it.
fn Piece.attempt(self, action: Action, levels: [Level]) -> Bool {
  (class, client) = (@essay.class, @student.client)
  reply = match action {
    :hand_in => client.post_call(@essay.handing_in(levels, text: text_at(1)))
    :change_text => client.post_call(
      Server.work.change_text(
        class.id,
        @essay.id,
        @essay.attempt,
        Edit.of(text_at(@revision), text_at(@revision + 1)),
      )
    )
    :change_marks => client.post_call(@essay.changing_marks(@own, levels))
    :write => client.post_call(
      unfinished.typing(@essay, @typed(levels), over: unfinished.kept(@essay, @student))
    )
    :discard => client.post_call(unfinished.discarding(@essay, @unfinished))
    :mark => class.teacher.post_call(
      Server.marking.save(
        class.id,
        @essay.id,
        @student.id,
        @essay.attempt,
        Seen.of(@revision),
        Edit.of(feedback_of(@given), feedback_of(levels)),
      )
    )
    :release => {
      chosen: List<Release> = [
        Release { student_id: @student.id, attempt: @essay.attempt, levels: @given },
      ]
      class.teacher.post_call(Server.marking.release(class.id, @essay.id, Seen.of(chosen)))
    }
    :remove | :let_back_in =>
      class.teacher.post_call(Server.roster.set_removed(class.id, @student.id, action is :remove))
    :restart => {
      kill()
      start([])
      return true
    }
  }

  expect reply.status() < 500
  reply.status() == 200
}

// Half of the time, this is the text that they'll next hand in.
fn Piece.typed(self, levels: [Level]) -> Text {
  if levels[0] > 2 { return "Notes {levels[1]}" }
  text_at(if @own.is_empty() { 1 } else { @revision + 1 })
}

fn text_at(revision: Int) -> WorkText { WorkText.of("Draft {revision}") else panic("it's short") }

fn feedback_of(levels: [Level]) -> Feedback? {
  if levels.is_empty() { none } else { Feedback { sheet: sheet_of(levels), comment: "" } }
}

fn take_step(edit pieces: List<Piece>, step: Step) {
  (a, b, c, d) = step.levels
  levels: List<Level> = [a, b, c, d]
  at = 2 * Int(step.essay) + Int(step.student)
  is_allowed = pieces[at].allows(step.action)
  expect pieces[at].attempt(step.action, levels) == is_allowed
  if not is_allowed { return }

  match step.action {
    :hand_in | :change_marks => pieces[at].own = levels
    :change_text => pieces[at].revision += 1
    :write => pieces[at].unfinished = pieces[at].typed(levels)
    :discard => pieces[at].unfinished = ""
    :mark => pieces[at].given = levels
    :release => pieces[at].is_released = true
    :remove | :let_back_in => for essay in Essay.all {
      pieces[2 * Int(essay) + Int(step.student)].is_removed = step.action is :remove
    }
    :restart => {}
  }

  if step.action is :hand_in | :change_text
      and pieces[at].unfinished == text_at(pieces[at].revision) {
    pieces[at].unfinished = ""
  }
}

fn Piece.expect_each_sides_view(self) {
  expect unfinished.kept(@essay, @student).text == @unfinished
  if @is_removed or @own.is_empty() {
    expect @essay.as_teacher_sees(@student) fails e and e.kind is :not_found
    return
  }

  (students, teachers) = (@essay.as_seen_by(@student), @essay.as_teacher_sees(@student))
  expect students.text == text_at(@revision) and teachers.text == text_at(@revision)
  expect students.self_marks == sheet_of(@own) and teachers.feedback == feedback_of(@given)
  if @is_released {
    expect students == teachers
  } else {
    expect students.feedback is none and students.grade is none and teachers.self_marks is none
  }
}

fn expect_results(sent: History, pieces: [Piece]) {
  released = pieces.filter(piece => piece.is_released and not piece.is_removed)
  expect sent.assignments.flat_map(it => it.outcomes.map(_ => it.id))
    == released.map(piece => piece.essay.id)
  expect sent.outcomes() == released.map(piece => Outcome {
    student_id: piece.student.id,
    gaps: List<Gap>.filled_by(4, i => piece.own[i] - piece.given[i]),
    grade: Grade { points: piece.given.sum(), out_of: 16 },
  })
}

fn expect_agreement(pieces: [Piece]) {
  class = pieces[0].essay.class
  asking = Server.results.released(class.id)
  for piece in pieces { piece.expect_each_sides_view() }
  expect_results(class.teacher.send(asking), pieces)
  for Piece { student, is_removed, .. } in pieces[..2] {
    if is_removed {
      expect student.client.send(asking) fails e and e.kind is :not_found
    } else {
      expect_results(student.client.send(asking), pieces.filter(it => it.student.id == student.id))
    }
  }
}

// This leaves a piece at each stage, so that a few generated steps can reach any of them.
const opening = [
  Step { student: :ann, essay: :exams, action: :hand_in, levels: (4, 3, 2, 1) },
  Step { student: :ann, essay: :exams, action: :mark, levels: (2, 2, 2, 3) },
  Step { student: :ann, essay: :exams, action: :release, levels: (2, 2, 2, 3) },
  Step { student: :bo, essay: :exams, action: :hand_in, levels: (1, 1, 4, 2) },
  Step { student: :bo, essay: :exams, action: :mark, levels: (3, 1, 2, 4) },
  Step { student: :ann, essay: :zoos, action: :hand_in, levels: (2, 4, 1, 3) },
  Step { student: :ann, essay: :zoos, action: :write, levels: (1, 1, 1, 1) },
  Step { student: :bo, essay: :zoos, action: :write, levels: (1, 1, 1, 1) },
]

test "the server agrees with a plain model of a class" (steps: Steps) with scenarios {
  set_time_limit(5m)
  play(() => {
    class = new_class()
    students = [class.enroll("Ann"), class.enroll("Bo")]
    essays = [class.assign("Zoos"), class.assign("Exams")]
    var pieces = essays.flat_map(essay => students.map(student => Piece { student, essay }))
    for step in opening { take_step(edit pieces, step) }
    for step in steps {
      take_step(edit pieces, step)
      expect_agreement(pieces)
    }
  })
}
