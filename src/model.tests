// Runs generated steps on both the server and a plain model that's written from NOTES.md. The
// proofs would let a mutation refuse everything, or a result be listed twice, and this wouldn't.
import calls { Edit, Seen }
import server/scenarios { kill, start }
import ../share/history { History, Outcome }
import ../share/marks { Gap, Grade, Level }
import ../share/marksheets { sheet_of }
import ../share/work_text { WorkText }
import ./assignments { Counts }
import ./helpers/school { new_class, TestAssignment, TestStudent }
import ./main { play }
import ./marking { Comparison, Release }
import ./results
import ./roster
import ./work { Feedback }

type Student = ann | bo
type Essay = zoos | exams
type EssayLevel = Int where 1 <= it <= 4
type Levels = (EssayLevel, EssayLevel, EssayLevel, EssayLevel)

type Action =
  | hand_in
  | change_text
  | change_marks
  | write
  | discard
  | mark
  | release
  | ask
  | ask_everyone
  | withdraw
  | remove
  | let_back_in
  | restart

// Most steps name the attempt that the student is on, and the rest the one before or after.
type Aim = Int where 0 <= it <= 7

table attempts_off(aim: Aim) -> Int {
  6    => -1
  7    => 1
  else => 0
}

data Step {
  student: Student,
  essay: Essay,
  action: Action,
  levels: Levels = (1, 1, 1, 1),
  aim: Aim = 0,
}

type Steps = List<Step> where it.size <= 12

// A set of levels is empty until it's given.
data Attempt {
  revision: Int = 1,
  own: List<Level> = [],
  given: List<Level> = [],
  is_released: Bool = false,
}

// One student's work for one essay. Asking for a redraft adds an attempt with nothing in it.
data Piece {
  student: TestStudent,
  essay: TestAssignment,
  attempts: List<Attempt> = [Attempt {}],
  unfinished: Text = "",
  is_removed: Bool = false,
}

fn Piece.current(self) -> Attempt { @attempts[@attempts.size - 1] }

fn Piece.can_be_asked(self) -> Bool {
  not @is_removed and @current().is_released and @attempts.size < 3
}

fn Piece.allows(self, action: Action, number: Int) -> Bool {
  named = @attempts.get(number - 1) else Attempt {}
  is_open = not @is_removed and not named.own.is_empty() and not named.is_released
  match action {
    :hand_in => not @is_removed and number == @attempts.size and named.own.is_empty()
    :change_text => is_open and named.given.is_empty()
    :change_marks | :mark => is_open
    :release => not @is_removed and not named.given.is_empty()
    :ask => @can_be_asked() and number == @attempts.size
    :withdraw => not @is_removed and named.own.is_empty()
    :write => not @is_removed or not @unfinished.is_empty()
    :ask_everyone | :discard | :remove | :let_back_in | :restart => true
  }
}

// Returns whether the server took it.
fn Piece.send(self, action: Action, number: Int, levels: [Level]) -> Bool {
  (class, client) = (@essay.class, @student.client)
  essay = TestAssignment { ..@essay, attempt: number }
  named = @attempts.get(number - 1) else Attempt {}
  Attempt { revision, own, given, .. } = named
  reply = match action {
    :hand_in => client.post_call(essay.handing_in(levels, text: text_at(number, 1)))
    :change_text => client.post_call(
      Server.work.change_text(
        class.id,
        essay.id,
        number,
        Edit.of(text_at(number, revision), text_at(number, revision + 1)),
      )
    )
    :change_marks => client.post_call(essay.changing_marks(own, levels))
    :write => client.post_call(@essay.typing(@typed(levels), over: @essay.unfinished(@student)))
    :discard => client.post_call(@essay.discarding(@unfinished))
    :mark => class.teacher.post_call(
      Server.marking.save(
        class.id,
        @essay.id,
        @student.id,
        number,
        Seen.of(revision),
        Edit.of(feedback_of(given), feedback_of(levels)),
      )
    )
    :release => {
      chosen: List<Release> = [Release { student_id: @student.id, attempt: number, levels: given }]
      class.teacher.post_call(Server.marking.release(class.id, @essay.id, Seen.of(chosen)))
    }
    :ask => class.teacher.post_call(essay.next_attempt().asking(@student))
    :ask_everyone => class.teacher.post_call(essay.asking_everyone())
    :withdraw => class.teacher.post_call(essay.withdrawing(@student))
    :remove | :let_back_in =>
      class.teacher.post_call(Server.roster.set_removed(class.id, @student.id, action is :remove))
    :restart => {
      kill()
      start([])
      return true
    }
  }

  expect reply.status() < 500
  reply.status() == 200
}

// Half of the time, this is the text that they'll next hand in.
fn Piece.typed(self, levels: [Level]) -> Text {
  if levels[0] > 2 { return "Notes {levels[1]}" }
  text_at(@attempts.size, if @current().own.is_empty() { 1 } else { @current().revision + 1 })
}

fn text_at(attempt: Int, revision: Int) -> WorkText {
  WorkText.of("Draft {attempt}.{revision}") else panic("it's short")
}

fn feedback_of(levels: [Level]) -> Feedback? {
  if levels.is_empty() { none } else { Feedback { sheet: sheet_of(levels), comment: "" } }
}

fn take_step(edit pieces: List<Piece>, step: Step) {
  (a, b, c, d) = step.levels
  levels: List<Level> = [a, b, c, d]
  at = 2 * Int(step.essay) + Int(step.student)
  number = pieces[at].attempts.size + attempts_off(step.aim)
  is_allowed = pieces[at].allows(step.action, number)
  expect pieces[at].send(step.action, number, levels) == is_allowed
  if not is_allowed { return }

  match step.action {
    :hand_in | :change_marks => pieces[at].attempts[number - 1].own = levels
    :change_text => pieces[at].attempts[number - 1].revision += 1
    :write => pieces[at].unfinished = pieces[at].typed(levels)
    :discard => pieces[at].unfinished = ""
    :mark => pieces[at].attempts[number - 1].given = levels
    :release => pieces[at].attempts[number - 1].is_released = true
    :ask => pieces[at].attempts.push(Attempt {})
    :ask_everyone => for student in Student.all {
      edit piece = pieces[2 * Int(step.essay) + Int(student)]
      if piece.can_be_asked() { piece.attempts.push(Attempt {}) }
    }
    :withdraw => if number > 1 and number == pieces[at].attempts.size {
      _ = pieces[at].attempts.pop()
    }
    :remove | :let_back_in => for essay in Essay.all {
      pieces[2 * Int(essay) + Int(step.student)].is_removed = step.action is :remove
    }
    :restart => {}
  }

  if step.action is :hand_in | :change_text
      and pieces[at].unfinished == text_at(number, pieces[at].current().revision) {
    pieces[at].unfinished = ""
  }
}

fn Piece.expect_each_sides_view(self) {
  expect @essay.unfinished(@student).text == @unfinished
  (class, handed_in) = (@essay.class, @attempts.filter(it => not it.own.is_empty()))
  reading = Server.marking.work_of(class.id, @essay.id, @student.id)
  if @is_removed or handed_in.is_empty() {
    expect class.teacher.send(reading) fails e and e.kind is :not_found
    return
  }

  views = [
    @student.client.send(Server.work.mine(class.id, @essay.id)),
    class.teacher.send(reading).attempts,
  ]
  for sent in views {
    expect sent.handed_in.size == handed_in.size
    expect (sent.request?.attempt else handed_in.size) == @attempts.size
  }

  for i, attempt in handed_in {
    (students, teachers) = (views[0].handed_in[i], views[1].handed_in[i])
    expect students.text == text_at(i + 1, attempt.revision) and teachers.text == students.text
    expect students.self_marks == sheet_of(attempt.own)
      and teachers.feedback == feedback_of(attempt.given)
    if attempt.is_released {
      expect students == teachers
    } else {
      expect students.feedback is none and students.grade is none and teachers.self_marks is none
    }
  }
}

fn expect_results(sent: History, pieces: [Piece]) {
  released = pieces.filter(piece => piece.attempts[0].is_released and not piece.is_removed)
  expect sent.assignments.flat_map(it => it.outcomes.map(_ => it.id))
    == released.map(piece => piece.essay.id)
  expect sent.outcomes() == released.map(piece => {
    (first, count) = (piece.attempts[0], piece.attempts.count(it => it.is_released))
    Outcome {
      student_id: piece.student.id,
      gaps: List<Gap>.filled_by(4, i => first.own[i] - first.given[i]),
      graded_attempt: count,
      grade: Grade { points: piece.attempts[count - 1].given.sum(), out_of: 16 },
    }
  })
}

// A row's grade is the last that its teacher gave, and the student's marks join it on release.
fn Piece.expect_teachers_row(self) {
  class = @essay.class
  rows = class.teacher.send(Server.marking.progress(class.id, @essay.id))
    .filter(row => row.student_id == @student.id)
  expect rows.size == if @is_removed { 0 } else { 1 }
  row = rows.first() else return
  graded = @attempts.last_where(it => not it.given.is_empty())
  expect (if row.grade is none { row.standing_grade } else { row.grade })?.points
    == graded?.given.sum()
  if graded is some(it) and it.is_released {
    gaps = List<Gap>.filled_by(4, i => it.own[i] - it.given[i])
    expect row.comparison == Comparison { own_points: it.own.sum(), gaps }
  } else {
    expect row.comparison is none
  }
}

fn counts_of(pieces: [Piece]) -> Counts {
  Counts {
    missing: pieces.count(it => it.attempts[0].own.is_empty()),
    asked: pieces.count(it => it.attempts.size > 1 and it.current().own.is_empty()),
    handed_in: pieces.count(
      it => not it.current().own.is_empty() and it.current().given.is_empty()
    ),
    marked: pieces.count(it => not it.current().given.is_empty() and not it.current().is_released),
    released: pieces.count(it => it.current().is_released),
  }
}

fn expect_agreement(pieces: [Piece]) {
  class = pieces[0].essay.class
  asking = Server.results.released(class.id)
  for piece in pieces {
    piece.expect_each_sides_view()
    piece.expect_teachers_row()
  }

  expect_results(class.teacher.send(asking), pieces)
  for listed in class.teacher.send(Server.assignments.list(class.id)) {
    expect listed.counts
      == counts_of(pieces.filter(it => it.essay.id == listed.id and not it.is_removed))
  }

  for Piece { student, is_removed, .. } in pieces[..2] {
    if is_removed {
      expect student.client.send(asking) fails e and e.kind is :not_found
    } else {
      expect_results(student.client.send(asking), pieces.filter(it => it.student.id == student.id))
    }
  }
}

// This leaves a piece at each stage, so that a few generated steps can reach any of them.
const opening = [
  Step { student: :ann, essay: :exams, action: :hand_in, levels: (4, 3, 2, 1) },
  Step { student: :ann, essay: :exams, action: :mark, levels: (2, 2, 2, 3) },
  Step { student: :ann, essay: :exams, action: :release, levels: (2, 2, 2, 3) },
  Step { student: :bo, essay: :exams, action: :hand_in, levels: (1, 1, 4, 2) },
  Step { student: :bo, essay: :exams, action: :mark, levels: (3, 1, 2, 4) },
  Step { student: :ann, essay: :zoos, action: :hand_in, levels: (2, 4, 1, 3) },
  Step { student: :ann, essay: :zoos, action: :write, levels: (1, 1, 1, 1) },
  Step { student: :bo, essay: :zoos, action: :write, levels: (1, 1, 1, 1) },
]

// This goes on to a third attempt that's asked for, and a second that's marked.
const redrafting = [
  Step { student: :bo, essay: :exams, action: :release },
  Step { student: :bo, essay: :exams, action: :ask_everyone },
  Step { student: :bo, essay: :exams, action: :hand_in, levels: (2, 2, 3, 3) },
  Step { student: :bo, essay: :exams, action: :mark, levels: (4, 4, 3, 3) },
  Step { student: :ann, essay: :exams, action: :hand_in, levels: (3, 3, 3, 3) },
  Step { student: :ann, essay: :exams, action: :mark, levels: (1, 2, 1, 2) },
  Step { student: :ann, essay: :exams, action: :release },
  Step { student: :ann, essay: :exams, action: :ask },
]

test "the server agrees with a plain model of a class" (steps: Steps) with scenarios {
  set_time_limit(5m)
  play(() => {
    class = new_class()
    students = [class.enroll("Ann"), class.enroll("Bo")]
    essays = [class.assign("Zoos"), class.assign("Exams")]
    var pieces = essays.flat_map(essay => students.map(student => Piece { student, essay }))
    for step in opening { take_step(edit pieces, step) }
    if each(false, true) {
      for step in redrafting { take_step(edit pieces, step) }
    }

    expect_agreement(pieces)
    for step in steps {
      take_step(edit pieces, step)
      expect_agreement(pieces)
    }
  })
}
