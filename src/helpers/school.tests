// A class, the people in it, and the steps that they take.
import calls { Edit, ExportCall, SavedText, Seen, TextEdit, TextEditId }
import test_tabs { BrowserTab }
import server/scenarios { TestClient }
import ../../share/marks { Level, Marksheet }
import ../../share/marksheets { sheet_of }
import ../../share/rubric { Rubric }
import ../../share/rubric_grid { Grid }
import ../../share/work_text { WorkText }
import ../assignments
import ../classes
import ../marking { Release }
import ../redrafts
import ../roster
import ../rubrics
import ../templates
import ../unfinished
import ../work { Entry, Feedback, OpenRequest, Work }
import ./accounts { invited }

pub data TestClass { id: Text, code: Text, teacher: TestClient, teacher_id: Text }

// Its rubric has four levels, and the qualities Argument, Evidence, Structure and Style.
pub fn new_class(teacher_name: Str = "Tess", name: classes.Title = "English") -> TestClass {
  (teacher, teacher_id) = invited(teacher_name, :teacher)
  id = teacher.send(Server.classes.start(name, templates.essay))
  TestClass { id, code: teacher.send(Server.classes.code_to_join(id)), teacher, teacher_id }
}

pub fn changing_rubric(class_id: Text, from: Rubric, to: Rubric) -> ExportCall<Grid> {
  Server.rubrics.change(class_id, Edit.of(Grid(from), Grid(to)))
}

pub data TestStudent { id: Text, client: TestClient }

pub fn TestClass.enroll(self, name: Str) -> TestStudent {
  (client, id) = invited(name)
  _ = client.send(Server.classes.join(@code))
  TestStudent { id, client }
}

pub fn TestClass.remove(self, student: TestStudent) {
  @teacher.send(Server.roster.set_removed(@id, student.id, true))
}

pub fn TestClass.let_back_in(self, student: TestStudent) {
  @teacher.send(Server.roster.set_removed(@id, student.id, false))
}

// Its steps are all for one attempt.
pub data TestAssignment { class: TestClass, id: Text, attempt: Int = 1 }

pub fn TestClass.assign(self, title: classes.Title, due: Moment? = none) -> TestAssignment {
  assignment = assignments.Assignment { title, instructions: "", due }
  TestAssignment { class: self, id: @teacher.send(Server.assignments.add(@id, assignment)) }
}

pub fn TestAssignment.address(self) -> Text { "/classes/{@class.id}/assignments/{@id}" }

pub fn TestAssignment.marking_address(self, student: TestStudent) -> Text {
  "{@address()}/{student.id}"
}

pub fn TestAssignment.delete(self) {
  seen = @class.teacher.send(Server.assignments.one(@class.id, @id))
  @class.teacher.send(Server.assignments.delete(@class.id, @id, Seen.of(seen)))
}

// ## A student's steps

// A name that ends in -ing gives the call, for the scene to send as it likes.
pub fn TestAssignment.handing_in(
  self,
  levels: [Level],
  text: WorkText = "My essay.",
) -> ExportCall<()> {
  entry = Entry { text, sheet: sheet_of(levels), outline: templates.essay.outline() }
  Server.work.hand_in(@class.id, @id, @attempt, entry)
}

pub fn TestAssignment.hand_in(
  self,
  student: TestStudent,
  levels: [Level],
  text: WorkText = "My essay.",
) {
  student.client.send(@handing_in(levels, text: text))
}

pub fn TestAssignment.changing_marks(self, from: [Level], to: [Level]) -> ExportCall<Marksheet> {
  Server.work.change_marks(@class.id, @id, @attempt, Edit.of(sheet_of(from), sheet_of(to)))
}

pub fn TestAssignment.as_seen_by(self, student: TestStudent) -> Work {
  student.client.send(Server.work.mine(@class.id, @id)).handed_in[@attempt - 1]
}

pub fn TestAssignment.changing_text(self, to: WorkText) -> ExportCall<WorkText> {
  Server.work.change_text(@class.id, @id, @attempt, Edit.of("My essay.", to))
}

// The call from a device that was showing `over`.
pub fn TestAssignment.typing(
  self,
  text: Str,
  over: SavedText = SavedText {},
  device: Str = "laptop",
) -> ExportCall<()> {
  typed = TextEdit {
    text,
    id: TextEditId { run_id: "{device} {over.revision}", number: 1 },
    revision: over.revision,
    typed_over: if over.last_edit is some(last) { [last] } else { [] },
  }

  Server.unfinished.write(@class.id, @id, typed)
}

pub fn TestAssignment.discarding(self, text: Text) -> ExportCall<()> {
  Server.unfinished.discard(@class.id, @id, Seen.of(text))
}

// What the server has of that student's unfinished text.
pub fn TestAssignment.unfinished(self, student: TestStudent) -> SavedText {
  student.client.send(Server.unfinished.mine(@class.id, @id)).saved
}

// ## The teacher's steps

pub fn TestAssignment.open_marking(self, student: TestStudent) -> BrowserTab {
  @class.teacher.open_tab(@marking_address(student))
}

pub fn TestAssignment.as_teacher_sees(self, student: TestStudent) -> Work {
  @class.teacher.send(
    Server.marking.work_of(@class.id, @id, student.id)
  ).attempts.handed_in[@attempt - 1]
}

// The call goes by what the teacher sees now, so it's out of date if it's sent after a change.
pub fn TestAssignment.marking(
  self,
  student: TestStudent,
  levels: [Level],
) -> ExportCall<Feedback?> {
  seen = @as_teacher_sees(student)
  feedback = Edit.of(seen.feedback, some(Feedback { sheet: sheet_of(levels), comment: "" }))
  Server.marking.save(@class.id, @id, student.id, @attempt, Seen.of(seen.revision), feedback)
}

pub fn TestAssignment.mark(self, student: TestStudent, levels: [Level]) {
  _ = @class.teacher.send(@marking(student, levels))
}

pub fn TestAssignment.releasing(self, students: [TestStudent]) -> ExportCall<()> {
  seen = students.map(student => Release {
    student_id: student.id,
    attempt: @attempt,
    levels: @as_teacher_sees(student).feedback?.sheet.levels() else [],
  })

  Server.marking.release(@class.id, @id, Seen.of(seen))
}

pub fn TestAssignment.release(self, student: TestStudent) {
  @class.teacher.send(@releasing([student]))
}

pub fn TestAssignment.next_attempt(self) -> TestAssignment {
  TestAssignment { ..self, attempt: @attempt + 1 }
}

pub fn TestAssignment.asking(self, student: TestStudent, due: Moment? = none) -> ExportCall<()> {
  Server.redrafts.ask(@class.id, @id, student.id, @attempt, due)
}

pub fn TestAssignment.asking_everyone(self) -> ExportCall<Int> {
  Server.redrafts.ask_everyone(@class.id, @id, none)
}

// Asks for the next attempt, and returns that.
pub fn TestAssignment.ask_to_redraft(
  self,
  student: TestStudent,
  due: Moment? = none,
) -> TestAssignment {
  @class.teacher.send(@next_attempt().asking(student, due: due))
  @next_attempt()
}

pub fn TestAssignment.withdrawing(self, student: TestStudent) -> ExportCall<()> {
  seen = Seen.of(OpenRequest { attempt: @attempt, due: none })
  Server.redrafts.withdraw(@class.id, @id, student.id, seen)
}

// Takes a piece of work all the way from its hand-in to its release.
pub fn TestAssignment.finish(self, student: TestStudent, own: [Level], given: [Level]) {
  @hand_in(student, own)
  @mark(student, given)
  @release(student)
}
