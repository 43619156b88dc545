// One assignment. It has the same address for everyone, so that a teacher can share a link to it.
import calls
import icons { Icon }
import router
import widgets/dialog
import ../../share/rubric { Rubric }
import ../../src/assignments { Assignment }
import ../../src/classes
import ../../src/rubrics
import ../../src/unfinished
import ../../src/work { Attempts, Work }
import ./assignment_forms { EditAssignmentDialog }
import ./class_layout { ClassLayout }
import ./hand_in_form { HandInForm }
import ./hand_in_table { HandIns }
import ./own_work { OwnWork }
import ./reminder { ReminderCard }
import ./result { EarlierAttempts, ReleasedResult }
import ./student_text { Writing }
import ./unfinished_texts { LeftoverText }
import ./wording

view AssignmentScreen(
  class_id: Text,
  id: Text,
) at "/classes/{class_id}/assignments/{id}" in ClassLayout {
  live class = await Server.classes.one(class_id)
  live assignment = await Server.assignments.one(class_id, id)
  live rubric = await Server.rubrics.of_class(class_id)
  live attempts = await Server.work.mine(class_id, id)
  live kept = await Server.unfinished.mine(class_id, id)
  live writing = Writing(class_id, id, @kept, start: @attempts.handed_in.last()?.text else "")

  <title>{@assignment.title}</title>
  <header>
    <hgroup>
      <h1>{@assignment.title}</h1>
      <p>{wording.due(own_due(@assignment, @attempts))}</p>
    </hgroup>
    if @class.side is :teacher {
      <TeacherButtons class_id={class_id} id={id} assignment={@assignment}/>
    }
  </header>
  if not @assignment.instructions.is_blank() {
    <p class="written instructions">{@assignment.instructions}</p>
  }
  if @class.side is :teacher {
    <HandIns class_id={class_id} assignment_id={id}/>
  } else {
    <OwnAttempts rubric={@rubric} attempts={@attempts} writing={@writing}/>
  }
}

// The due date of the attempt that the reader is on.
fn own_due(assignment: Assignment, attempts: Attempts) -> Moment? {
  if attempts.request is some(request) { return request.due }
  if attempts.handed_in.last() is some(latest) { latest.due } else { assignment.due }
}

view OwnAttempts(rubric: Rubric, attempts: Attempts, writing: Writing) {
  attempt = attempts.request?.attempt else attempts.handed_in.last()?.attempt else 1
  current: read Work? = attempts.handed_in.get(attempt - 1)
  previous: read Work? = attempts.handed_in.get(attempt - 2)

  if current?.stage is some(:marked | :released) and writing.is_begun() {
    <LeftoverText writing={writing} title="A rewrite that you didn't hand in"/>
  }
  if attempts.request is not none {
    <p class="alert primary" role="status">
      <Icon name={icons.pencil}/>
      "Your teacher has asked you to redraft this, as attempt {attempt}. Your earlier work and marks are at the end of this page."
    </p>
  }
  match current {
    none => <HandInForm key={attempt} attempt={attempt} rubric={rubric} writing={writing}>
      if previous?.grade is some(grade) {
        <p class="alert warning">
          "Once this redraft is released, its grade replaces your {grade.points} / {grade.out_of}, even if it's lower."
        </p>
      }
    </HandInForm>
    some(mine) if mine.stage is :released => <ReleasedResult
      rubric={rubric}
      work={mine}
      previous={previous}
      reader={:student}
    >
      <ReminderCard class_id={writing.class_id}/>
    </ReleasedResult>
    some(mine) => <OwnWork
      key={attempt}
      class_id={writing.class_id}
      assignment_id={writing.assignment_id}
      rubric={rubric}
      work={mine}
      previous={previous}
      writing={writing}
    />
  }
  <EarlierAttempts
    rubric={rubric}
    handed_in={attempts.handed_in}
    before={attempt}
    reader={:student}
  />

  // The note can be changed wherever there's a released result.
  if attempt > 1 and current?.stage != :released { <ReminderCard class_id={writing.class_id}/> }
}

view TeacherButtons(class_id: Text, id: Text, assignment: Assignment) {
  live decision = calls.deciding_on(assignment)
  live can_delete = Server.assignments.can_delete(class_id, id)
  var is_editing = assignment_forms.has_draft()

  fn delete() {
    question = "Delete “{assignment.title}”?"
    if await dialog.confirm(question, accept: "Delete it", is_destructive: true) {
      await Server.assignments.delete(class_id, id, @decision.seen)
      router.replace("/classes/{class_id}")
    }
  }

  <button on.click={@is_editing = true}>"Edit"</button>
  if @can_delete == true { <button on.click={await delete()}>"Delete"</button> }
  if @is_editing {
    <EditAssignmentDialog
      class_id={class_id}
      id={id}
      saved={assignment}
      on.close={@is_editing = false}
    />
  }
}
