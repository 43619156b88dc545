// One assignment. It has the same address for everyone, so that a teacher can share a link to it.
import calls
import router
import widgets/dialog
import ../../src/assignments { Assignment }
import ../../src/classes
import ../../src/rubrics
import ../../src/unfinished
import ../../src/work
import ./assignment_forms { EditAssignmentDialog }
import ./class_layout { ClassLayout }
import ./hand_in_form { HandInForm }
import ./hand_in_table { HandIns }
import ./own_work { OwnWork }
import ./reminder { ReminderCard }
import ./result { ReleasedResult }
import ./unfinished_texts { LeftoverText }
import ./wording
import ./writing { Writing }

view AssignmentScreen(
  class_id: Text,
  id: Text,
) at "/classes/{class_id}/assignments/{id}" in ClassLayout {
  live class = await Server.classes.one(class_id)
  live assignment = await Server.assignments.one(class_id, id)
  live rubric = await Server.rubrics.of_class(class_id)
  live attempts = await Server.work.mine(class_id, id)
  live my_work = copy @attempts.handed_in.last()
  live kept = await Server.unfinished.mine(class_id, id)
  live my_writing = Writing(class_id, id, @kept, start: @my_work?.text else "")

  <title>{@assignment.title}</title>
  <header>
    <hgroup>
      <h1>{@assignment.title}</h1>
      <p>{wording.due(@assignment.due)}</p>
    </hgroup>
    if @class.side is :teacher {
      <TeacherButtons class_id={class_id} id={id} assignment={@assignment}/>
    }
  </header>
  if not @assignment.instructions.is_blank() {
    <p class="written instructions">{@assignment.instructions}</p>
  }
  if @class.side is :teacher {
    <HandIns class_id={class_id} assignment_id={id} due={@assignment.due}/>
  } else {
    if @my_work?.stage is some(:marked | :released) and @my_writing.is_begun() {
      <LeftoverText writing={@my_writing} title="A rewrite that you didn't hand in"/>
    }
    match @my_work {
      none => <HandInForm rubric={@rubric} writing={@my_writing}/>
      some(mine) if mine.stage is :released => <ReleasedResult
        rubric={@rubric}
        work={mine}
        reader={:student}
      >
        <ReminderCard class_id={class_id}/>
      </ReleasedResult>
      some(mine) => <OwnWork
        class_id={class_id}
        assignment_id={id}
        rubric={@rubric}
        work={mine}
        writing={@my_writing}
      />
    }
  }
}

view TeacherButtons(class_id: Text, id: Text, assignment: Assignment) {
  live decision = calls.deciding_on(assignment)
  live can_delete = Server.assignments.can_delete(class_id, id)
  var is_editing = assignment_forms.has_draft()

  fn delete() {
    question = "Delete “{assignment.title}”?"
    if await dialog.confirm(question, accept: "Delete it", is_destructive: true) {
      await Server.assignments.delete(class_id, id, @decision.seen)
      router.replace("/classes/{class_id}")
    }
  }

  <button on.click={@is_editing = true}>"Edit"</button>
  if @can_delete == true { <button on.click={await delete()}>"Delete"</button> }
  if @is_editing {
    <EditAssignmentDialog
      class_id={class_id}
      id={id}
      saved={assignment}
      on.close={@is_editing = false}
    />
  }
}
