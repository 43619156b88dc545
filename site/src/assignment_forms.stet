// The dialogs in which a teacher sets an assignment and edits one.
import drafts
import editing { Draft }
import router
import widgets/dialog
import ../../src/assignments { Assignment }
import ./layout { Field, FormButtons }

// A draft belongs to its screen, so the two dialogs can use one name.
const draft_name = "assignment"

// If so, this screen's dialog should start out open.
pub fn has_draft() -> Bool { drafts.exists(draft_name) }

pub view NewAssignmentDialog(class_id: Text, on.close) {
  var draft = Draft<Assignment>.blank()

  <dialog.AlertDialog aria-label="New assignment" class="roomy" on.close={on.close()}>
    <form
      edits={edit @draft}
      key={class_id}
      on.submit={
        id = await Server.assignments.add(class_id, form)
        router.push("/classes/{class_id}/assignments/{id}")
      }
    >
      <h2>"New assignment"</h2>
      <AssignmentFields assignment={edit @draft}/>
      <drafts.Autosave name={draft_name}/>
      <FormButtons
        submit="Set it"
        on.click={
          form.reset()
          on.close()
        }
      />
    </form>
  </dialog.AlertDialog>
}

pub view EditAssignmentDialog(class_id: Text, id: Text, saved: Assignment, on.close) {
  var draft = Draft.of(saved)

  <dialog.AlertDialog aria-label="Edit the assignment" class="roomy" on.close={on.close()}>
    <form
      edits={edit @draft}
      key={id}
      on.submit={
        await Server.assignments.change(class_id, id, form)
        on.close()
      }
    >
      <h2>"Edit the assignment"</h2>
      <AssignmentFields assignment={edit @draft}/>
      <drafts.Autosave name={draft_name}/>
      <FormButtons
        submit="Save"
        on.click={
          form.reset()
          on.close()
        }
      />
    </form>
  </dialog.AlertDialog>
}

view AssignmentFields(edit assignment: Draft<Assignment>) {
  <Field label="Title" value={edit @assignment.title} required autofocus/>
  <div>
    <label>"Instructions" <textarea value={edit @assignment.instructions}></textarea></label>
  </div>
  <Field label="Due (optional)" type="datetime-local" value={edit @assignment.due}/>
}
