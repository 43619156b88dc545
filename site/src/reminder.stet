// Carries what a student has learned from one result to the next time that they mark.
import drafts
import editing { Draft }
import icons { Icon }
import widgets/toasts
import ../../share/marks { Note }
import ../../share/rubric { Rubric }
import ../../src/reminders
import ../../src/results
import ./wording

pub view ReminderCard(class_id: Text) {
  live loaded = Server.reminders.mine(class_id)

  if @loaded is some(note) { <ReminderForm class_id={class_id} note={note}/> }
}

view ReminderForm(class_id: Text, note: Note) {
  var draft = Draft.of(note)

  <form
    class="card"
    edits={edit @draft}
    key={class_id}
    on.submit={
      await Server.reminders.change(class_id, form)
      toasts.show("Your note has been saved.", kind: :success)
    }
  >
    <div>
      <label>"What will you check next time?" <textarea value={edit @draft}></textarea></label>
    </div>
    <p class="muted">
      "Only you can read this note. You'll be shown it when you next mark yourself."
    </p>
    <drafts.Autosave name="note"/>
    <div class="row">
      <button>"Save my note"</button>
      <a class="end" href="/classes/{class_id}/judgment">"See your judgment over time"</a>
    </div>
  </form>
}

pub view LookBack(class_id: Text, rubric: Rubric) {
  live released = Server.results.released(class_id)
  live note = Server.reminders.mine(class_id)

  if @released is some(released) and not released.assignments.is_empty() {
    <div class="alert primary look-back">
      <Icon name={icons.lightbulb}/>
      <div>
        <p><b>{wording.habits(rubric, released, "You")}</b></p>
        if @note is some(note) and not note.is_blank() {
          <p class="written">"Your note: {note}"</p>
        }
      </div>
    </div>
  }
}
