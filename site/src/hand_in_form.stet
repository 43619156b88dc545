// Where a student enters their text, marks it and hands both in.
import calls
import drafts
import editing { Draft }
import widgets/toasts
import ../../share/rubric { Rubric }
import ../../src/work { Entry }
import ./levels { MarkFields }
import ./reminder { LookBack }
import ./wording

pub view HandInForm(class_id: Text, assignment_id: Text, rubric: Rubric) {
  live decision = calls.deciding_on(rubric.outline())
  var draft =
    Draft<Entry>.blank().preset((edit entry) => levels.start_afresh(edit entry.sheet, rubric))

  <form
    class="desk"
    edits={edit @draft}
    key={assignment_id}
    on.submit={
      await Server.work.hand_in(class_id, assignment_id, @decision.seen, form)
      toasts.show("Your work has been handed in.", kind: :success)
    }
  >
    <div class="card stack paper">
      <div class="row">
        <h2>"1. Your work"</h2>
        <small class="muted end">{wording.word_count(@draft.text.text())}</small>
      </div>
      <textarea
        class="work-text"
        aria-label="Your work"
        placeholder="Write or paste your work here."
        value={edit @draft.text}
        required
      ></textarea>
      <drafts.Autosave name="hand-in"/>
    </div>
    <div class="stack marking by-student">
      <hgroup>
        <h2>"2. Mark yourself"</h2>
        <p>
          "Say what you really think. Your teacher marks without seeing this, and it can't change your grade."
        </p>
      </hgroup>
      <LookBack class_id={class_id} rubric={rubric}/>
      <MarkFields rubric={rubric} sheet={edit @draft.sheet}/>
      <div><button class="primary">"Hand in"</button></div>
    </div>
  </form>
}
