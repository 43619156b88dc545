// Where a student enters their text, marks it and hands both in.
import drafts
import editing { Draft }
import form_state
import widgets/toasts
import ../../share/marks { Marksheet }
import ../../share/rubric { Outline, Rubric }
import ../../src/work { Entry }
import ./discarding
import ./levels { MarkFields }
import ./reminder { LookBack }
import ./student_text { Writing }
import ./wording
import ./writing_field { WritingField }

// The part of an Entry that's kept on the device.
data Choices { sheet: Marksheet, outline: Outline }

// `children` is drawn just above the button.
pub view HandInForm(attempt: Int, rubric: Rubric, writing: Writing, children: view()) {
  var draft = Draft<Choices>.blank().preset((edit entry) => {
    entry.outline.set(rubric.outline())
    levels.start_afresh(edit entry.sheet, rubric)
  })

  var is_rubric_changed = false

  // Until the first hand-in, the teacher can change the rubric under an open form or a kept draft.
  // A form that hasn't been touched follows its preset by itself.
  task follow_rubric {
    run while form_state.is_dirty("hand-in") and @draft.outline.value() != rubric.outline()

    carry_marks_over(edit @draft, rubric.outline())
    @is_rubric_changed = true
  }

  fn hand_in(choices: Choices) {
    entry = Entry { text: await writing.finish(), sheet: choices.sheet, outline: choices.outline }
    await Server.work.hand_in(writing.class_id, writing.assignment_id, attempt, entry)
  }

  <form
    id="hand-in"
    class="desk"
    edits={edit @draft}
    key="{writing.assignment_id}/{attempt}"
    on.submit={
      await hand_in(form)
      form.reset()
      toasts.show("Your work has been handed in.", kind: :success)
    }
  >
    <div class="card stack paper">
      <div class="row">
        <h2>"1. Your work"</h2>
        <small class="muted end">{wording.word_count(writing.text())}</small>
      </div>
      <WritingField writing={writing}/>
      if attempt > 1 and writing.is_begun() {
        <div>
          <button
            type="button"
            class="small"
            on.click={_ = await discarding.unfinished_text(writing)}
          >
            "Start again from attempt {attempt - 1}"
          </button>
        </div>
      }
    </div>
    <div class="stack marking by-student">
      <hgroup>
        <h2>"2. Mark yourself"</h2>
        <p>
          "Say what you really think. Your teacher marks without seeing this, and it can't change your grade."
        </p>
      </hgroup>
      <LookBack class_id={writing.class_id} rubric={rubric}/>
      if @is_rubric_changed {
        <p class="alert warning" role="alert">
          "Your teacher has changed the rubric since you began. Check your marks."
        </p>
      }
      <MarkFields rubric={rubric} sheet={edit @draft.sheet}/>
      <drafts.Autosave name={levels.draft_name("first marks", attempt)}/>
      children()
      <div><button class="primary">"Hand in"</button></div>
    </div>
  </form>
}

// A note stays with its quality. So does a level, unless it may now mean something else.
fn carry_marks_over(edit entry: Draft<Choices>, to: Outline) {
  from = entry.outline.value() else panic("only this file sets it")
  earlier = copy entry.sheet.marks
  entry.sheet.marks.clear()
  for quality in to.qualities {
    edit mark = entry.sheet.marks.add()
    at = from.qualities.find_where(it => it.id == quality.id) else continue
    editing.enter(edit mark.note, earlier[at].note.text())
    if from.qualities[at] == quality and from.levels == to.levels {
      editing.enter(edit mark.level, earlier[at].level.text())
    }
  }

  entry.outline.set(to)
}
