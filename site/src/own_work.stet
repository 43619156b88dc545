// A student's work between handing it in and its release, when they can still change their mind.
import calls { Edit }
import drafts
import editing { Draft }
import icons { Icon }
import ../../share/marks { Marksheet }
import ../../share/rubric { Rubric }
import ../../src/work { Work }
import ./discarding
import ./layout { FormButtons }
import ./levels { ChosenLevels, MarkFields }
import ./paper { HandedInText, Paper }
import ./student_text { Writing }
import ./writing_field { WritingField }

fn marks_draft(attempt: Int) -> Text { levels.draft_name("new marks", attempt) }

pub view OwnWork(
  class_id: Text,
  assignment_id: Text,
  rubric: Rubric,
  work: Work,
  previous: read Work?,
  writing: Writing,
) {
  var is_editing_text = false
  var is_editing_marks = drafts.exists(marks_draft(work.attempt))

  sheet = work.self_marks else return

  <p class="alert primary" role="status">
    <Icon name={icons.lock}/>
    if work.stage is :marked {
      "Marked, and waiting for release. You can still change your own marks, which your teacher hasn't seen."
    } else {
      "Handed in. Your marks stay hidden from your teacher until they release your result."
    }
  </p>
  <div class="desk">
    if work.stage is :handed_in and (@is_editing_text or writing.is_begun()) {
      <TextEditor
        writing={writing}
        work={work}
        previous={previous}
        on.close={@is_editing_text = false}
      />
    } else {
      <Paper title="Your work" work={work} previous={previous}>
        if work.stage is :handed_in {
          <button class="small end" on.click={@is_editing_text = true}>"Change my text"</button>
        }
      </Paper>
    }
    <div class="stack marking by-student">
      <div class="row">
        <h2>"Your marks"</h2>
        if not @is_editing_marks {
          <button class="small end" on.click={@is_editing_marks = true}>"Change my marks"</button>
        }
      </div>
      if @is_editing_marks {
        <MarksEditor
          class_id={class_id}
          assignment_id={assignment_id}
          attempt={work.attempt}
          rubric={rubric}
          sheet={sheet}
          on.close={@is_editing_marks = false}
        />
      } else {
        <ChosenLevels rubric={rubric} sheet={sheet}/>
      }
    </div>
  </div>
}

view TextEditor(writing: Writing, work: Work, previous: read Work?, on.close) {
  <form
    class="card paper"
    on.submit={
      change = Edit.of(work.text, await writing.finish())
      _ = await Server.work.change_text(
        writing.class_id, writing.assignment_id, work.attempt, change,
      )
      on.close()
    }
  >
    <h2>"Your work"</h2>
    <WritingField writing={writing} autofocus/>
    <p class="muted">"A new text only counts as handed in when you press “Save my text”."</p>
    <details>
      <summary>"The text that you handed in"</summary>
      <HandedInText text={work.text} previous={previous}/>
    </details>
    <footer>
      if writing.is_begun() {
        <button
          type="button"
          on.click={if await discarding.unfinished_text(writing) { on.close() }}
        >
          "Discard"
        </button>
      } else {
        <button type="button" on.click={on.close()}>"Cancel"</button>
      }
      <button class="primary">"Save my text"</button>
    </footer>
  </form>
}

view MarksEditor(
  class_id: Text,
  assignment_id: Text,
  attempt: Int,
  rubric: Rubric,
  sheet: Marksheet,
  on.close,
) {
  var draft = Draft.of(sheet)

  <form
    class="marking"
    edits={edit @draft}
    key="{assignment_id}/{attempt}"
    on.submit={
      await Server.work.change_marks(class_id, assignment_id, attempt, form)
      on.close()
    }
  >
    <MarkFields rubric={rubric} sheet={edit @draft}/>
    <drafts.Autosave name={marks_draft(attempt)}/>
    <FormButtons
      submit="Save my marks"
      on.click={
        form.reset()
        on.close()
      }
    />
  </form>
}
