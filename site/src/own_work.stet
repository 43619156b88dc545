// A student's work between handing it in and its release, when they can still change their mind.
import drafts
import editing { Draft }
import icons { Icon }
import ../../share/marks { Marksheet }
import ../../share/rubric { Rubric }
import ../../src/work { Work, WorkText }
import ./layout { FormButtons }
import ./levels { ChosenLevels, MarkFields }
import ./paper { Paper }

const text_draft = "new text"
const marks_draft = "new marks"

pub view OwnWork(class_id: Text, assignment_id: Text, rubric: Rubric, work: Work, due: Moment?) {
  var is_editing_text = drafts.exists(text_draft) and work.stage is :handed_in
  var is_editing_marks = drafts.exists(marks_draft)

  sheet = work.self_marks else return

  <p class="alert primary" role="status">
    <Icon name={icons.lock}/>
    if work.stage is :marked {
      "Marked, and waiting for release. You can still change your own marks, which your teacher hasn't seen."
    } else {
      "Handed in. Your marks stay hidden from your teacher until they release your result."
    }
  </p>
  <div class="desk">
    if @is_editing_text {
      <TextEditor
        class_id={class_id}
        assignment_id={assignment_id}
        text={work.text}
        on.close={@is_editing_text = false}
      />
    } else {
      <Paper title="Your work" work={work} due={due}>
        if work.stage is :handed_in {
          <button class="small end" on.click={@is_editing_text = true}>"Change my text"</button>
        }
      </Paper>
    }
    <div class="stack marking by-student">
      <div class="row">
        <h2>"Your marks"</h2>
        if not @is_editing_marks {
          <button class="small end" on.click={@is_editing_marks = true}>"Change my marks"</button>
        }
      </div>
      if @is_editing_marks {
        <MarksEditor
          class_id={class_id}
          assignment_id={assignment_id}
          rubric={rubric}
          sheet={sheet}
          on.close={@is_editing_marks = false}
        />
      } else {
        <ChosenLevels rubric={rubric} sheet={sheet}/>
      }
    </div>
  </div>
}

view TextEditor(class_id: Text, assignment_id: Text, text: WorkText, on.close) {
  var draft = Draft.of(text)

  <form
    class="card paper"
    edits={edit @draft}
    key={assignment_id}
    on.submit={
      await Server.work.change_text(class_id, assignment_id, form)
      on.close()
    }
  >
    <h2>"Your work"</h2>
    <textarea
      class="work-text"
      aria-label="Your work"
      value={edit @draft}
      required
      autofocus
    ></textarea>
    <p class="muted">"A new text counts as handed in when you save it."</p>
    <drafts.Autosave name={text_draft}/>
    <FormButtons
      submit="Save my text"
      on.click={
        form.reset()
        on.close()
      }
    />
  </form>
}

view MarksEditor(class_id: Text, assignment_id: Text, rubric: Rubric, sheet: Marksheet, on.close) {
  var draft = Draft.of(sheet)

  <form
    class="marking"
    edits={edit @draft}
    key={assignment_id}
    on.submit={
      await Server.work.change_marks(class_id, assignment_id, form)
      on.close()
    }
  >
    <MarkFields rubric={rubric} sheet={edit @draft}/>
    <drafts.Autosave name={marks_draft}/>
    <FormButtons
      submit="Save my marks"
      on.click={
        form.reset()
        on.close()
      }
    />
  </form>
}
