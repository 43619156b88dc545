// Where a teacher reads and marks one student's work, and later sees how the two sets compare.
import drafts
import editing { Draft }
import router
import widgets/toasts
import ../../share/marks
import ../../share/rubric { Rubric }
import ../../src/assignments
import ../../src/marking { Progress }
import ../../src/rubrics
import ../../src/work { Work }
import ./class_layout { ClassLayout }
import ./levels { MarkFields }
import ./marked_text { text_being_marked }
import ./marking_order { next_to_mark }
import ./paper { Paper }
import ./redraft_requests { AskStudentDialog, RedraftButton }
import ./result { EarlierAttempts, ReleasedResult }
import ./wording

view MarkingScreen(
  class_id: Text,
  id: Text,
  student_id: Text,
) at "/classes/{class_id}/assignments/{id}/{student_id}" in ClassLayout {
  live assignment = await Server.assignments.one(class_id, id)
  live rubric = await Server.rubrics.of_class(class_id)
  live theirs = await Server.marking.work_of(class_id, id, student_id)
  live everyone = await Server.marking.progress(class_id, id)
  live others = @everyone.filter(progress => progress.student_id != student_id)
  var asking: Progress? = none

  latest = @theirs.attempts.handed_in.last() else return
  previous: read Work? = @theirs.attempts.handed_in.get(latest.attempt - 2)

  <title>"{@theirs.student_name}: {@assignment.title}"</title>
  <header>
    <hgroup>
      <h1>{@theirs.student_name}</h1>
      <p><a href="/classes/{class_id}/assignments/{id}">{@assignment.title}</a></p>
    </hgroup>
    if @everyone.first_where(progress => progress.student_id == student_id) is some(student) {
      <RedraftButton
        class_id={class_id}
        assignment_id={id}
        student={student}
        on.ask={@asking = student}
      />
    }
  </header>
  if @theirs.attempts.request is some(request) {
    <p class="alert primary" role="status">
      "You've asked for attempt {request.attempt}. {wording.due(request.due)}."
    </p>
  }
  if latest.stage is :released {
    <ReleasedResult rubric={@rubric} work={latest} previous={previous} reader={:teacher}/>
  } else {
    <div class="desk">
      <Paper title="Their work" work={latest} previous={previous}/>
      <MarkingForm
        key={latest.attempt}
        class_id={class_id}
        id={id}
        student_id={student_id}
        rubric={@rubric}
        work={latest}
        next_id={next_to_mark(@others)}
      />
    </div>
  }
  <EarlierAttempts
    rubric={@rubric}
    handed_in={@theirs.attempts.handed_in}
    before={latest.attempt}
    reader={:teacher}
  />
  if @asking is some(student) {
    <AskStudentDialog
      class_id={class_id}
      assignment_id={id}
      student={student}
      on.close={@asking = none}
    />
  }
}

// `next_id` is the student to go on to.
view MarkingForm(
  class_id: Text,
  id: Text,
  student_id: Text,
  rubric: Rubric,
  work: Work,
  next_id: Text?,
) {
  var draft = Draft.of(work.feedback).preset((edit feedback) => if work.feedback is none {
    feedback.switch(true)
    levels.start_afresh(edit feedback.sheet, rubric)
  })

  live reading = text_being_marked(class_id, id, student_id, work)

  <form
    class="marking by-teacher"
    edits={edit @draft}
    key="{student_id}/{work.attempt}"
    on.submit={
      await @reading.save(form)
      toasts.show("Marks saved. They stay hidden until you release them.", kind: :success)
      match next_id {
        some(next) => router.push("/classes/{class_id}/assignments/{id}/{next}")
        none => router.push("/classes/{class_id}/assignments/{id}")
      }
    }
  >
    if @reading.has_earlier_draft {
      <p class="alert warning" role="alert">
        "The student has changed their text since you began marking it, so read it again. What you had entered is below."
      </p>
    }
    <MarkFields rubric={rubric} sheet={edit @draft.sheet}/>
    <div>
      <label>"Overall comment (optional)" <textarea value={edit @draft.comment}></textarea></label>
    </div>
    <drafts.Autosave name={@reading.draft_name}/>
    <footer class="row">
      <button class="primary">
        if next_id is none { "Save marks" } else { "Save and mark the next" }
      </button>
      if @draft.sheet.value() is some(sheet) {
        grade = marks.grade(rubric, sheet)
        <output class="end">"Grade: {grade.points} / {grade.out_of}"</output>
      }
    </footer>
  </form>
}
