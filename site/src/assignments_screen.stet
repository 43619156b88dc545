// A class's first screen lists its assignments.
import icons
import ../../src/assignments { Counts, ListedAssignment }
import ../../src/classes
import ./assignment_forms { NewAssignmentDialog }
import ./class_layout { ClassLayout }
import ./layout { Empty }
import ./wording

view AssignmentsScreen(class_id: Text) at "/classes/{class_id}" in ClassLayout {
  live class = await Server.classes.one(class_id)
  live listed = await Server.assignments.list(class_id)
  var is_adding = assignment_forms.has_draft()

  <title>{@class.name}</title>
  <header>
    <h1>"Assignments"</h1>
    if @class.side is :teacher {
      <button class="primary" on.click={@is_adding = true}>"Set an assignment"</button>
    }
  </header>
  if @listed.is_empty() {
    <Empty icon={icons.notebook_pen} title="No assignments yet">
      if @class.side is :teacher {
        "Set the first one, and "
        <a href="/classes/{class_id}/students">"give your students the class code"</a>
        "."
      } else {
        "They'll be here as soon as {@class.teacher_name} sets one."
      }
    </Empty>
  }
  <div class="assignments">
    for assignment in @listed {
      <AssignmentCard class_id={class_id} assignment={assignment} side={@class.side}/>
    }
  </div>
  if @is_adding {
    <NewAssignmentDialog class_id={class_id} on.close={@is_adding = false}/>
  }
}

view AssignmentCard(class_id: Text, assignment: ListedAssignment, side: classes.Side) {
  <a class="card assignment" href="/classes/{class_id}/assignments/{assignment.id}">
    <div>
      <h2>{assignment.title}</h2>
      <small class="muted">{wording.due(assignment.due)}</small>
    </div>
    if side is :teacher {
      <ClassStatus counts={assignment.counts}/>
    } else {
      <OwnStatus assignment={assignment}/>
    }
  </a>
}

view ClassStatus(counts: Counts) {
  received = counts.handed_in + counts.marked + counts.released

  if counts.handed_in > 0 {
    <span class="badge warning">"{counts.handed_in} to mark"</span>
  }
  if counts.marked > 0 {
    <span class="badge primary">"{counts.marked} to release"</span>
  }
  if counts.released > 0 {
    <span class="badge success">"{counts.released} released"</span>
  }
  if counts.asked > 0 { <span class="badge">"{counts.asked} asked to redraft"</span> }
  <span class="badge">"{received} of {received + counts.missing + counts.asked} handed in"</span>
}

view OwnStatus(assignment: ListedAssignment) {
  var now = Clock.now()

  task keep_time {
    loop {
      await sleep(1m)
      @now = Clock.now()
    }
  }

  if assignment.own_grade is some(grade) {
    <span class="badge success">"Released: {grade.points} / {grade.out_of}"</span>
  }
  if assignment.counts.released > 0 { return }

  is_redraft = assignment.own_grade is not none

  if assignment.counts.missing + assignment.counts.asked == 0 {
    <span class="badge primary">
      if is_redraft { "Redraft handed in" } else { "Handed in" }
    </span>
  } else if assignment.due is some(due) and due < @now {
    <span class="badge danger">
      if is_redraft { "Redraft overdue" } else { "Overdue" }
    </span>
  } else {
    <span class="badge warning">
      if is_redraft { "Redraft to do" } else { "To do" }
    </span>
  }
}
