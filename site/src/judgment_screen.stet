// Where judgment is off. A student sees their own, and a teacher the class's or any one student's.
import icons
import ../../share/history { History }
import ../../share/judgment
import ../../share/rubric { Rubric }
import ../../src/classes
import ../../src/results
import ../../src/roster
import ../../src/rubrics
import ./charts { GapChart, TendencyChart }
import ./class_layout { ClassLayout }
import ./layout { Empty }
import ./student_gaps { StudentGaps }
import ./wording

view JudgmentScreen(class_id: Text) at "/classes/{class_id}/judgment" in ClassLayout {
  live class = await Server.classes.one(class_id)
  live rubric = await Server.rubrics.of_class(class_id)
  live released = await Server.results.released(class_id)
  live title = if @class.side is :teacher { "The class's judgment" } else { "Your judgment" }

  <title>{@title}</title>
  <Heading title={@title}/>
  <Report
    rubric={@rubric}
    released={@released}
    subject={if @class.side is :teacher { "Your students" } else { "You" }}
  >
    view heading(id, name) { <a href="/classes/{class_id}/assignments/{id}">{name}</a> }
  </Report>
  if @class.side is :teacher and not @released.assignments.is_empty() {
    <div class="card stack">
      <StudentGaps class_id={class_id} rubric={@rubric} released={@released}/>
    </div>
  }
}

view StudentJudgmentScreen(
  class_id: Text,
  student_id: Text,
) at "/classes/{class_id}/judgment/{student_id}" in ClassLayout {
  live name = await Server.roster.student_name(class_id, student_id)
  live rubric = await Server.rubrics.of_class(class_id)
  live released = await Server.results.released(class_id)

  <title>"{@name}'s judgment"</title>
  <Heading title="{@name}'s judgment"/>
  <Report rubric={@rubric} released={@released.of_student(student_id)} subject="They">
    view heading(id, title) {
      <a href="/classes/{class_id}/assignments/{id}/{student_id}">{title}</a>
    }
  </Report>
}

view Heading(title: Str) {
  <header>
    <hgroup>
      <h1>{title}</h1>
      <p>
        "This uses first attempts only, since someone who has seen the teacher's marks isn't judging unaided."
      </p>
    </hgroup>
  </header>
}

// `heading` draws an assignment's title, given that and its id.
view Report(rubric: Rubric, released: History, subject: Str, heading: view(Text, Text)) {
  if released.assignments.is_empty() {
    <Empty icon={icons.scale} title="Nothing to compare yet">
      "Once a result is released, this shows which qualities were overrated or underrated."
    </Empty>
    return
  }

  gaps = history.all_gaps(released.outcomes())

  <div class="with-aside">
    <div class="card stack">
      <h2 class="summary">{wording.habits(rubric, released, subject)}</h2>
      <TendencyChart rubric={rubric} results={released}/>
    </div>
    <dl class="figures">
      <div>
        <dt>"Results so far"</dt>
        <dd>"{released.outcomes().size}"</dd>
      </div>
      <div>
        <dt>"Marks that matched the teacher's"</dt>
        <dd>"{gaps.count(gap => gap == 0)} of {gaps.size}"</dd>
      </div>
      <div>
        <dt>"Average miss, in levels"</dt>
        <dd>{wording.tenths(judgment.average_miss(gaps))}</dd>
      </div>
    </dl>
  </div>
  <div class="card stack">
    <hgroup>
      <h2>"Assignment by assignment"</h2>
      <p>"A gap is the student's level minus the teacher's. It never affects a grade."</p>
    </hgroup>
    <GapChart rubric={rubric} results={released} heading={heading}/>
  </div>
}
