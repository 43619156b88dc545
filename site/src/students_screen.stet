// Where a teacher looks after their class: its code, its students and its name.
import avatar { Avatar }
import editing { Draft }
import extra/data_table
import widgets/dialog
import widgets/toasts
import ../../src/classes
import ../../src/roster { Student }
import ./class_layout { ClassLayout }
import ./layout { Field }

view StudentsScreen(class_id: Text) at "/classes/{class_id}/students" in ClassLayout {
  live class = await Server.classes.one(class_id)
  live code = await Server.classes.code_to_join(class_id)
  live students = await Server.roster.students(class_id)
  live enrolled = @students.count(student => not student.is_removed)

  <title>"Students"</title>
  <hgroup>
    <h1>"Students"</h1>
    <p>"{@enrolled.with_noun("student", "students")} in this class"</p>
  </hgroup>
  <div class="with-aside">
    <StudentTable class_id={class_id} students={@students}/>
    <aside class="stack">
      <CodeCard class_id={class_id} code={@code}/>
      <NameForm class_id={class_id} name={@class.name}/>
    </aside>
  </div>
}

view StudentTable(class_id: Text, students: List<Student>) {
  live columns = [
    data_table.column("name", "Name"),
    data_table.column("email", "Email", cell_class: "wrap"),
    data_table.actions_column("Actions", 130),
  ]
  live table = data_table.table(
    students,
    student => student.id,
    @columns,
    default_sort: "name",
    is_paged: false,
  )

  <data_table.Table
    table={@table}
    label="Students"
    empty="Nobody has joined yet. Give your students the code."
  >
    view cell(student, field) {
      if field == "name" {
        <span class="person">
          <Avatar name={student.name}/>
          <span>{student.name}</span>
          if student.is_removed { <span class="badge">"Removed"</span> }
        </span>
      } else if field == "email" {
        {student.email}
      } else {
        verb = if student.is_removed { "Let back in" } else { "Remove" }
        <button
          class="ghost small"
          aria-label="{verb} {student.name}"
          on.click={await Server.roster.set_removed(class_id, student.id, not student.is_removed)}
        >
          {verb}
        </button>
      }
    }
  </data_table.Table>
}

view CodeCard(class_id: Text, code: Text) {
  <div class="card stack">
    <h2>"Class code"</h2>
    <p class="join-code">{code}</p>
    <p class="muted">"Students create an account, choose “Join a class”, and enter this."</p>
    <button
      on.click={
        detail = "The old one will stop working. Students who have joined stay in the class."
        if await dialog.confirm("Replace the code?", detail: detail, accept: "Replace") {
          await Server.classes.replace_code(class_id)
        }
      }
    >
      "Get a new code"
    </button>
  </div>
}

view NameForm(class_id: Text, name: classes.Title) {
  var draft = Draft.of(name)

  <form
    class="card"
    edits={edit @draft}
    key={class_id}
    on.submit={
      await Server.classes.rename(class_id, form)
      toasts.show("The class has been renamed.", kind: :success)
    }
  >
    <Field label="Class name" value={edit @draft} required/>
    <button>"Rename"</button>
  </form>
}
