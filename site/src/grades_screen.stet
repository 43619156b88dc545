// A teacher's list of every released grade, which they can take to a spreadsheet.
import browser
import csv
import fields
import icons { Icon }
import extra/data_table
import ../../share/history { AssignmentOutcomes, History, Outcome }
import ../../src/results
import ../../src/roster { Student }
import ./class_layout { ClassLayout }

// `percent` is over the student's released results, and is none if they have none. A name
// is whatever its student typed, so only `email` says whose grade it is.
data Row { id: Text, name: Text, email: Text, percent: Int? }
Row is fields.Fields

fn Row.new(student: Student, released: History) -> Row {
  Row {
    id: student.id,
    name: student.name,
    email: student.email,
    percent: released.overall_grade(student.id)?.percent(),
  }
}

view GradesScreen(class_id: Text) at "/classes/{class_id}/grades" in ClassLayout {
  live students = await Server.roster.students(class_id)
  live released = await Server.results.released(class_id)
  live rows =
    @students.filter(student => not student.is_removed).map(student => Row(student, @released))
  live columns = columns_for(@released)
  live table =
    data_table.table(@rows, row => row.id, @columns, default_sort: "name", is_paged: false)

  <title>"Grades"</title>
  <header>
    <hgroup>
      <h1>"Grades"</h1>
      <p>
        "These come from your marks alone. Only the latest released attempt at each assignment is counted."
      </p>
    </hgroup>
    <button
      on.click={Files.download(
        File([spreadsheet(@table.matching_rows(), @released)], "grades.csv")
      )}
    >
      <Icon name={icons.download}/>"Download as CSV"
    </button>
  </header>
  <data_table.Table
    table={@table}
    label="Grades"
    cards={false}
    class="pin-first wrap-headings"
    empty="Nobody has joined this class yet."
  >
    view cell(row, field) {
      if field == "name" {
        {row.name}
      } else if field == "email" {
        {row.email}
      } else if field == "percent" and row.percent is some(percent) {
        <b>"{percent}%"</b>
      } else if @released.assignments.first_where(it => it.id == field) is some(assignment)
          and outcome_of(assignment, row.id) is some(outcome) {
        <a href="/classes/{class_id}/assignments/{assignment.id}/{row.id}">
          "{outcome.grade.points} / {outcome.grade.out_of}"
        </a>
        if outcome.graded_attempt > 1 {
          <div><small class="muted">"Redraft (attempt {outcome.graded_attempt})"</small></div>
        }
      } else {
        <span class="muted">"–"</span>
      }
    }
  </data_table.Table>
}

fn outcome_of(assignment: AssignmentOutcomes, student_id: Str) -> read Outcome? {
  assignment.outcomes.first_where(outcome => outcome.student_id == student_id)
}

fn columns_for(released: History) -> List<data_table.Column> {
  [
    data_table.column("name", "Student"),
    data_table.column("email", "Email", width: 240, cell_class: "wrap"),
    data_table.column("percent", "Overall"),
  ]
    + released.assignments.map(
      assignment => data_table.column(
        assignment.id,
        assignment.title,
        numeric: true,
        has_data: false,
      )
    )
}

fn spreadsheet(rows: [Row], released: History) -> Text {
  var sheet = csv.Writer.for_people(',', [:words, :words])
  for title in ["Student", "Email", "Overall %"] { sheet.write_cell(title) }
  for assignment in released.assignments {
    sheet.write_cell("{assignment.title} (out of {assignment.outcomes[0].grade.out_of})")
  }

  sheet.end_row()
  for row in rows {
    sheet.write_cell(row.name)
    sheet.write_cell(row.email)
    sheet.write_cell(number_or_blank(row.percent))
    for assignment in released.assignments {
      sheet.write_cell(number_or_blank(outcome_of(assignment, row.id)?.grade.points))
    }

    sheet.end_row()
  }

  "\u{feff}{sheet.take_text()}"  // Excel needs this mark to read the file as UTF-8.
}

fn number_or_blank(number: Int?) -> Text {
  if number is some(value) { "{value}" } else { "" }
}
