// A teacher's table of each student's average gap on each quality.
import fields
import extra/data_table
import ../../share/history { History }
import ../../share/judgment
import ../../share/rubric { Rubric }
import ../../src/roster { Student }
import ./wording

data Row { id: Text, name: Text, miss: Int }
Row is fields.Fields

pub view StudentGaps(class_id: Text, rubric: Rubric, released: History) {
  live students = Server.roster.students(class_id)
  live rows = @students.map(everyone => everyone.filter_map(student => row_for(student, released)))
  live columns = columns_for(rubric)
  live table =
    data_table.table(@rows, row => row.id, @columns, default_sort: "-miss", is_paged: false)

  <hgroup>
    <h2>"Student by student"</h2>
    <p>"Each one's average gap. Choose a name to see the charts that they see."</p>
  </hgroup>
  <data_table.Table
    table={@table}
    label="Gaps by student"
    cards={false}
    class="pin-first wrap-headings"
  >
    view cell(row, field) {
      if field.to_int() is some(quality) {
        gaps = history.gaps_on(released.of_student(row.id).outcomes(), quality)
        tendency = judgment.tendency(gaps)
        <span
          class="badge"
          class.over={tendency is :overrates}
          class.under={tendency is :underrates}
        >
          {wording.signed_tenths(judgment.average_gap(gaps))}
        </span>
      } else if field == "name" {
        <a href="/classes/{class_id}/judgment/{row.id}">{row.name}</a>
      } else {
        {wording.tenths(row.miss)}
      }
    }
  </data_table.Table>
}

// A student with no results has no row.
fn row_for(student: Student, released: History) -> Row? {
  gaps = history.all_gaps(released.of_student(student.id).outcomes())
  if gaps.is_empty() { return none }
  Row { id: student.id, name: student.name, miss: judgment.average_miss(gaps) }
}

// A quality's column is known by its position in the rubric.
fn columns_for(rubric: Rubric) -> List<data_table.Column> {
  var columns: List<data_table.Column> = [data_table.column("name", "Student")]
  for i, quality in rubric.qualities {
    columns.push(data_table.column("{i}", quality.name, numeric: true, has_data: false))
  }

  columns.push(data_table.column("miss", "Average miss"))
  columns
}
