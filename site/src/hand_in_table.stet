// A teacher's view of an assignment: how far each student's work has got, and what can be released.
import avatar { Avatar }
import calls
import fields
import locale
import extra/data_table
import widgets/dialog
import ../../share/judgment
import ../../share/marks { Grade }
import ../../share/row_attempt
import ../../src/marking { Progress, Release }
import ../../src/work { Stage }
import ./marking_order { next_to_mark }
import ./paper { LateBadge }
import ./redraft_requests { AskEveryoneDialog, AskStudentDialog, RedraftButton }
import ./wording

// In the order that they need the teacher's attention.
table Status | label: Str         | tone: Literal {
  to_mark    | "To mark"          | "warning"
  marked     | "Marked"           | "primary"
  released   | "Released"         | "success"
  missing    | "Not handed in"    | "muted"
  asked      | "Asked to redraft" | "muted"
}

table status_of(stage: Stage?, attempt: Int) -> Status {
  some(:handed_in) | _ => :to_mark
  some(:marked)    | _ => :marked
  some(:released)  | _ => :released
  none             | 1 => :missing
  none             | _ => :asked
}

// A student, and what the list works out about them. The table sorts by these fields.
data Row {
  student: Progress,
  status: Status,
  graded_attempt: Int,
  grade: Grade?,
  miss: Int?,
  is_far_off: Bool,
}

Row is fields.Fields

fn Row.new(student: Progress) -> Row {
  (graded_attempt, grade) = match row_attempt.choose(student.grade) {
    :current => (student.attempt, student.grade)
    :previous => (student.attempt - 1, student.standing_grade)
  }

  Row {
    student,
    status: status_of(student.stage, student.attempt),
    graded_attempt,
    grade,
    miss: student.comparison.map(it => judgment.average_miss(it.gaps)),
    is_far_off: student.comparison is some(it) and judgment.is_far_off(it.gaps),
  }
}

// The table leaves ties in the order that it was given them.
fn rows_by_name(everyone: [Progress]) -> List<Row> {
  var rows = everyone.map(student => Row(student))
  locale.sort_by(edit rows, row => row.student.name)
  rows
}

fn release_of(student: Progress) -> Release {
  Release { student_id: student.student_id, attempt: student.attempt, levels: student.levels }
}

pub view HandIns(class_id: Text, assignment_id: Text) {
  live loaded = Server.marking.progress(class_id, assignment_id)
  live rows = rows_by_name(@loaded else [])
  var is_asking = false

  everyone = @loaded else return
  ready = everyone.filter(student => student.stage == :marked).map(release_of)
  next = next_to_mark(everyone)

  <dl class="stats">
    for status in Status.all key status {
      count = @rows.count(row => row.status == status)
      if status is :asked and count == 0 { continue }
      <div>
        <dt>{status.label}</dt>
        <dd>"{count}"</dd>
      </div>
    }
    <div>
      <dt>"Far off"</dt>
      <dd>"{@rows.count(row => row.is_far_off)}"</dd>
    </div>
  </dl>
  <div class="row">
    <p class="muted">"You'll see a student's own marks once you release their result."</p>
    <div class="row end">
      if everyone.any(student => student.can_ask) {
        <button on.click={@is_asking = true}>"Ask everyone to redraft"</button>
      }
      if not ready.is_empty() {
        results = ready.size.with_noun("result", "results")
        <ReleaseButton
          class_id={class_id}
          assignment_id={assignment_id}
          releases={ready}
          what={results}
          class.primary={next is none}
        >
          "Release {results}"
        </ReleaseButton>
      }
      if next is some(student_id) {
        <a
          class="button primary"
          href="/classes/{class_id}/assignments/{assignment_id}/{student_id}"
        >
          "Start marking"
        </a>
      }
    </div>
  </div>
  <HandInTable class_id={class_id} assignment_id={assignment_id} rows={@rows}/>
  if @is_asking {
    <AskEveryoneDialog
      class_id={class_id}
      assignment_id={assignment_id}
      on.close={@is_asking = false}
    />
  }
}

view HandInTable(class_id: Text, assignment_id: Text, rows: List<Row>) {
  live columns = [
    data_table.column("student.name", "Student"),
    data_table.column("student.attempt", "Attempt"),
    data_table.column("status", "Status"),
    data_table.column("student.handed_in_at", "Handed in", cell_class: "wide-only"),
    data_table.column("grade.points", "Grade"),
    data_table.column("student.comparison.own_points", "Gave themselves"),
    data_table.column("miss", "Average miss"),
    data_table.actions_column("Actions", 170),
  ]
  live table = data_table.table(
    rows,
    row => row.student.student_id,
    @columns,
    default_sort: "student.name",
    is_paged: false,
  )
  var asking: Progress? = none

  <data_table.Table
    table={@table}
    label="Hand-ins"
    class="hand-ins wrap-headings"
    empty="Nobody has joined this class yet."
  >
    view cell(row, field) {
      student = row.student
      match field {
        "student.name" => <span class="person">
          <Avatar name={student.name}/>
          if row.status is :missing {
            <span>{student.name}</span>
          } else {
            <a href="/classes/{class_id}/assignments/{assignment_id}/{student.student_id}">
              {student.name}
            </a>
          }
        </span>
        "student.attempt" => <span class="attempt">"{student.attempt}"</span>
        "status" => <span class="row">
          <span class="status {row.status.tone}">{row.status.label}</span>
          if student.handed_in_at is some(moment) {
            <LateBadge handed_in_at={moment} due={student.due}/>
          }
        </span>
        "student.handed_in_at" => if student.handed_in_at is some(moment) {
          <span class="when">{locale.date_time(moment)}</span>
        } else if row.status is :asked {
          <span class="when muted">{wording.due(student.due)}</span>
        }
        "grade.points" => if row.grade is some(grade) {
          <span class="grade">"{grade.points} / {grade.out_of}"</span>
          if row.graded_attempt != student.attempt {
            <small class="muted">" for attempt {row.graded_attempt}"</small>
          }
        }
        "student.comparison.own_points" => if student.comparison is some(own)
            and row.grade is some(grade) {
          <span class="own-points">"{own.own_points} / {grade.out_of}"</span>
        }
        "miss" => if row.miss is some(miss) {
          <span class="miss">{wording.tenths(miss)}</span>
          if row.is_far_off {
            <div><span class="badge warning far-off">"Far off"</span></div>
          }
        }
        else => if row.status is :marked {
          <ReleaseButton
            class_id={class_id}
            assignment_id={assignment_id}
            releases={[release_of(student)]}
            what="{student.name}'s result"
            class="small"
            aria-label="Release {student.name}'s result"
          >
            "Release"
          </ReleaseButton>
        } else {
          <RedraftButton
            class_id={class_id}
            assignment_id={assignment_id}
            student={student}
            on.ask={@asking = student}
          />
        }
      }
    }
  </data_table.Table>
  if @asking is some(student) {
    <AskStudentDialog
      class_id={class_id}
      assignment_id={assignment_id}
      student={student}
      on.close={@asking = none}
    />
  }
}

view ReleaseButton(
  class_id: Text,
  assignment_id: Text,
  releases: List<Release>,
  what: Text,
  children: view(),
  ...button,
) {
  live decision = calls.deciding_on(releases)

  <button
    on.click={
      detail =
        "Each side then sees the other's marks, and neither can change them. This can't be undone."
      if await dialog.confirm("Release {what}?", detail: detail, accept: "Release now") {
        await Server.marking.release(class_id, assignment_id, @decision.seen)
      }
    }
    ...
  >
    children()
  </button>
}
