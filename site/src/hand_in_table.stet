// A teacher's view of an assignment: how far each student's work has got, and what can be released.
import avatar { Avatar }
import calls
import fields
import locale
import extra/data_table
import widgets/dialog
import ../../share/judgment
import ../../src/marking { Progress, Release }
import ../../src/work { Stage }
import ./paper { LateBadge }
import ./redraft_requests { AskEveryoneDialog, AskStudentDialog, RedraftButton }
import ./wording

// In the order that they need the teacher's attention.
table Status | label: Str         | tone: Literal {
  to_mark    | "To mark"          | "warning"
  marked     | "Marked"           | "primary"
  released   | "Released"         | "success"
  missing    | "Not handed in"    | "muted"
  asked      | "Asked to redraft" | "muted"
}

table status_of(stage: Stage?, attempt: Int) -> Status {
  some(:handed_in) | _ => :to_mark
  some(:marked)    | _ => :marked
  some(:released)  | _ => :released
  none             | 1 => :missing
  none             | _ => :asked
}

// The table sorts by these fields.
data Row {
  id: Text,
  name: Text,
  attempt: Int,
  status: Status,
  handed_in_at: Moment?,
  points: Int?,
  out_of: Int,
  own_points: Int?,
  miss: Int?,
  is_far_off: Bool,
}

Row is fields.Fields

fn Row.new(progress: Progress) -> Row {
  // Until a redraft is marked, its row has the grade of the attempt before.
  grade = if progress.grade is none { progress.standing_grade } else { progress.grade }
  Row {
    id: progress.student_id,
    name: progress.name,
    attempt: progress.attempt,
    status: status_of(progress.stage, progress.attempt),
    handed_in_at: progress.handed_in_at,
    points: grade?.points,
    out_of: grade?.out_of else 0,
    own_points: progress.comparison?.own_points,
    miss: progress.comparison.map(it => judgment.average_miss(it.gaps)),
    is_far_off: progress.comparison is some(it) and judgment.is_far_off(it.gaps),
  }
}

// The table leaves ties in the order that it was given them.
fn rows_by_name(everyone: [Progress]) -> List<Row> {
  var rows = everyone.map(progress => Row(progress))
  locale.sort_by(edit rows, row => row.name)
  rows
}

// The unmarked work that has waited longest.
pub fn next_to_mark(everyone: [Progress]) -> Text? {
  waiting = everyone.filter(progress => progress.stage == :handed_in)
  waiting.min_by(progress => progress.handed_in_at else Moment.epoch())?.student_id
}

fn ready_to_release(everyone: [Progress]) -> List<Release> {
  everyone.filter(progress => progress.stage == :marked).map(progress => Release {
    student_id: progress.student_id,
    attempt: progress.attempt,
    levels: progress.levels,
  })
}

pub view HandIns(class_id: Text, assignment_id: Text) {
  live loaded = Server.marking.progress(class_id, assignment_id)
  var is_asking = false

  everyone = @loaded else return
  ready = ready_to_release(everyone)
  next = next_to_mark(everyone)

  <dl class="stats">
    for status in Status.all key status {
      count = everyone.count(it => status_of(it.stage, it.attempt) == status)
      if status is :asked and count == 0 { continue }
      <div>
        <dt>{status.label}</dt>
        <dd>"{count}"</dd>
      </div>
    }
    <div>
      <dt>"Far off"</dt>
      <dd>"{everyone.count(it => Row(it).is_far_off)}"</dd>
    </div>
  </dl>
  <div class="row">
    <p class="muted">"You'll see a student's own marks once you release their result."</p>
    <div class="row end">
      if everyone.any(progress => progress.can_ask) {
        <button on.click={@is_asking = true}>"Ask everyone to redraft"</button>
      }
      if not ready.is_empty() {
        results = ready.size.with_noun("result", "results")
        <ReleaseButton
          class_id={class_id}
          assignment_id={assignment_id}
          releases={ready}
          what={results}
          class.primary={next is none}
        >
          "Release {results}"
        </ReleaseButton>
      }
      if next is some(student_id) {
        <a
          class="button primary"
          href="/classes/{class_id}/assignments/{assignment_id}/{student_id}"
        >
          "Start marking"
        </a>
      }
    </div>
  </div>
  <HandInTable class_id={class_id} assignment_id={assignment_id} everyone={everyone}/>
  if @is_asking {
    <AskEveryoneDialog
      class_id={class_id}
      assignment_id={assignment_id}
      on.close={@is_asking = false}
    />
  }
}

view HandInTable(class_id: Text, assignment_id: Text, everyone: List<Progress>) {
  live columns = [
    data_table.column("name", "Student"),
    data_table.column("attempt", "Attempt"),
    data_table.column("status", "Status"),
    data_table.column("handed_in_at", "Handed in", cell_class: "wide-only"),
    data_table.column("points", "Grade"),
    data_table.column("own_points", "Gave themselves"),
    data_table.column("miss", "Average miss"),
    data_table.actions_column("Actions", 170),
  ]
  live rows = rows_by_name(everyone)
  live table =
    data_table.table(@rows, row => row.id, @columns, default_sort: "name", is_paged: false)
  var asking: Progress? = none

  <data_table.Table
    table={@table}
    label="Hand-ins"
    class="hand-ins"
    empty="Nobody has joined this class yet."
  >
    view cell(row, field) {
      student = everyone.first_where(it => it.student_id == row.id) else return
      match field {
        "name" => <span class="person">
          <Avatar name={row.name}/>
          if row.status is :missing {
            <span>{row.name}</span>
          } else {
            <a href="/classes/{class_id}/assignments/{assignment_id}/{row.id}">{row.name}</a>
          }
        </span>
        "attempt" => <span class="attempt">"{row.attempt}"</span>
        "status" => <span class="row">
          <span class="status {row.status.tone}">{row.status.label}</span>
          if row.handed_in_at is some(moment) {
            <LateBadge handed_in_at={moment} due={student.due}/>
          }
        </span>
        "handed_in_at" => if row.handed_in_at is some(moment) {
          <span class="when">{locale.date_time(moment)}</span>
        } else if row.status is :asked {
          <span class="when muted">{wording.due(student.due)}</span>
        }
        "points" => if row.points is some(points) {
          <span class="grade">"{points} / {row.out_of}"</span>
          if student.grade is none {
            <small class="muted">" for attempt {row.attempt - 1}"</small>
          }
        }
        "own_points" => if row.own_points is some(points) {
          <span class="own-points">"{points} / {row.out_of}"</span>
        }
        "miss" => if row.miss is some(miss) {
          <span class="miss">{wording.tenths(miss)}</span>
          if row.is_far_off {
            <div><span class="badge warning far-off">"Far off"</span></div>
          }
        }
        else => if row.status is :marked {
          theirs = ready_to_release(everyone).filter(release => release.student_id == row.id)
          <ReleaseButton
            class_id={class_id}
            assignment_id={assignment_id}
            releases={theirs}
            what="{row.name}'s result"
            class="small"
            aria-label="Release {row.name}'s result"
          >
            "Release"
          </ReleaseButton>
        } else {
          <RedraftButton
            class_id={class_id}
            assignment_id={assignment_id}
            student={student}
            on.ask={@asking = student}
          />
        }
      }
    }
  </data_table.Table>
  if @asking is some(student) {
    <AskStudentDialog
      class_id={class_id}
      assignment_id={assignment_id}
      student={student}
      on.close={@asking = none}
    />
  }
}

view ReleaseButton(
  class_id: Text,
  assignment_id: Text,
  releases: List<Release>,
  what: Text,
  children: view(),
  ...button,
) {
  live decision = calls.deciding_on(releases)

  <button
    on.click={
      detail =
        "Each side then sees the other's marks, and neither can change them. This can't be undone."
      if await dialog.confirm("Release {what}?", detail: detail, accept: "Release now") {
        await Server.marking.release(class_id, assignment_id, @decision.seen)
      }
    }
    ...
  >
    children()
  </button>
}
