// The two charts of gaps. In both, a bar starts from a line that stands for the teacher's level.
import ../../share/history { History }
import ../../share/judgment { whole_level, Tendency }
import ../../share/rubric { Rubric }
import ./wording

// One bar for each quality, which is its average gap over all the assignments.
pub view TendencyChart(rubric: Rubric, results: History) {
  live gaps = List.filled_by(rubric.qualities.size, i => history.gaps_on(results.outcomes(), i))
  live scale = scale_for(@gaps.map(judgment.average_gap))

  <div class="tendencies">
    for i, quality in rubric.qualities {
      average = judgment.average_gap(@gaps[i])
      <div class="tendency" class.over={average > 0} class.under={average < 0}>
        <b>{quality.name}</b>
        <div class="track">
          <div class="bar" style.width="{percent_of_track(average, @scale)}%">
            <span class="value">{wording.signed_tenths(average)}</span>
          </div>
        </div>
        <Verdict tendency={judgment.tendency(@gaps[i])}/>
      </div>
    }
    <div class="axis" aria-hidden="true">
      <span class="under">"← Underrated"</span><span class="over">"Overrated →"</span>
    </div>
  </div>
}

view Verdict(tendency: Tendency) {
  <span
    class="badge verdict"
    class.over={tendency is :overrates}
    class.under={tendency is :underrates}
  >
    match tendency {
      :overrates => "Overrated"
      :underrates => "Underrated"
      :uneven => "Off both ways"
      :accurate => "Well judged"
    }
  </span>
}

// A row for each quality, with a bar for each assignment.
pub view GapChart(rubric: Rubric, results: History, heading: view(Text, Text)) {
  live rows = List.filled_by(rubric.qualities.size, i => {
    results.assignments.map(
      assignment => judgment.average_gap(history.gaps_on(assignment.outcomes, i))
    )
  })

  live scale = scale_for(@rows.flat_map(row => row))

  <div class="gap-chart" role="group" aria-label="Gaps by assignment" tabindex="0">
    <div class="strip">
      <b></b>
      for assignment in results.assignments {
        <span class="heading">heading(assignment.id, assignment.title)</span>
      }
    </div>
    for i, quality in rubric.qualities {
      <div class="strip">
        <b>{quality.name}</b>
        for at, assignment in results.assignments {
          <Column title={assignment.title} tenths={@rows[i][at]} scale={@scale}/>
        }
      </div>
    }
    <div class="strip">
      <b>"Average miss"</b>
      for assignment in results.assignments {
        <span class="miss">
          {wording.tenths(judgment.average_miss(history.all_gaps(assignment.outcomes)))}
        </span>
      }
    </div>
  </div>
}

view Column(title: Str, tenths: Int, scale: Int) {
  <div
    class="column"
    class.over={tenths > 0}
    class.under={tenths < 0}
    role="img"
    aria-label="{title}: {wording.signed_tenths(tenths)}"
  >
    <div class="bar" style.height="{percent_of_track(tenths, scale)}%">
      <span class="value">{wording.signed_tenths(tenths)}</span>
    </div>
  </div>
}

// The gap that a bar of full length stands for. It's a whole number of levels, so that small gaps
// look small.
fn scale_for(averages: [Int]) -> Int {
  largest = averages.map(average => average.abs()).max() else 0
  max(1, largest.ceil_div(whole_level)) * whole_level
}

// A bar starts in the middle of its track, so it can fill half of it.
fn percent_of_track(tenths: Int, scale: Int) -> Int { 50 * tenths.abs() / scale }
