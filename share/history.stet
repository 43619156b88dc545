// A class's released results, as far as their reader may see them.
import ./marks { Gap, Grade }

// `gaps` has one for each quality, in the rubric's order.
pub data Outcome { student_id: Text, gaps: List<Gap>, grade: Grade }

pub data AssignmentOutcomes { key id: Text, title: Text, outcomes: List<Outcome> }

// It has only the assignments with a result, in the order that they were set.
pub data History { assignments: List<AssignmentOutcomes> }

pub fn History.new(assignments: [AssignmentOutcomes]) -> History {
  History { assignments: assignments.filter(assignment => not assignment.outcomes.is_empty()) }
}

pub fn History.of_student(self, student_id: Str) -> History {
  History(@assignments.map(assignment => AssignmentOutcomes {
    ..assignment,
    outcomes: assignment.outcomes.filter(outcome => outcome.student_id == student_id),
  }))
}

pub fn History.outcomes(self) -> List<Outcome> {
  @assignments.flat_map(assignment => assignment.outcomes)
}

// `quality` is its position in the rubric.
pub fn gaps_on(outcomes: [Outcome], quality: Int) -> List<Gap> {
  outcomes.map(outcome => outcome.gaps[quality])
}

pub fn all_gaps(outcomes: [Outcome]) -> List<Gap> { outcomes.flat_map(outcome => outcome.gaps) }
