// A class's released results, as far as their reader may see them.
import ./marks { Gap, Grade }

// A student has one of these for an assignment, however many attempts they've made.
pub data Outcome {
  student_id: Text,

  // One for each quality, in the rubric's order. They're the first attempt's, since someone who has
  // seen the teacher's marks isn't judging unaided.
  gaps: List<Gap>,

  // The latest attempt that's released, and its grade.
  graded_attempt: Int,
  grade: Grade,
}

pub data AssignmentOutcomes { key id: Text, title: Text, outcomes: List<Outcome> }

// It has only the assignments with a result, in the order that they were set.
pub data History { assignments: List<AssignmentOutcomes> }

pub fn History.new(assignments: [AssignmentOutcomes]) -> History {
  History { assignments: assignments.filter(assignment => not assignment.outcomes.is_empty()) }
}

pub fn History.of_student(self, student_id: Str) -> History {
  claim result.assignments.flat_map(it => it.outcomes)
    == @assignments.flat_map(it => it.outcomes).filter(it => it.student_id == student_id)

  History(@assignments.map(assignment => AssignmentOutcomes {
    ..assignment,
    outcomes: assignment.outcomes.filter(outcome => outcome.student_id == student_id),
  }))
}

pub fn History.outcomes(self) -> List<Outcome> {
  @assignments.flat_map(assignment => assignment.outcomes)
}

// It covers only released results, so missing work doesn't count as zero.
pub fn History.overall_grade(self, student_id: Str) -> Grade? {
  spec theirs = @assignments.flat_map(it => it.outcomes).filter(it => it.student_id == student_id)
  claim (result is none) == theirs.is_empty()
  claim if result is some(total) {
    total.points == theirs.sum(it => it.grade.points)
      and total.out_of == theirs.sum(it => it.grade.out_of)
  }

  results = @of_student(student_id).outcomes()
  if results.is_empty() { return none }
  Grade {
    points: results.sum(outcome => outcome.grade.points),
    out_of: results.sum(outcome => outcome.grade.out_of),
  }
}

// `quality` is its position in the rubric.
pub fn gaps_on(outcomes: [Outcome], quality: Int) -> List<Gap> {
  claim result.size == outcomes.size
  claim every i in 0..result.size { outcomes[i].gaps.get(quality) == result[i] }

  outcomes.map(outcome => outcome.gaps[quality])
}

pub fn all_gaps(outcomes: [Outcome]) -> List<Gap> { outcomes.flat_map(outcome => outcome.gaps) }
