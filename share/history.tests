type Student = ann | bo | cy
type Points = Int where 4 <= it <= 16

// A row for each assignment, with the points of those who have a result.
fn history_of(term: [Map<Student, Points>], gap: Gap) -> History {
  History(List.filled_by(term.size, i => AssignmentOutcomes {
    id: "{i}",
    title: "Essay",
    outcomes: term[i].map((student, points) => Outcome {
      student_id: student.name,
      gaps: List.filled(4, gap),
      graded_attempt: 1,
      grade: Grade { points, out_of: 16 },
    }),
  }))
}

test "an overall percentage is the nearest to a student's own results, whatever their gaps" (
  term: List<Map<Student, Points>>,
  student: Student,
  gap: Gap,
) {
  percent = history_of(term, gap).overall_grade(student.name)?.percent()
  earned = term.filter_map(row => row.get(student).map(points => Int(points)))
  if earned.is_empty() {
    expect percent is none
  } else {
    // This tries every percentage, and in a tie takes the higher.
    candidates = List.filled_by(101, i => i)
    expect percent
      == candidates.min_by(it => ((it * 16 * earned.size - 100 * earned.sum()).abs(), -it))
  }
}
