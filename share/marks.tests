import ./marksheets { sheet_of }
import ./rubric { Quality }

const two_by_three = Rubric {
  levels: ["Low", "Middle", "High"],
  qualities: [
    Quality { id: 1, name: "Ideas", descriptions: ["", "", ""] },
    Quality { id: 2, name: "Style", descriptions: ["", "", ""] },
  ],
}

test "marks fit a rubric only with one of its levels for each quality" {
  expect sheet_of([1, 3]).fits(two_by_three)
  expect not sheet_of([1, 4]).fits(two_by_three)
  expect not sheet_of([1]).fits(two_by_three)
  expect not sheet_of([1, 1, 1]).fits(two_by_three)
  expect not sheet_of([]).fits(two_by_three)
}

test "a gap is the student's level minus the teacher's" {
  expect gaps(sheet_of([6, 2, 1]), sheet_of([1, 2, 3])) == [5, 0, -2]
}

test "a grade is the levels added up" {
  expect grade(two_by_three, sheet_of([1, 3])) == Grade { points: 4, out_of: 6 }
  expect Grade { points: 4, out_of: 6 }.percent() == 67
  expect Grade { points: 2, out_of: 6 }.percent() == 33
  expect Grade { points: 10, out_of: 16 }.percent() == 63
}
