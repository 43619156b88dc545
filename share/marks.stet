// Marks, the grade that they give, and the gaps between two sets of them.
import ./rubric { max_levels, max_qualities, Rubric }

pub type Level = Int where 1 <= it <= max_levels, "Choose a level."

// It's positive where the student overrated their work, and negative where they underrated it.
pub type Gap = Int where -max_levels < it < max_levels

pub type Note = Text where it.char_count() <= 1_000, "Keep this to 1,000 characters."

pub data Mark { level: Level, note: Note = "" }

// One person's judgment of one piece of work, with a mark for each quality, in the rubric's order.
pub data Marksheet { marks: List<Mark> } where marks.size <= max_qualities

pub fn Marksheet.levels(self) -> List<Level> { @marks.map(mark => mark.level) }

pub fn Marksheet.fits(self, rubric: Rubric) -> Bool {
  claim result
    == (@marks.size == rubric.qualities.size
      and every mark in @marks { 1 <= mark.level <= rubric.levels.size })

  @marks.size == rubric.qualities.size and @marks.all(mark => mark.level <= rubric.levels.size)
}

// The gap on each quality.
pub fn gaps(student: Marksheet, teacher: Marksheet) -> List<Gap> {
  require student.marks.size == teacher.marks.size
  claim result.size == student.marks.size
  claim every i in 0..result.size { teacher.marks[i].level + result[i] == student.marks[i].level }

  List<Gap>.filled_by(student.marks.size, i => student.marks[i].level - teacher.marks[i].level)
}

// How far the level on each quality rose from one attempt to the next.
pub fn moves(before: Marksheet, after: Marksheet) -> List<Int> {
  require before.marks.size == after.marks.size
  claim result.size == after.marks.size
  claim every i in 0..result.size { before.marks[i].level + result[i] == after.marks[i].level }

  List.filled_by(after.marks.size, i => after.marks[i].level - before.marks[i].level)
}

pub data Grade { points: Int, out_of: Int }

// Each quality counts the same, and earns its level's number in points.
pub fn grade(rubric: Rubric, sheet: Marksheet) -> Grade {
  claim result.points == sheet.marks.sum(mark => mark.level)
  claim result.out_of == rubric.qualities.size * rubric.levels.size
  claim if sheet.fits(rubric) { 0 < result.points <= result.out_of }

  Grade { points: sheet.levels().sum(), out_of: rubric.qualities.size * rubric.levels.size }
}

// To the nearest whole number, with a half rounded up.
pub fn Grade.percent(self) -> Int {
  require 0 <= @points <= @out_of and @out_of > 0
  claim -@out_of < 2 * (result * @out_of - 100 * @points) <= @out_of
  claim 0 <= result <= 100

  (200 * @points + @out_of) / (2 * @out_of)
}
