// A helper for the tests of both share/ and src/.
import ./marks { Level, Mark, Marksheet }

pub fn sheet_of(levels: [Level]) -> Marksheet {
  Marksheet { marks: levels.map(level => Mark { level }) }
}
