// What a run of gaps says about someone's judgment.
import ./marks { Gap }

// Averages are in tenths of a level, which is how they're shown. A verdict goes by the same rounded
// figure, so the two never disagree.
pub const whole_level = 10
const half_level = 5

// Which way the gaps lean, and how far. Those in opposite directions cancel out.
pub fn average_gap(gaps: [Gap]) -> Int {
  claim is_average(result, gaps.sum(gap => Int(gap)), gaps.size)

  in_tenths(gaps.sum(gap => Int(gap)), gaps.size)
}

// How far off the marks were, in either direction.
pub fn average_miss(gaps: [Gap]) -> Int {
  claim is_average(result, gaps.sum(gap => gap.abs()), gaps.size)

  in_tenths(gaps.sum(gap => gap.abs()), gaps.size)
}

// Only one number of tenths passes this: the nearest, or in a tie the one further from zero.
spec fn is_average(tenths: Int, total: Int, count: Int) -> Bool {
  if count == 0 { return tenths == 0 }
  excess = 2 * (tenths * count - 10 * total)
  if total < 0 { -count <= excess < count } else { -count < excess <= count }
}

// A half is rounded away from zero, so that neither direction is favored.
fn in_tenths(total: Int, count: Size) -> Int {
  if count == 0 { return 0 }
  tenths = (20 * total.abs() + count) / (2 * count)
  if total < 0 { -tenths } else { tenths }
}

// Someone who is `uneven` is often off, but in no one direction.
pub type Tendency = overrates | underrates | uneven | accurate

pub fn tendency(gaps: [Gap]) -> Tendency {
  // An average rounds to half a level or more once it reaches 0.45.
  spec lean = gaps.sum(gap => Int(gap))
  spec miss = gaps.sum(gap => gap.abs())
  claim result
    == if gaps.is_empty() {
      Tendency.accurate
    } else if 100 * lean >= 45 * gaps.size {
      :overrates
    } else if 100 * lean <= -45 * gaps.size {
      :underrates
    } else if 100 * miss >= 45 * gaps.size {
      :uneven
    } else {
      :accurate
    }

  // Nobody whose every mark missed is told that they judge well.
  claim if result is :accurate and not gaps.is_empty() {
    any gap in gaps { gap == 0 }
  }

  // Nobody is told of a habit that they've never shown.
  claim if result is :overrates {
    any gap in gaps { gap > 0 }
  }

  claim if result is :underrates {
    any gap in gaps { gap < 0 }
  }

  claim if every gap in gaps { gap == 0 } { result is :accurate }

  average = average_gap(gaps)
  if average >= half_level { return :overrates }
  if average <= -half_level { return :underrates }
  if average_miss(gaps) >= half_level { :uneven } else { :accurate }
}

const far_off_levels = 2

// One gap is enough, however well the other qualities were judged.
pub fn is_far_off(gaps: [Gap]) -> Bool {
  claim result == any gap in gaps { gap >= 2 or gap <= -2 }

  gaps.any(gap => gap.abs() >= far_off_levels)
}

test "averages are rounded to the nearest tenth" {
  expect average_gap([2, 0, 0]) == 7 and average_gap([1, 0, 0]) == 3
  expect average_gap([1, 0, 0, 0]) == 3 and average_gap([-1, 0, 0, 0]) == -3
  expect average_gap([2, -2]) == 0 and average_miss([2, -2]) == 20
}

test "half a level makes a tendency, and misses that cancel out aren't called accurate" {
  expect tendency([1, 0]) is :overrates and tendency([-1, 0]) is :underrates
  expect tendency([1, 0, 0]) is :accurate and tendency([]) is :accurate
  expect tendency([2, -2]) is :uneven and tendency([1, -1, 0, 0]) is :uneven
}

test "a verdict changes just where the figure beside it does" {
  for (misses, figure, verdict) in [(8, 4, Tendency.accurate), (9, 5, Tendency.overrates)] {
    gaps = List<Gap>.filled_by(20, i => if i < misses { 1 } else { 0 })
    expect average_gap(gaps) == figure and tendency(gaps) == verdict
  }
}

test "it takes one gap of two levels, either way, to be far off" {
  expect is_far_off([0, 0, 2]) and is_far_off([-2, 0, 0]) and is_far_off([5, -5])
  expect not is_far_off([1, -1, 1, 1]) and not is_far_off([])
}

test "overrating and underrating are treated alike" (gaps: List<Gap>) {
  mirrored: List<Gap> = gaps.map(gap => -gap)
  expect average_gap(mirrored) == -average_gap(gaps)
  expect (tendency(mirrored) is :overrates) == (tendency(gaps) is :underrates)
}
