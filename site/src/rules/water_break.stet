// The stop for water in a long evening.
import ./evening { Minutes }

// 0 means that there's none.
pub type BreakMinutes = Int
  where 0 <= it <= 30 and it % 5 == 0, "Give a number of minutes from 0 to 30, in fives."

const longest_without_one = 60

// The break that a plan gets, if it has this many minutes of drills and run-throughs.
pub fn due(practicing: Int, setting: BreakMinutes) -> BreakMinutes {
  if practicing > longest_without_one { setting } else { 0 }
}

// Whether a practice would fit the evening but for the break that it would bring.
pub fn keeps_out(practicing: Size, minutes: Minutes, setting: BreakMinutes) -> Bool {
  practicing <= minutes < practicing + due(practicing, setting)
}

// The most that an evening can spend on drills and run-throughs, and still have any break that's
// due.
pub fn time_to_practice(minutes: Minutes, setting: BreakMinutes) -> Minutes {
  claim every practicing: Size {
    (practicing <= result) == (practicing + due(practicing, setting) <= minutes)
  }

  max(min(minutes, longest_without_one), minutes - setting)
}

// How many steps come before the break, given the minutes of each.
pub fn place_among(steps: [Size]) -> Size {
  claim if steps.size < 2 { result == steps.size } else { 1 <= result < steps.size }

  // No gap is nearer the middle, and no earlier one is as near.
  claim every gap in 1..steps.size { imbalance(steps, result) <= imbalance(steps, gap) }
  claim every gap in 1..result { imbalance(steps, result) < imbalance(steps, gap) }

  if steps.size < 2 { return steps.size }
  var place = 1
  for gap in 2..steps.size {
    if distance(steps, gap) < distance(steps, place) { place = gap }
  }

  place
}

// Twice a gap's distance from the middle, which keeps it whole.
fn distance(steps: [Size], gap: Size) -> Int {
  require gap <= steps.size
  claim result == imbalance(steps, gap)

  (2 * steps[..gap].sum(it => Int(it)) - steps.sum(it => Int(it))).abs()
}

// How many more minutes there are on one side of a gap than on the other.
spec fn imbalance(steps: [Size], gap: Int) -> Int {
  require 0 <= gap <= steps.size

  (before, after) = (steps[..gap].sum(it => Int(it)), steps[gap..].sum(it => Int(it)))
  max(before - after, after - before)
}
