// The stop for water in a long evening.
import ./planner { Minutes }

// 0 means that there's none.
pub type BreakMinutes = Int
  where 0 <= it <= 30 and it % 5 == 0, "Give a number of minutes from 0 to 30, in fives."

const longest_without_one = 60

// The break that a plan gets, if it has this many minutes of drills and run-throughs.
pub fn due(practicing: Int, setting: BreakMinutes) -> BreakMinutes {
  if practicing > longest_without_one { setting } else { 0 }
}

// The most that an evening can spend on drills and run-throughs, and still have any break that's
// due.
pub fn time_to_practice(minutes: Minutes, setting: BreakMinutes) -> Minutes {
  claim every practicing: Size {
    (practicing <= result) == (practicing + due(practicing, setting) <= minutes)
  }

  max(min(minutes, longest_without_one), minutes - setting)
}
