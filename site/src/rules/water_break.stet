// The stop for water in a long evening.

// 0 means that there's none.
pub type BreakMinutes = Int
  where 0 <= it <= 30 and it % 5 == 0, "Give a number of minutes from 0 to 30, in fives."
