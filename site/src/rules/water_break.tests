import ./fixtures { booked, march }
import ./next_plan { next_plan }
import ./planner { Plan }

// The sample's practices take 20, 35, 25 and 130 minutes.
fn planned(minutes: Minutes, setting: BreakMinutes, days: [Int] = []) -> Plan {
  var board = booked(days)
  board.show.break_minutes = setting
  board.evening.minutes = minutes
  board.bookings.change(march(1), evening => evening.minutes = minutes)
  next_plan(board, board.memory(march(1)))
}

fn split(plan: Plan) -> (Int, Int) { (plan.practice_minutes(), plan.break_minutes) }

test time_to_practice {
  15, 30  => 15
  60, 10  => 60
  65, 10  => 60
  70, 10  => 60
  75, 10  => 65
  90, 0   => 90
  240, 30 => 210
}

test place_among {
  [70]              => 1
  [10, 70]          => 1
  [70, 10]          => 1
  [25, 10, 25, 10]  => 2
  [25, 20, 25]      => 1
  [10, 10, 10, 100] => 3
}

test "a practice is left out if the break that it would bring doesn't fit" {
  expect split(planned(90, 10)) == (80, 10)
  expect split(planned(85, 10)) == (55, 0)
  expect split(planned(80, 0)) == (80, 0)
}

test "the drills of a start count toward the 60, and leave room for the break" {
  expect split(planned(70, 10, days: [1, 3])) == (55, 0)
  expect split(planned(75, 10, days: [1, 3])) == (65, 10)
}

test "the first routine only gets a start if its practice fits but its break doesn't" {
  var board = booked([1, 3])
  board.put_first(board.routines[6].id)
  board.bookings.change(march(1), evening => evening.minutes = 135)
  board.show.break_minutes = 5
  expect next_plan(board, board.memory(march(1))).chosen.map(it => it.routine)
    == [board.routines[6]]
  board.show.break_minutes = 10
  expect next_plan(board, board.memory(march(1))).starts[0].practice.routine == board.routines[6]
}
