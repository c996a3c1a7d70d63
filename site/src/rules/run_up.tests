import ./crew { clock_text }
import ./fixtures { booked, march }
import ./logbook { Rehearsal, RehearsalId, Run }
import ./plain
import ./twists { Season, Which }

fn from_march(day: Int, board: Board) -> RunUp { plan(board, march(day)) else panic("no plan") }

fn minutes_used(run_up: RunUp) -> List<Int> { run_up.evenings.map(it => it.plan.minutes()) }

fn needs(run_up: RunUp) -> List<(Text, Need)> {
  run_up.left_out.map(it => (it.routine.name, it.need))
}

test "a start on one evening shortens the practice on the next" {
  three = from_march(1, booked([1, 3, 4]))
  expect minutes_used(three) == [90, 70, 50] and clock_text(three.promise) == "23:35"
  expect three.left_out.is_empty()

  two = from_march(1, booked([1, 3]))
  expect minutes_used(two) == [90, 0] and needs(two) == [("All Stars Finale", :minutes(120))]
}

test "each evening leaves room for its water break, which can lower the promise" {
  var board = booked([1, 3, 4])
  board.show.break_minutes = 10
  expect minutes_used(from_march(1, board)) == [90, 90, 50]
  expect clock_text(from_march(1, board).promise) == "23:35"

  // That leaves an hour a night, and the finale still needs 95 minutes on the last.
  board.show.break_minutes = 30
  longer = from_march(1, board)
  expect minutes_used(longer) == [55, 60, 0] and clock_text(longer.promise) == "18:35"
  expect needs(longer) == [("All Stars Finale", :minutes(95))]
}

test "an evening that passed without being logged is no longer counted on" {
  late = from_march(2, booked([1, 3, 4]))
  expect late.evenings.map(it => it.booking.date) == [march(3), march(4)]
  expect minutes_used(late) == [90, 0] and clock_text(late.promise) == "18:35"
}

test "an evening on the day of the show counts, and one after it doesn't" {
  var board = booked([1, 3, 4])
  board.show.date = march(3)
  expect minutes_used(from_march(1, board)) == [90, 0]
  expect minutes_used(from_march(3, board)) == [70]
    and clock_text(from_march(3, board).promise) == "18:35"
}

test "nothing is planned for a show that's undated or over" {
  var board = booked([1, 3])
  expect plan(board, march(5)) is not none and plan(board, march(6)) is none
  board.show.date = none
  expect plan(board, march(1)) is none
}

test "a show on the last day that there is has nothing fresh, unless that day is booked" {
  var board = booked([1])
  last_day = Date.of(9999, 12, 31) else panic("no such day")
  board.show.date = last_day
  expect from_march(1, board).promise == 0
  board.bookings.add(Booking { date: last_day, evening: Evening {} }, march(1))
  expect clock_text(from_march(1, board).promise) == "6:30"
}

test "a rough run that's dated between an evening and the show lowers the promise" {
  var board = booked([1])
  (naledi, heel) = (board.dancers[3].id, board.routines[3].parts[1].id)
  runs: List<Run> = [Run { dancer: naledi, part: heel, outcome: :rough }]
  id = RehearsalId(board.new_id())
  board.record(Rehearsal { id, date: march(3), attended: [naledi], runs })
  expect needs(from_march(1, board))[0] == ("S’parapara", :minutes(20))
}

test "the run-up agrees with the plain model, evening by evening" (season: Season, later: Which) {
  var board = season.board()
  (today, show) = (march(1 + later), march(1 + season.show))
  run_up = plan(board, today) else {
    expect show < today
    return
  }

  days = today.through(show).filter(day => plain.planned_evening(board, day) is not none)
  expect run_up.evenings.map(it => it.booking.date) == days
  for evening in run_up.evenings {
    expect evening.booking.evening == plain.planned_evening(board, evening.booking.date)
    _ = plain.checked_gain(board, evening.booking.date, evening.plan)
    plain.go_sharp(edit board, evening.booking.date, evening.plan)
  }

  expect run_up.promise == plain.total(board, show)
  expect needs(run_up) == board.routines.filter_map(routine => {
    if plain.stage(board, show, routine) == :ready { return none }
    need: Need = match plain.minutes_with_everyone(board, show, routine) {
      some(minutes) => :minutes(minutes)
      none => :dancers(routine.parts.size)
    }

    expect need is :minutes(_) or board.lineup.available.size < routine.parts.size
    some((routine.name, need))
  })
}

test "on each day, tonight's plan, the later ones and the promise are as they were" (
  season: Season,
) {
  var board = season.board()
  (first, show) = (from_march(1, board), march(1 + season.show))
  for today in march(1).through(show) {
    ahead = first.evenings.filter(it => it.booking.date >= today)
    expect plan(board, today) == RunUp { ..first, evenings: ahead }
    if planned_evening(board, today) is none { continue }
    tonight = next_plan(board, board.memory(today))
    expect tonight == ahead[0].plan
    if not tonight.is_empty() {
      rehearsal_draft.from_plan(board, tonight, today).save(edit board, today)
    }
  }

  expect plain.total(board, show) == first.promise
}
