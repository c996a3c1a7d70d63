import ../sample
import ./booking_draft { booked }
import ./fixtures { march }
import ./planner { Minutes }
import ./readiness
import ./twists { DaysLater, Season, Story, twisted_sample }

fn ready(board: Board, today: Date) -> Int {
  readiness.ready_seconds(board.routines, board.lineup, board.memory(today))
}

fn expect_promise_kept(take board: Board, today: Date) {
  plan = board.next_plan(board.memory(today))
  promised = ready(board, today) + plan.gain()
  if not plan.is_empty() { from_plan(board, plan, today).save(edit board, today) }
  expect ready(board, today) == promised
}

test "a rehearsal that goes to plan adds just what was promised" (
  story: Story,
  minutes: Minutes,
  later: DaysLater,
) {
  var board = story.board()
  board.evening.minutes = minutes
  expect_promise_kept(board, march(1 + later))
}

test "a booked evening adds just what was promised, as no start makes a routine ready" (
  season: Season,
) {
  board = season.board()
  for booking in board.bookings.upcoming(march(1)) { expect_promise_kept(board, booking.date) }
}

test "the promise holds for a show on either side of a sharp run's last day" {
  days = each(2, 3, 14, 21, 365)
  board = twisted_sample([:stay_fresh(days), :move_show(days + each(-1, 0, 1))])
  expect_promise_kept(board, march(1))
}

test "reopening a rehearsal and saving it changes nothing, even once its people have gone" {
  var board = sample.crew(march(1))
  board.remove_dancer(board.dancers[0])
  board.remove_routine(board.routines[0])
  before = copy board
  for rehearsal in before.log { from_log(board, rehearsal).save(edit board, march(1)) }
  expect board == before
}

test "only a new rehearsal takes away a booking, and only the one for its date" {
  var board = booked([1, 3, 4])
  naledi = board.dancers[3].id
  board.bookings.change(march(4), evening => evening.set_coming(naledi, false))
  before = board.bookings.upcoming(march(1))
  correction = RehearsalDraft { ..from_log(board, board.log[0]), date: march(3) }
  correction.save(edit board, march(3))
  expect board.bookings.upcoming(march(1)) == before

  RehearsalDraft { ..correction, original: none }.save(edit board, march(4))
  expect board.bookings.upcoming(march(1)) == [before[0], before[2]]
}

test "two casts of one routine are two sections" {
  board = sample.crew(march(1))
  staff_rider = board.log[1].runs[..4]
  expect sections_of(board, staff_rider + staff_rider[..2]).map(it => it.lines.size) == [4, 2]
}
