import ../sample
import ./fixtures { march }
import ./planner { Minutes }
import ./readiness
import ./twists { DaysLater, Story, twisted_sample }

fn ready(board: Board, today: Date) -> Int {
  readiness.ready_seconds(board.routines, board.lineup, board.memory(today))
}

fn expect_promise_kept(take board: Board, today: Date) {
  plan = planner.plan(board.routines, board.lineup, board.memory(today), board.evening)
  promised = ready(board, today) + plan.gain()
  if not plan.chosen.is_empty() { from_plan(board, plan.chosen, today).save(edit board, today) }
  expect ready(board, today) == promised
}

test "a rehearsal that goes to plan adds just what was promised" (
  story: Story,
  minutes: Minutes,
  later: DaysLater,
) {
  var board = story.board()
  board.evening.minutes = minutes
  expect_promise_kept(board, march(1 + later))
}

test "the promise holds for a show on either side of a sharp run's last day" {
  days = each(2, 3, 14, 21, 365)
  board = twisted_sample([:stay_fresh(days), :move_show(days + each(-1, 0, 1))])
  expect_promise_kept(board, march(1))
}

test "reopening a rehearsal and saving it changes nothing, even once its people have gone" {
  var board = sample.crew(march(1))
  board.remove_dancer(board.dancers[0])
  board.remove_routine(board.routines[0])
  before = copy board
  for rehearsal in before.log { from_log(board, rehearsal).save(edit board, march(1)) }
  expect board == before
}

test "two casts of one routine are two sections" {
  board = sample.crew(march(1))
  staff_rider = board.log[1].runs[..4]
  expect sections_of(board, staff_rider + staff_rider[..2]).map(it => it.lines.size) == [4, 2]
}
