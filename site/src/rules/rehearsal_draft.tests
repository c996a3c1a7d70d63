import ../sample
import ./cards { card }
import ./evening { Minutes }
import ./fixtures { booked, march }
import ./readiness
import ./twists { DaysLater, Season, Story, Which, twisted_sample }

fn ready(board: Board, today: Date) -> Int {
  readiness.ready_seconds(board.routines, board.lineup, board.memory(today))
}

fn expect_promise_kept(take board: Board, today: Date) {
  plan = next_plan(board, board.memory(today))
  promised = ready(board, today) + plan.gain()
  if not plan.is_empty() { from_plan(board, plan, today).save(edit board, today) }
  expect ready(board, today) == promised
}

test "a rehearsal that goes to plan adds just what was promised" (
  story: Story,
  minutes: Minutes,
  later: DaysLater,
) {
  var board = story.board()
  board.evening.minutes = minutes
  expect_promise_kept(board, march(1 + later))
}

test "a booked evening adds just what was promised, as no start makes a routine ready" (
  season: Season,
) {
  board = season.board()
  for booking in board.bookings.upcoming(march(1)) { expect_promise_kept(board, booking.date) }
}

test "the promise holds for a show on either side of a sharp run's last day" {
  days = each(2, 3, 14, 21, 365)
  board = twisted_sample([:stay_fresh(days), :move_show(days + each(-1, 0, 1))])
  expect_promise_kept(board, march(1))
}

test "reopening a rehearsal and saving it changes nothing, even once its people have gone" {
  var board = sample.crew(march(1))
  board.remove_dancer(board.dancers[0])
  board.remove_routine(board.routines[0])
  before = copy board
  for rehearsal in before.log { from_log(board, rehearsal).save(edit board, march(1)) }
  expect board == before
}

test "only a new rehearsal takes away a booking, and only the one for its date" {
  var board = booked([1, 3, 4])
  naledi = board.dancers[3].id
  board.bookings.change(march(4), evening => evening.set_coming(naledi, false))
  before = board.bookings.upcoming(march(1))
  correction = RehearsalDraft { ..from_log(board, board.log[0]), date: march(3) }
  correction.save(edit board, march(3))
  expect board.bookings.upcoming(march(1)) == before

  RehearsalDraft { ..correction, original: none }.save(edit board, march(4))
  expect board.bookings.upcoming(march(1)) == [before[0], before[2]]
}

test "two casts of one routine are two sections" {
  board = sample.crew(march(1))
  staff_rider = board.log[1].runs[..4]
  expect sections_of(board, staff_rider + staff_rider[..2]).map(it => it.lines.size) == [4, 2]
}

// What can happen to a plan's form before it's saved, short of choosing a stage.
type Touch =
  | tick(Which, Bool)
  | recast(section: Which, line: Which, dancer: Which?, Outcome)
  | run_again(section: Which)
  | add_part_elsewhere(routine: Which)

fn touch(edit draft: RehearsalDraft, edit board: Board, change: Touch) {
  match change {
    :tick(who, did_come) => draft.set_attended(board.dancers[who].id, did_come)
    :recast(at, line, who, outcome) => {
      edit lines = draft.sections[at % draft.sections.size].lines
      edit changed = lines[line % lines.size]
      changed.dancer = who.map(it => board.dancers[it].id)
      changed.outcome = outcome
    }
    :run_again(at) => {
      id = draft.sections[at % draft.sections.size].routine
      routine = board.routines.first_where(it => it.id == id) else return
      draft.add_routine(card(board, board.memory(march(1)), routine))
    }
    :add_part_elsewhere(at) => twists.apply(edit board, :edit_routine(at, 180, none, true))
  }
}

// The plan has all four of the sample's routines that aren't ready, and would move two of them.
fn touched(touches: [Touch]) -> (Board, RehearsalDraft) {
  var board = sample.crew(march(1))
  board.evening.minutes = 240
  var draft = from_plan(board, next_plan(board, board.memory(march(1))), march(1))
  for change in touches { touch(edit draft, edit board, change) }
  (board, draft)
}

test "left to the plan, a routine moves to Ready just if all of its parts are logged" (
  touches: List<Touch>,
) {
  (before, draft) = touched(touches)
  if draft.problem(before, march(1)) is not none { return }
  var after = copy before
  draft.save(edit after, march(1))
  for at, routine in before.routines {
    was_run = routine.parts.all(part => after.log[4].runs.any(run => run.part == part.id))
    expect after.routines[at].marked == if was_run { :ready } else { routine.marked }
  }
}

test "a stage that the captain chooses always stands, in whichever cast's section" (
  touches: List<Touch>,
  which: Size,
  choice: Stage?,
) {
  var (board, draft) = touched(touches)
  at = which % draft.sections.size
  draft.sections[at].move = :chosen(choice)
  if draft.problem(board, march(1)) is not none { return }
  id = draft.sections[at].routine else panic("a plan's sections all have routines")
  expected = choice else board.routine(id)?.marked
  expect draft.move_of(draft.sections[at], board) == choice
  draft.save(edit board, march(1))
  expect board.routine(id)?.marked == expected
}
