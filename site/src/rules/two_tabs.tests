// One tab has a form or a question open, while another goes on changing the board.
import ./booking_draft
import ./crew { Routine }
import ./fixtures { march }
import ./rehearsal_draft
import ./routine_draft
import ./twists { ShortStory, Slot, Which, pick }

fn unmarked(routine: Routine?) -> Routine? {
  routine.map(it => Routine { ..it, marked: :learning })
}

test "a routine's form saves just while nobody has edited it, and undoes nothing" (
  story: ShortStory,
  which: Which,
) {
  start = story.start.board()
  opened = pick(start.routines, which) else return
  draft = routine_draft.from_routine(start, opened)
  var board = story.board()
  before = copy board
  if draft.problem(board) is none { draft.save(edit board) }
  expect board == before
  expect (draft.problem(before) is none)
    == (unmarked(before.routine(opened.id)) == unmarked(opened))
}

test "a rehearsal's form saves just while nobody has corrected it, and undoes nothing" (
  story: ShortStory,
  which: Which,
) {
  start = story.start.board()
  opened = pick(start.log, which) else return
  draft = rehearsal_draft.from_log(start, opened)
  var board = story.board()
  before = copy board
  if draft.problem(board, march(21)) is none { draft.save(edit board, march(21)) }
  expect board == before
  expect (draft.problem(before, march(21)) is none) == before.log.has(opened)
}

test "a booking's form saves just while nobody has changed it, and undoes nothing" (
  story: ShortStory,
  slot: Slot,
) {
  var board = story.start.board()
  twists.apply(edit board, :book(slot))
  opened = board.bookings.upcoming(march(1)).first() else return
  draft = booking_draft.from_booking(board, opened)
  for twist in story.twists { twists.apply(edit board, twist) }
  before = copy board
  if draft.problem(board, march(1)) is none { draft.save(edit board, march(1)) }
  expect board == before
  expect (draft.problem(before, march(1)) is none)
    == (before.bookings.upcoming(march(1)).has(opened)
      and (before.show.date else opened.date) >= opened.date)
}
