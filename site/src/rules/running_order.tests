import ./twists { Season }

test "the steps that are shown add up to the minutes that a plan uses" (season: Season) {
  board = season.board()
  for day in board.bookings.evenings.keys() {
    plan = board.next_plan(board.memory(day))
    steps = turns(plan, board.first_routine).flat_map(it => it.steps)
    expect steps.sum(it => Int(it.minutes())) == plan.practice_minutes()
  }
}
