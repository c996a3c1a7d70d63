import ./next_plan { next_plan }
import ./plain
import ./twists { Season }

test "the break is where the plain model has it, among the same steps" (season: Season) {
  board = season.board()
  for day in board.bookings.evenings.keys() {
    plan = next_plan(board, board.memory(day))
    steps = turns(plan, board.first_routine).flat_map(it => it.steps)
    expect steps.map(it => (Int(it.minutes()), it is :water_break(_))) == plain.steps(board, plan)
  }
}

test "the steps that are shown add up to the minutes that a plan uses" (season: Season) {
  board = season.board()
  for day in board.bookings.evenings.keys() {
    plan = next_plan(board, board.memory(day))
    steps = turns(plan, board.first_routine).flat_map(it => it.steps)
    expect steps.sum(it => Int(it.minutes())) == plan.minutes()
  }
}
