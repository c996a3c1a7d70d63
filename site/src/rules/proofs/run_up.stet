part of run_up

// The trial has the board's show and lineup, and its bookings from that day on.
spec fn is_as_booked_from(day: Int, trial: Board, board: Board) -> Bool {
  trial.show == board.show and identical(trial.lineup, board.lineup) and every date: Date {
    date.day_number() < day
      or trial.bookings.evenings.get(date) == board.bookings.evenings.get(date)
  }
}

proof fn free_days_change_nothing(board: Board, trial: Board, first: Int, from: Int, until: Int) {
  require first <= from <= until and identical(trial, lived(board, first, from))
  require every date: Date {
    if from <= date.day_number() < until { planned_evening(trial, date) is none }
  }

  claim identical(trial, lived(board, first, until))
  decreases until - from

  if from < until {
    free_days_change_nothing(board, trial, first, from, until - 1)
  }
}
