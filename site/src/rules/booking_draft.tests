import ./fixtures { booked, march }

fn on(board: Board, date: Date?) -> BookingDraft { BookingDraft { ..blank(board), date } }

fn days_from(board: Board, today: Int) -> List<Int> {
  board.bookings.upcoming(march(today)).map(it => Int(it.date.day))
}

fn reopened(board: Board, day: Int) -> BookingDraft {
  from_booking(board, board.bookings.upcoming(march(day))[0])
}

test "evenings are listed by date, until their day has passed" {
  board = booked([4, 1, 5, 3])
  expect days_from(board, 1) == [1, 3, 4, 5] and days_from(board, 4) == [4, 5]
  expect board.bookings.upcoming(march(1))[0].evening == Evening { minutes: 90, absent: Set() }
}

test "a booking is refused with its reason" {
  board = booked([1, 3, 4])
  expect on(board, none).problem(board, march(1)) == "Give the date of the evening."
  expect on(board, Date.of(2027, 2, 28)).problem(board, march(1)) == "That date has passed."
  expect on(board, march(6)).problem(board, march(1)) == "That date is after the show."
  expect on(board, march(3)).problem(board, march(1)) == "That date already has an evening."
  odd = BookingDraft { ..on(board, march(2)), evening: Evening { minutes: 17 } }
  expect odd.problem(board, march(1)) == "Give the minutes in fives."
}

test "a 21st evening is refused, but one of 20 can be moved, and one that has passed makes room" {
  var board = booked(List.filled_by(20, at => at + 1), show: 31)
  expect on(board, march(25)).problem(board, march(1))
    == "You can book up to 20 evenings. Remove one first."
  BookingDraft { ..reopened(board, 20), date: march(24) }.save(edit board, march(1))
  on(board, march(25)).save(edit board, march(2))
  expect days_from(board, 18) == [18, 19, 24, 25] and days_from(board, 2).size == 20
}

test "an evening can't be moved onto another, or be left after the show" {
  var board = booked([1, 3, 4])
  expect BookingDraft { ..reopened(board, 4), date: march(3) }.problem(board, march(1))
    == "That date already has an evening."
  board.show.date = march(3)
  expect reopened(board, 4).problem(board, march(1)) == "That date is after the show."
  expect BookingDraft { ..reopened(board, 4), date: march(2) }.problem(board, march(1)) is none
}

test "a form or a removal is refused once its booking has changed, or the board been replaced" {
  var board = booked([3])
  (opened, fresh) = (reopened(board, 3), on(board, march(2)))
  BookingDraft { ..opened, evening: Evening { minutes: 30 } }.save(edit board, march(1))
  expect opened.problem(board, march(1)) == changed_elsewhere
  board.bookings.cancel(opened.original else panic("it was booked"))
  expect days_from(board, 1) == [3] and fresh.problem(board, march(1)) is none
  board.edition += 1
  expect fresh.problem(board, march(1)) == changed_elsewhere
}
