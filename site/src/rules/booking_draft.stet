// An evening while it's being booked or changed.
import time { Date }
import ./board { Board }
import ./bookings { Booking, max_bookings }
import ./edition { Edition, changed_elsewhere }
import ./evening { Evening }

pub data BookingDraft {
  // The edition of the board whose dancers it names.
  edition: Edition,
  // The booking as it was when the form was opened, or none for a new one.
  original: Booking? = none,
  date: Date? = none,
  evening: Evening = Evening {},
}

pub fn blank(board: Board) -> BookingDraft { BookingDraft { edition: Edition(board) } }

pub fn from_booking(board: Board, booking: Booking) -> BookingDraft {
  BookingDraft {
    edition: Edition(board),
    original: booking,
    date: booking.date,
    evening: booking.evening,
  }
}

fn BookingDraft.is_up_to_date(self, board: Board) -> Bool {
  @edition.matches(board) and (@original.map(it => board.bookings.has(it)) else true)
}

// Says what has to be put right before this can be saved.
pub fn BookingDraft.problem(self, board: Board, today: Date) -> Text? {
  if not @is_up_to_date(board) { return changed_elsewhere }

  date = @date else return "Give the date of the evening."
  if date < today { return "That date has passed." }
  if board.show.date is some(show) and date > show { return "That date is after the show." }
  if @evening.minutes % 5 != 0 { return "Give the minutes in fives." }

  others = board.bookings.upcoming(today).filter(it => it.date != @original?.date)
  if others.any(it => it.date == date) { return "That date already has an evening." }
  if others.size >= max_bookings {
    return "You can book up to {max_bookings} evenings. Remove one first."
  }

  none
}

pub fn BookingDraft.save(self, edit board: Board, today: Date) {
  require @problem(board, today) is none

  // It's booked as the form has it, on a day from today to the show's.
  claim @date is some(date)
    and board.bookings.has(Booking { date, evening: @evening })
    and today <= date <= (board.show.date else date)

  // It writes over no evening that's still to come, but the one that its form was opened with.
  claim every was: Booking {
    if was.date >= today and (old board.bookings).has(was) {
      board.bookings.has(was) or was == @original
    }
  }

  // Today's total goes by nothing but these.
  claim identical(board.log, old board.log) and identical(board.routines, old board.routines)
  claim identical(board.lineup, old board.lineup) and board.show == old board.show

  date = @date else panic("a draft with no date can't be saved")
  if @original is some(original) { board.bookings.cancel(original) }
  board.bookings.add(Booking { date, evening: @evening }, today)
}
