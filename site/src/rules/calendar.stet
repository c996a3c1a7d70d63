// The days up to the show: which of them have an evening to plan, and what lasts until it.
import time { Date }
import ./board { Board }
import ./crew { Routine }
import ./evening { Evening }
import ./logbook
import ./readiness

// An evening is only planned if it's on or before the day of the show.
pub fn planned_evening(board: Board, day: Date) -> Evening? {
  if board.show.date is some(show) and day <= show {
    board.bookings.evenings.get(day)
  } else {
    none
  }
}

pub fn has_planned_evening_after(board: Board, day: Date) -> Bool {
  board.bookings.evenings.any((date, _) => date > day and planned_evening(board, date) is not none)
}

pub fn next_evening(board: Board, today: Date) -> Evening {
  planned_evening(board, today) else board.evening
}

// Once a sharp run today would last until the show, no routine is ready with a part that will be
// rusty by then. This goes by the log and the show's own date.
pub proof fn ready_parts_last_until_the_show(
  board: Board,
  routine: Routine,
  today: Date,
  show: Date,
) {
  require board.show.date == show
  require 0 <= show.day_number() - today.day_number() <= board.show.fresh_days
  require readiness.stage(routine, board.lineup, board.memory(today)) == :ready

  claim if readiness.cast(routine, board.lineup, board.memory(today)) returns cast {
    every at, part in routine.parts {
      cast[at] is some(dancer)
        and logbook.last_run(board.log, today, dancer, part.id) is some(run)
        and match run.outcome {
          :sharp => show.day_number() - run.date.day_number() <= board.show.fresh_days
          :shaky => 2 * (show.day_number() - run.date.day_number()) <= board.show.fresh_days
          :rough => false
        }
    }
  }
}
