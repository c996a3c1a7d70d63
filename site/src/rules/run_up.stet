// Plans every booked evening up to the show. It logs each on a copy of the board, through the same
// form as the captain would, so the next is planned just as "Next rehearsal" will be on its day.
import time { Date, DayNumber }
import ./booked_plan
import ./board { Board }
import ./bookings { Booking }
import ./calendar { planned_evening }
import ./crew { Routine }
import ./evening { Evening }
import ./memory { Memory }
import ./next_plan { next_plan }
import ./planner { Plan }
import ./readiness
import ./rehearsal_draft

part proofs/run_up

pub data PlannedEvening { booking: Booking, plan: Plan }

// What a routine would still need on the day of the show: a practice with everyone, or a cast.
pub type Need = minutes(Size) | dancers(Size)
pub data LeftOut { routine: Routine, need: Need }

// The promise is the seconds that are ready on the day of the show, if every evening goes sharp.
pub data RunUp { evenings: List<PlannedEvening>, promise: Int, left_out: List<LeftOut> }

// The board once the days from `from` up to `until` have gone by, not counting `until`. Each day
// that has a planned evening, the captain logs what "Next rehearsal" then shows, all sharp.
spec fn lived(board: Board, from: Int, until: Int) -> Board {
  decreases until - from

  if until <= from { return board }
  before = lived(board, from, until - 1)
  number = DayNumber.of(until - 1) else return before
  night = night_of(before, Date.from_day_number(number)) else return before
  night.after
}

spec fn is_as_on_its_day(evening: PlannedEvening, board: Board, today: Date) -> Bool {
  day = evening.booking.date
  then = lived(board, today.day_number(), day.day_number())
  night_of(then, day) is some(night) and identical(night.plan, evening.plan)
}

// Returns none if the show is undated or over.
pub fn plan(board: Board, today: Date) -> RunUp? {
  claim (result is none)
    == (board.show.date is none or board.show.date is some(show) and show < today)

  // It has just the evenings that are booked from today to the show.
  claim if result is some(planned) and board.show.date is some(show) {
    planned.evenings.map(it => it.booking)
      == board.bookings.upcoming(today).filter(it => it.date <= show)
  }

  // No evening runs over its minutes, or calls anyone who can't come or isn't in the show.
  claim if result is some(planned) {
    every it in planned.evenings {
      booked_plan.keeps_to(it.plan, it.booking.evening, board.lineup)
    }
  }

  // If the days go by like that, each evening has the plan that it was given here.
  claim if result is some(planned) {
    every it in planned.evenings { is_as_on_its_day(it, board, today) }
  }

  // And the total on the day of the show is the promise.
  claim if result is some(planned) and board.show.date is some(show) {
    then = lived(board, today.day_number(), show.day_number() + 1)
    planned.promise == readiness.performable_seconds(then.routines, then.lineup, then.memory(show))
  }

  show = try board.show.date
  if show < today { return none }

  var trial = copy board, evenings = List<PlannedEvening>()
  booked = board.bookings.upcoming(today).filter(it => it.date <= show)
  spec var next = today.day_number()
  for at, booking in booked {
    invariant next
      == if at == 0 { today.day_number() } else { booked[at - 1].date.day_number() + 1 }
    invariant identical(trial, lived(board, today.day_number(), next))
    invariant is_as_booked_from(next, trial, board)
    invariant evenings.map(it => it.booking) == booked[..at]
    invariant every it in evenings { is_as_on_its_day(it, board, today) }

    proof free_days_change_nothing(
      board,
      trial,
      today.day_number(),
      next,
      booking.date.day_number(),
    )
    spec next = booking.date.day_number() + 1
    prove planned_evening(trial, booking.date) == booking.evening
    night = night_of(trial, booking.date) else panic("logging one evening took away another")
    evenings.push(PlannedEvening { booking, plan: night.plan })
    trial = take night.after
  }

  proof free_days_change_nothing(board, trial, today.day_number(), next, show.day_number() + 1)
  memory = trial.memory(show)
  promise = readiness.ready_seconds(trial.routines, trial.lineup, memory)
  RunUp { evenings, promise, left_out: left_out_of(trial, memory) }
}

// What "Next rehearsal" shows on a day, and the board once that has been logged all sharp.
data Night { plan: Plan, after: Board }

// Returns none if no evening is planned for that day. An empty plan has nothing to log.
fn night_of(take board: Board, day: Date) -> Night? {
  spec was = old board
  claim (result is none) == (planned_evening(was, day) is none)
  claim if result is some(night) and planned_evening(was, day) is some(evening) {
    booked_plan.keeps_to(night.plan, evening, was.lineup)
  }

  claim if result is some(night) {
    night.after.show == was.show
      and identical(night.after.lineup, was.lineup)
      and every other: Date {
        other == day or night.after.bookings.evenings.get(other) == was.bookings.evenings.get(other)
      }
  }

  if planned_evening(board, day) is none { return none }
  planned = next_plan(board, board.memory(day))
  if not planned.is_empty() {
    rehearsal_draft.from_plan(board, planned, day).save(edit board, day)
  }

  Night { plan: planned, after: board }
}

fn left_out_of(board: Board, memory: Memory) -> List<LeftOut> {
  board.routines
    .filter(routine => readiness.stage(routine, board.lineup, memory) != :ready)
    .map(routine => LeftOut { routine, need: need_of(routine, board, memory) })
}

fn need_of(routine: Routine, board: Board, memory: Memory) -> Need {
  practice = planner.practice_for(routine, board.lineup, memory, Evening {})
  if practice is some(quickest) { :minutes(quickest.minutes) } else { :dancers(routine.parts.size) }
}
