// Plans every booked evening up to the show. It logs each on a copy of the board, through the same
// form as the captain would, so the next is planned just as "Next rehearsal" will be on its day.
import time { Date }
import ./board { Board }
import ./bookings { Booking }
import ./crew { Routine }
import ./memory { Memory }
import ./planner { Evening, Plan }
import ./readiness
import ./rehearsal_draft

pub data PlannedEvening { booking: Booking, plan: Plan }

// What a routine would still need on the day of the show: a practice with everyone, or a cast.
pub type Need = minutes(Size) | dancers(Size)
pub data LeftOut { routine: Routine, need: Need }

// The promise is the seconds that are ready on the day of the show, if every evening goes sharp.
pub data RunUp { evenings: List<PlannedEvening>, promise: Int, left_out: List<LeftOut> }

// Returns none if the show is undated or over.
pub fn plan(board: Board, today: Date) -> RunUp? {
  show = try board.show.date
  if show < today { return none }

  var trial = copy board, evenings = List<PlannedEvening>()
  for booking in board.bookings.upcoming(today).filter(it => it.date <= show) {
    planned = trial.next_plan(trial.memory(booking.date))
    trial = gone_sharp(trial, planned, booking.date)
    evenings.push(PlannedEvening { booking, plan: planned })
  }

  memory = trial.memory(show)
  promise = readiness.ready_seconds(trial.routines, trial.lineup, memory)
  RunUp { evenings, promise, left_out: left_out_of(trial, memory) }
}

// "Log this rehearsal", and then "Save rehearsal". An empty plan has nothing to log.
fn gone_sharp(take board: Board, planned: Plan, day: Date) -> Board {
  if not planned.is_empty() {
    rehearsal_draft.from_plan(board, planned, day).save(edit board, day)
  }

  board
}

fn left_out_of(board: Board, memory: Memory) -> List<LeftOut> {
  board.routines
    .filter(routine => readiness.stage(routine, board.lineup, memory) != :ready)
    .map(routine => LeftOut { routine, need: need_of(routine, board, memory) })
}

fn need_of(routine: Routine, board: Board, memory: Memory) -> Need {
  practice = planner.practice_for(routine, board.lineup, memory, Evening {})
  if practice is some(quickest) { :minutes(quickest.minutes) } else { :dancers(routine.parts.size) }
}
