// What the tests start from: a small crew, for whom today is March 20 and a sharp run lasts 14
// days, and the sample crew with evenings booked.
import time { Date }
import ../sample
import ./board { Board }
import ./booking_draft { BookingDraft }
import ./crew { DancerId, Part, PartId, Routine, RoutineId, Stage }
import ./lineup { Lineup }
import ./logbook { Rehearsal, RehearsalId, Run }
import ./memory { Memory }

pub const thabo = DancerId(1)
pub const lerato = DancerId(2)
pub const sipho = DancerId(3)
pub const lead = PartId(10)
pub const wing = PartId(11)

pub fn march(day: Int) -> Date { Date.of(2027, 3, day) else panic("March has no such day") }

pub fn everyone() -> Lineup { Lineup { available: Set.of([thabo, lerato, sipho]) } }

pub fn duet(marked: Stage) -> Routine {
  parts: List<Part> = [Part { id: lead, name: "Lead" }, Part { id: wing, name: "Wing" }]
  Routine { id: RoutineId(20), name: "Duet", length: 150, parts, marked }
}

fn ran(dancer: DancerId, part: PartId, day: Int) -> Rehearsal {
  runs: List<Run> = [Run { dancer, part, outcome: :sharp }]
  Rehearsal { id: RehearsalId(day), date: march(day), attended: [dancer], runs }
}

pub fn fresh(dancer: DancerId, part: PartId) -> Rehearsal { ran(dancer, part, 19) }
pub fn rusty(dancer: DancerId, part: PartId) -> Rehearsal { ran(dancer, part, 1) }

pub fn memory_of(log: [Rehearsal]) -> Memory { Memory(log, march(20), march(20), 14) }

// The sample crew on March 1, with its show and its evenings on these days of March.
pub fn booked(days: [Int], show: Int = 5) -> Board {
  var board = sample.crew(march(1))
  board.show.date = march(show)
  for day in days {
    BookingDraft { ..booking_draft.blank(board), date: march(day) }.save(edit board, march(1))
  }

  board
}
