// A small crew for the tests of the rules. Today is March 20, and a sharp run lasts 14 days.
import time { Date }
import ./crew { DancerId, Part, PartId, Routine, RoutineId, Stage }
import ./logbook { Rehearsal, RehearsalId, Run }
import ./memory { Memory }

pub const thabo = DancerId(1)
pub const lerato = DancerId(2)
pub const sipho = DancerId(3)
pub const lead = PartId(10)
pub const wing = PartId(11)

pub fn march(day: Int) -> Date { Date.of(2027, 3, day) else panic("March has no such day") }

pub fn duet(marked: Stage) -> Routine {
  parts: List<Part> = [Part { id: lead, name: "Lead" }, Part { id: wing, name: "Wing" }]
  Routine { id: RoutineId(20), name: "Duet", length: 150, parts, marked }
}

fn ran(dancer: DancerId, part: PartId, day: Int) -> Rehearsal {
  runs: List<Run> = [Run { dancer, part, outcome: :sharp }]
  Rehearsal { id: RehearsalId(day), date: march(day), attended: [dancer], runs }
}

pub fn fresh(dancer: DancerId, part: PartId) -> Rehearsal { ran(dancer, part, 19) }
pub fn rusty(dancer: DancerId, part: PartId) -> Rehearsal { ran(dancer, part, 1) }

pub fn memory_of(log: [Rehearsal]) -> Memory { Memory(log, march(20), march(20), 14) }
