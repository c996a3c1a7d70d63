// Plans one booked evening. Unlike any other, it can have a routine first, and starts.
import ./crew { DancerId, PartId, Routine, RoutineId }
import ./lineup { Lineup }
import ./matching
import ./memory { Memory }
import ./names { name_key }
import ./planner { Call, Evening, Plan, Practice, Start }
import ./readiness

pub fn plan(
  routines: [Routine],
  first: RoutineId?,
  lineup: Lineup,
  memory: Memory,
  evening: Evening,
  is_last: Bool,
) -> Plan {
  claim result.minutes() <= evening.minutes
  claim if is_last { result.starts.is_empty() }

  var lead = planner.plan(routines.filter(it => it.id == first), lineup, memory, evening)
  if not is_last {
    lead.starts = starts_on(lead.left_out, lineup, memory, evening.minutes - lead.minutes())
  }

  spent = lead.minutes()
  var rest = planner.plan(routines.filter(it => it.id != first), lineup, memory, evening, spent)
  if not is_last {
    rest.starts = starts_on(rest.left_out, lineup, memory, evening.minutes - spent - rest.minutes())
  }

  Plan {
    chosen: lead.chosen + rest.chosen,
    left_out: lead.left_out + rest.left_out,
    blocked: lead.blocked + rest.blocked,
    starts: lead.starts + rest.starts,
  }
}

fn starts_on(practices: [Practice], lineup: Lineup, memory: Memory, minutes: Size) -> List<Start> {
  claim result.sum(it => it.minutes()) <= minutes

  in_turn = practices.sorted_by(it => (it.minutes, -it.routine.length, name_key(it.routine.name)))
  var starts = List<Start>(), left: Size = minutes
  for practice in in_turn {
    start = start_on(practice, lineup, memory, left)
    left -= start.minutes()
    if not start.drills.is_empty() { starts.push(start) }
  }

  starts
}

fn start_on(practice: Practice, lineup: Lineup, memory: Memory, minutes: Size) -> Start {
  claim result.routine == practice.routine and 0 <= result.minutes() <= minutes

  routine = practice.routine
  in_turn = practice.calls.filter(it => it.grip == :unknown)
    + practice.calls.filter(it => it.grip == :rusty)
  var start = Start { routine, drills: [] }
  for drill in in_turn {
    longer = Start { routine, drills: start.drills + [drill] }
    if longer.minutes() <= minutes and not would_be_ready(longer, lineup, memory) { start = longer }
  }

  start
}

pub fn is_drilled(start: Start, dancer: DancerId, part: PartId) -> Bool {
  start.drills.any(drill => drill.dancer == dancer and drill.part.id == part)
}

// The routine is marked ready, and has a cast who are each fresh or drilled.
pub spec fn makes_ready(start: Start, lineup: Lineup, memory: Memory) -> Bool {
  start.routine.marked == :ready and any dancers: List<DancerId> {
    readiness.is_cast(dancers, start.routine, lineup, memory, :unknown)
      and every at, dancer in dancers {
        part = start.routine.parts[at].id
        memory.grip(dancer, part) == :fresh or is_drilled(start, dancer, part)
      }
  }
}

fn would_be_ready(start: Start, lineup: Lineup, memory: Memory) -> Bool {
  claim result == makes_ready(start, lineup, memory)

  routine = start.routine
  if routine.marked != :ready { return false }
  options = routine.parts.map(part => lineup.dancers().filter(dancer => {
    lineup.allows(routine, part.id, dancer)
      and (memory.grip(dancer, part.id) == :fresh or is_drilled(start, dancer, part.id))
  }))

  matching.fill(options) is :filled(_)
}
