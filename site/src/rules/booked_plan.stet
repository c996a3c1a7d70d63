// Plans one booked evening. Unlike any other, it can have a routine first, and starts.
import ./crew { DancerId, PartId, Routine, RoutineId }
import ./evening { Evening }
import ./lineup { Lineup }
import ./matching
import ./memory { Memory }
import ./names { sort_key }
import ./planner { Call, Plan, Practice, Start, drill_time }
import ./readiness

part proofs/booked_plan

// It doesn't run over, and calls nobody who can't come or isn't in the show.
pub spec fn keeps_to(planned: Plan, evening: Evening, lineup: Lineup) -> Bool {
  planned.time_taken() <= evening.minutes
    and (every practice in planned.chosen { can_all_come(practice.calls, evening, lineup) })
    and every start in planned.starts { can_all_come(start.drills, evening, lineup) }
}

pub spec fn can_all_come(calls: [Call], evening: Evening, lineup: Lineup) -> Bool {
  every call in calls {
    lineup.available.has(call.dancer) and not evening.absent.has(call.dancer)
  }
}

// Each practice gets a different routine ready, and no start does.
pub spec fn is_workable(
  planned: Plan,
  routines: [Routine],
  lineup: Lineup,
  memory: Memory,
  evening: Evening,
) -> Bool {
  (if routines.all_distinct(it => it.id) {
    planned.chosen.all_distinct(it => it.routine)
      and planned.starts.all_distinct(it => it.practice.routine)
  })
    and (every practice in planned.chosen {
      routines.has(practice.routine)
        and not readiness.can_perform(practice.routine, lineup, memory)
        and practice.is_workable(lineup, memory, evening)
    })
    and every start in planned.starts {
      routines.has(start.practice.routine)
        and not start.drills.is_empty()
        and (every drill in start.drills { start.practice.routine.parts.has(drill.part) })
        and not makes_ready(start, lineup, memory)
    }
}

// It has only drills of its practice, and none for a dancer who is fresh.
spec fn keeps_to_its_practice(start: Start) -> Bool {
  every drill in start.drills { start.practice.calls.has(drill) and drill.grip != :fresh }
}

pub fn plan(
  routines: [Routine],
  first: RoutineId?,
  lineup: Lineup,
  memory: Memory,
  evening: Evening,
  is_last: Bool,
) -> Plan {
  claim keeps_to(result, evening, lineup)
  claim is_workable(result, routines, lineup, memory, evening)
  claim every practice in result.practices() { practice.settles_ties(lineup, memory, evening) }

  claim if is_last { result.starts.is_empty() }
  claim every start in result.starts { keeps_to_its_practice(start) }

  lead = fill(routines.filter(it => it.id == first), lineup, memory, evening, 0, is_last)
  rest =
    fill(routines.filter(it => it.id != first), lineup, memory, evening, lead.minutes(), is_last)
  Plan {
    chosen: lead.chosen + rest.chosen,
    starts: lead.starts + rest.starts,
    waiting: lead.waiting + rest.waiting,
    blocked: lead.blocked + rest.blocked,
    is_last_evening: is_last,
  }
}

// Gives the minutes that aren't yet spent to whole practices, and any still left to starts.
fn fill(
  routines: [Routine],
  lineup: Lineup,
  memory: Memory,
  evening: Evening,
  spent: Size,
  is_last: Bool,
) -> Plan {
  proved require spent <= evening.minutes
  claim keeps_to(result, evening, lineup) and 0 <= result.time_taken() <= evening.minutes - spent
  claim is_workable(result, routines, lineup, memory, evening)
  claim every practice in result.practices() { practice.settles_ties(lineup, memory, evening) }

  claim if is_last { result.starts.is_empty() }
  claim every start in result.starts { keeps_to_its_practice(start) }

  whole = planner.plan(routines, lineup, memory, evening, spent)
  proof offers_are_workable(whole, routines, lineup, memory, evening)
  if is_last { return whole }
  left = evening.minutes - spent - whole.minutes()
  starts = starts_on(whole.waiting, lineup, memory, left)
  waiting = whole.waiting.filter(it => starts.all(start => start.practice != it))
  Plan { ..whole, starts, waiting }
}

fn starts_on(practices: [Practice], lineup: Lineup, memory: Memory, minutes: Size) -> List<Start> {
  claim 0 <= result.sum(it => drill_time(it.drills)) <= minutes
  claim if practices.all_distinct(it => it.routine) {
    result.all_distinct(it => it.practice.routine)
  }

  claim every start in result {
    not start.drills.is_empty()
      and not makes_ready(start, lineup, memory)
      and keeps_to_its_practice(start)
      and practices.has(start.practice)
  }

  in_turn = practices.sorted_by(it => (it.minutes, -it.routine.length, sort_key(it.routine.name)))
  var starts = List<Start>(), left: Size = minutes
  for at, practice in in_turn {
    invariant starts.sum(it => drill_time(it.drills)) == minutes - left and left <= minutes
    invariant every start in starts {
      not start.drills.is_empty()
        and not makes_ready(start, lineup, memory)
        and keeps_to_its_practice(start)
        and any done in 0..at { start.practice == in_turn[done] }
    }

    start = start_on(practice, lineup, memory, left)
    if start.drills.is_empty() { continue }
    left -= start.minutes()
    starts.push(start)
  }

  starts
}

fn start_on(practice: Practice, lineup: Lineup, memory: Memory, minutes: Size) -> Start {
  claim result.practice == practice and keeps_to_its_practice(result)
  claim 0 <= drill_time(result.drills) <= minutes
  claim result.drills.is_empty() or not makes_ready(result, lineup, memory)

  in_turn = practice.calls.filter(it => it.grip == :unknown)
    + practice.calls.filter(it => it.grip == :rusty)
  var start = Start { practice, drills: [] }
  for drill in in_turn {
    start.drills.push(drill)
    if start.minutes() > minutes or would_be_ready(start, lineup, memory) { _ = start.drills.pop() }
  }

  start
}

pub fn is_drilled(start: Start, dancer: DancerId, part: PartId) -> Bool {
  start.drills.any(drill => drill.dancer == dancer and drill.part.id == part)
}

// The routine is marked ready, and has a cast who are each fresh or drilled.
pub spec fn makes_ready(start: Start, lineup: Lineup, memory: Memory) -> Bool {
  start.practice.routine.marked == :ready and any dancers: List<DancerId> {
    readiness.is_cast(dancers, start.practice.routine, lineup, memory, :unknown)
      and every at, dancer in dancers {
        part = start.practice.routine.parts[at].id
        memory.grip(dancer, part) == :fresh or is_drilled(start, dancer, part)
      }
  }
}

fn would_be_ready(start: Start, lineup: Lineup, memory: Memory) -> Bool {
  claim result == makes_ready(start, lineup, memory)

  routine = start.practice.routine
  if routine.marked != :ready { return false }
  options = routine.parts.map(part => lineup.dancers().filter(dancer => {
    lineup.allows(routine, part.id, dancer)
      and (memory.grip(dancer, part.id) == :fresh or is_drilled(start, dancer, part.id))
  }))

  matching.fill(options) is :filled(_)
}
