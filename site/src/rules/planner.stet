// Proposes the rehearsal that would add the most to the show, and still fits the evening.
import ./crew { DancerId, Part, PartId, Routine, Stage }
import ./evening { Evening }
import ./knapsack { Item }
import ./lineup { Lineup }
import ./matching
import ./memory { Grip, Memory }
import ./readiness
import ./water_break { BreakMinutes }

part proofs/planner

pub data Call { part: Part, dancer: DancerId, grip: Grip }

// What it takes to get one routine ready. Each rusty or new part is drilled, and then it's run.
pub data Practice { routine: Routine, calls: List<Call>, minutes: Size }

// Why no practice this evening can get a routine ready.
pub type Obstacle = too_few_dancers | absent(List<DancerId>)
pub data Blocked { routine: Routine, obstacle: Obstacle }

// Some of the drills of a practice that doesn't fit, with no run-throughs.
pub data Start { practice: Practice, drills: List<Call> }

pub fn Start.minutes(self) -> Int {
  claim result == drill_time(@drills)

  @drills.sum(drill => Int(drill.grip.drill_minutes))
}

pub spec fn drill_time(drills: [Call]) -> Int { drills.sum(it => Int(it.grip.drill_minutes)) }

// Each routine that isn't ready is in one of these four lists.
pub data Plan {
  // In order of what they add, with the most first, unless the captain has put a routine first.
  chosen: List<Practice> = [],
  // Only a booked evening has these.
  starts: List<Start> = [],
  // The practices that get no time at all.
  waiting: List<Practice> = [],
  blocked: List<Blocked> = [],
  // It's the last evening that's planned before the show, which is why it has no starts.
  is_last_evening: Bool = false,
  // `next_plan` adds this, once the drills and run-throughs are settled.
  break_minutes: BreakMinutes = 0,
}

// Every practice that was worked out, whether it gets all of its time, some or none.
pub spec fn Plan.practices(self) -> [Practice] {
  @chosen + @starts.map(it => it.practice) + @waiting
}

pub fn Plan.is_empty(self) -> Bool { @chosen.is_empty() and @starts.is_empty() }

// Claims go by these two, since a spec's sums can't overflow.
pub spec fn Plan.time_practicing(self) -> Int {
  @chosen.sum(it => Int(it.minutes)) + @starts.sum(it => drill_time(it.drills))
}

pub spec fn Plan.time_taken(self) -> Int { @time_practicing() + @break_minutes }

pub fn Plan.practice_minutes(self) -> Int {
  claim result == @time_practicing()

  @chosen.sum(practice => Int(practice.minutes)) + @starts.sum(start => start.minutes())
}

pub fn Plan.minutes(self) -> Int {
  claim result == @time_taken()

  @practice_minutes() + @break_minutes
}

pub fn Plan.gain(self) -> Int { @chosen.sum(practice => Int(practice.routine.length)) }

// How many times the cast has to run a routine that's marked with this stage.
pub table run_throughs(marked: Stage) -> Size {
  :ready    => 2
  :cleaning => 5
  :learning => 10
}

// This is rounded up to five minutes, which leaves time to breathe between runs.
pub fn running_minutes(routine: Routine) -> Size {
  spec seconds = routine.length * run_throughs(routine.marked)
  claim result % 5 == 0 and (result - 5) * 60 < seconds <= result * 60

  (routine.length * run_throughs(routine.marked)).ceil_div(300) * 5
}

// A fresh dancer can miss the brush-up of a routine that's marked ready. One that's still being
// learned or cleaned needs its whole cast in the room.
pub fn needs_to_come(routine: Routine, grip: Grip) -> Bool {
  routine.marked != :ready or grip != :fresh
}

// These dancers could get the routine ready this evening, given the time. One of them may only be
// absent if they're fresh, and the routine is marked ready.
pub spec fn can_practice(
  dancers: [DancerId],
  routine: Routine,
  lineup: Lineup,
  memory: Memory,
  evening: Evening,
) -> Bool {
  readiness.is_cast(dancers, routine, lineup, memory, :unknown) and every at, dancer in dancers {
    not evening.absent.has(dancer)
      or (routine.marked == :ready and memory.grip(dancer, routine.parts[at].id) == :fresh)
  }
}

pub spec fn minutes_with(dancers: [DancerId], routine: Routine, memory: Memory) -> Int {
  running_minutes(routine) + range_list(0, min(dancers.size, routine.parts.size))
    .sum(at => Int(memory.grip(dancers[at], routine.parts[at].id).drill_minutes))
}

// The calls are of just those dancers who can come, each for their own part.
pub spec fn are_calls_of(
  calls: [Call],
  dancers: [DancerId],
  routine: Routine,
  memory: Memory,
  evening: Evening,
) -> Bool {
  dancers.size <= routine.parts.size
    and (every at, dancer in dancers {
      evening.absent.has(dancer) or calls.has(call_of(dancer, routine.parts[at], memory))
    })
    and every call in calls {
      not evening.absent.has(call.dancer)
        and any at, dancer in dancers { call == call_of(dancer, routine.parts[at], memory) }
    }
}

pub spec fn call_of(dancer: DancerId, part: Part, memory: Memory) -> Call {
  Call { part, dancer, grip: memory.grip(dancer, part.id) }
}

// It calls a cast that can get its routine ready, and takes the time that this cast needs.
pub spec fn Practice.is_workable(self, lineup: Lineup, memory: Memory, evening: Evening) -> Bool {
  any dancers: List<DancerId> {
    can_practice(dancers, @routine, lineup, memory, evening)
      and are_calls_of(@calls, dancers, @routine, memory, evening)
      and @minutes == minutes_with(dancers, @routine, memory)
  }
}

pub spec fn Practice.is_quickest(self, lineup: Lineup, memory: Memory, evening: Evening) -> Bool {
  every dancers: List<DancerId> {
    if can_practice(dancers, @routine, lineup, memory, evening) {
      @minutes <= minutes_with(dancers, @routine, memory)
    }
  }
}

// Its cast passes over nobody who could take a part this evening. It's the card's, if that is
// whole, can practice, and is as quick.
pub spec fn Practice.settles_ties(self, lineup: Lineup, memory: Memory, evening: Evening) -> Bool {
  opaque

  any dancers: List<DancerId> {
    can_practice(dancers, @routine, lineup, memory, evening)
      and are_calls_of(@calls, dancers, @routine, memory, evening)
      and passes_over_nobody(dancers.map(it => some(it)), @routine, lineup, memory, evening)
      and every shown: List<DancerId> {
        if readiness.cast(@routine, lineup, memory) returns card
            and shown.map(it => some(it)) == card
            and can_practice(shown, @routine, lineup, memory, evening)
            and minutes_with(shown, @routine, memory) <= @minutes {
          dancers == shown
        }
      }
  }
}

spec fn passes_over_nobody(
  picks: [DancerId?],
  routine: Routine,
  lineup: Lineup,
  memory: Memory,
  evening: Evening,
) -> Bool {
  every at, part in routine.parts {
    every dancer: DancerId {
      if readiness.is_passed_over(dancer, at, picks, routine, lineup, memory) {
        evening.absent.has(dancer)
          and (routine.marked != :ready or memory.grip(dancer, part.id) != :fresh)
      }
    }
  }
}

pub spec fn is_out_of_reach(
  routine: Routine,
  lineup: Lineup,
  memory: Memory,
  evening: Evening,
) -> Bool {
  every dancers: List<DancerId> { not can_practice(dancers, routine, lineup, memory, evening) }
}

pub fn practice_for(
  routine: Routine,
  lineup: Lineup,
  memory: Memory,
  evening: Evening,
) -> Practice? {
  claim if result is some(practice) {
    practice.routine == routine and every call in practice.calls {
      lineup.available.has(call.dancer) and not evening.absent.has(call.dancer)
    }
  }

  claim (result is none) == is_out_of_reach(routine, lineup, memory, evening)
  claim if result is some(practice) {
    practice.is_workable(lineup, memory, evening) and practice.is_quickest(lineup, memory, evening)
  }

  claim if result is some(practice) { practice.settles_ties(lineup, memory, evening) }

  cast = tonights_cast(routine, lineup, memory, evening)
  proof no_cast_is_quicker(cast, routine, lineup, memory, evening)

  var calls = List<Call>()
  spec var dancers = List<DancerId>()
  for at, part in routine.parts {
    invariant dancers.size == at and every done in 0..at { cast[done] == dancers[done] }
    invariant are_calls_of(calls, dancers, routine, memory, evening)
    invariant calls.sum(call => call.grip.drill_minutes) == range_list(0, at)
      .sum(done => readiness.drill_for(cast[done], routine.parts[done].id, memory))

    dancer = try cast[at]
    spec dancers = dancers + [dancer]
    if not evening.absent.has(dancer) {
      calls.push(Call { part, dancer, grip: memory.grip(dancer, part.id) })
    }
  }

  minutes = calls.sum(call => call.grip.drill_minutes) + running_minutes(routine)
  proof drilling_of_a_whole_cast(cast, dancers, routine, memory)
  prove can_practice(dancers, routine, lineup, memory, evening)
    and minutes == minutes_with(dancers, routine, memory)
  proof ties_are_settled(
    Practice { routine, calls, minutes },
    cast,
    dancers,
    lineup,
    memory,
    evening,
  )
  Practice { routine, calls, minutes }
}

// The card's cast if that will do, and otherwise the quickest of those who can be counted on.
fn tonights_cast(
  routine: Routine,
  lineup: Lineup,
  memory: Memory,
  evening: Evening,
) -> List<DancerId?> {
  claim is_tonights_cast(result, routine, lineup, memory, evening)
  claim every rival: List<DancerId?> {
    if is_tonights_cast(rival, routine, lineup, memory, evening) {
      readiness.is_as_quick(result, rival, routine, memory)
    }
  }

  claim passes_over_nobody(result, routine, lineup, memory, evening)
  claim if readiness.cast(routine, lineup, memory) returns card
      and will_do(card, result, routine, lineup, memory, evening) {
    result == card
  }

  quickest = readiness.quickest_cast(routine, lineup, memory, (dancer, part) => {
    can_be_counted_on(dancer, part, routine, memory, evening)
  })

  shown = readiness.cast(routine, lineup, memory)
  will_card_do = can_all_be_counted_on(shown, routine, memory, evening)
    and minutes_to_drill(shown, routine, memory) <= minutes_to_drill(quickest, routine, memory)
  proof a_whole_card_can_practice(shown, routine, lineup, memory, evening)
  if will_card_do { shown } else { quickest }
}

// False if a part is empty.
fn can_all_be_counted_on(
  picks: [DancerId?],
  routine: Routine,
  memory: Memory,
  evening: Evening,
) -> Bool {
  every at, part in routine.parts {
    picks[at] is some(dancer) and can_be_counted_on(dancer, part.id, routine, memory, evening)
  }
}

fn minutes_to_drill(picks: [DancerId?], routine: Routine, memory: Memory) -> Int {
  proved require picks.size == routine.parts.size
  claim result == readiness.drilling(picks, routine, memory)

  var minutes = 0
  for at, part in routine.parts {
    invariant minutes == range_list(0, at)
      .sum(done => readiness.drill_for(picks[done], routine.parts[done].id, memory))

    if picks[at] is some(dancer) { minutes += memory.grip(dancer, part.id).drill_minutes }
  }

  minutes
}

fn can_be_counted_on(
  dancer: DancerId,
  part: PartId,
  routine: Routine,
  memory: Memory,
  evening: Evening,
) -> Bool {
  not (evening.absent.has(dancer) and needs_to_come(routine, memory.grip(dancer, part)))
}

// Some cast could get the routine ready this evening, if these dancers came after all.
spec fn is_in_reach_with(
  comers: [DancerId],
  routine: Routine,
  lineup: Lineup,
  memory: Memory,
  evening: Evening,
) -> Bool {
  any dancers: List<DancerId> {
    readiness.is_cast(dancers, routine, lineup, memory, :unknown) and every at, dancer in dancers {
      comers.has(dancer)
        or not evening.absent.has(dancer)
        or (routine.marked == :ready and memory.grip(dancer, routine.parts[at].id) == :fresh)
    }
  }
}

// Either the lineup has no whole cast at all, or the obstacle names some who can't come. It would
// be enough if they all came, and not if one of them still stayed away.
spec fn Blocked.is_true(self, lineup: Lineup, memory: Memory, evening: Evening) -> Bool {
  has_whole_cast = any dancers: List<DancerId> {
    readiness.is_cast(dancers, @routine, lineup, memory, :unknown)
  }

  is_out_of_reach(@routine, lineup, memory, evening) and match @obstacle {
    :too_few_dancers => not has_whole_cast
    :absent(missed) => has_whole_cast
      and not missed.is_empty()
      and every dancer in missed { evening.absent.has(dancer) and lineup.available.has(dancer) }
      and is_in_reach_with(missed, @routine, lineup, memory, evening)
      and every dancer in missed {
        not is_in_reach_with(missed.filter(it => it != dancer), @routine, lineup, memory, evening)
      }
  }
}

fn obstacle_to(routine: Routine, lineup: Lineup, memory: Memory, evening: Evening) -> Obstacle {
  proved require is_out_of_reach(routine, lineup, memory, evening)
  claim Blocked { routine, obstacle: result }.is_true(lineup, memory, evening)

  if_all_came = practice_for(routine, lineup, memory, Evening {}) else return :too_few_dancers
  missed = if_all_came.calls.map(call => call.dancer).filter(it => evening.absent.has(it))
  proof the_missed_are_enough(if_all_came, missed, lineup, memory, evening)
  :absent(fewest_needed(missed, routine, lineup, memory, evening))
}

// Lets off each of these dancers in turn, if the rest would still be enough.
fn fewest_needed(
  missed: [DancerId],
  routine: Routine,
  lineup: Lineup,
  memory: Memory,
  evening: Evening,
) -> List<DancerId> {
  proved require is_in_reach_with(missed, routine, lineup, memory, evening)
  claim is_in_reach_with(result, routine, lineup, memory, evening)
  claim every dancer in result {
    missed.has(dancer)
      and not is_in_reach_with(result.filter(it => it != dancer), routine, lineup, memory, evening)
  }

  var needed: List<DancerId> = copy missed
  for at, dancer in missed {
    invariant is_in_reach_with(needed, routine, lineup, memory, evening)
    invariant every kept in needed { missed.has(kept) }
    invariant every kept in missed[..at] {
      not needed.has(kept)
        or not is_in_reach_with(needed.filter(it => it != kept), routine, lineup, memory, evening)
    }

    rest = needed.filter(it => it != dancer)
    if are_enough(rest, routine, lineup, memory, evening) { needed = rest }
  }

  needed
}

fn are_enough(
  comers: [DancerId],
  routine: Routine,
  lineup: Lineup,
  memory: Memory,
  evening: Evening,
) -> Bool {
  claim result == is_in_reach_with(comers, routine, lineup, memory, evening)

  options = routine.parts.map(part => lineup.dancers().filter(dancer => {
    lineup.allows(routine, part.id, dancer)
      and (comers.has(dancer) or can_be_counted_on(dancer, part.id, routine, memory, evening))
  }))

  matching.fill(options) is :filled(_)
}

// A routine that some other plan might practice, with any cast.
pub spec data Attempt { routine: Routine, dancers: List<DancerId> }

// Another way to spend the evening, on different routines that aren't ready.
pub spec fn is_rival(
  attempts: [Attempt],
  routines: [Routine],
  lineup: Lineup,
  memory: Memory,
  evening: Evening,
  spent: Int,
) -> Bool {
  attempts.all_distinct(it => it.routine)
    and spent + attempts.sum(it => minutes_with(it.dancers, it.routine, memory)) <= evening.minutes
    and every attempt in attempts {
      routines.has(attempt.routine)
        and not readiness.can_perform(attempt.routine, lineup, memory)
        and can_practice(attempt.dancers, attempt.routine, lineup, memory, evening)
    }
}

// `spent` is how many of the evening's minutes have already gone to another routine.
pub fn plan(
  routines: [Routine],
  lineup: Lineup,
  memory: Memory,
  evening: Evening,
  spent: Size = 0,
) -> Plan {
  proved require spent <= evening.minutes
  claim spent + result.time_taken() <= evening.minutes and result.starts.is_empty()

  // No time goes on a routine that's ready, and nobody is called who can't come or can't perform.
  claim every practice in result.chosen {
    readiness.stage(practice.routine, lineup, memory) != :ready and every call in practice.calls {
      lineup.available.has(call.dancer) and not evening.absent.has(call.dancer)
    }
  }

  // No choice of routines and casts that fits the evening adds more.
  claim every rival: List<Attempt> {
    if is_rival(rival, routines, lineup, memory, evening, spent) {
      rival.sum(it => Int(it.routine.length)) <= result.gain()
    }
  }

  // Each routine that isn't ready is listed once: with its quickest practice, or as out of reach.
  claim is_permutation(
    (result.chosen + result.waiting).map(it => it.routine) + result.blocked.map(it => it.routine),
    routines.filter(it => not readiness.can_perform(it, lineup, memory)),
  )
  claim every practice in result.chosen + result.waiting {
    practice.is_workable(lineup, memory, evening) and practice.is_quickest(lineup, memory, evening)
  }

  claim every practice in result.chosen + result.waiting {
    practice.settles_ties(lineup, memory, evening)
  }

  claim every waiting in result.blocked { waiting.is_true(lineup, memory, evening) }

  // The first practice is the one that adds the most.
  claim every practice in result.chosen {
    practice.routine.length <= result.chosen[0].routine.length
  }

  var practices = List<Practice>(), blocked = List<Blocked>()
  for at, routine in routines {
    invariant is_permutation(
      practices.map(it => it.routine) + blocked.map(it => it.routine),
      routines[..at].filter(it => not readiness.can_perform(it, lineup, memory)),
    )
    invariant every practice in practices {
      practice.is_workable(lineup, memory, evening)
        and practice.is_quickest(lineup, memory, evening)
    }

    invariant every practice in practices { practice.settles_ties(lineup, memory, evening) }
    invariant every waiting in blocked { waiting.is_true(lineup, memory, evening) }

    if readiness.is_ready(routine, lineup, memory) { continue }
    if practice_for(routine, lineup, memory, evening) is some(practice) {
      practices.push(practice)
    } else {
      blocked.push(Blocked { routine, obstacle: obstacle_to(routine, lineup, memory, evening) })
    }
  }

  spec unsorted = practices
  practices.sort_by(practice => (-practice.routine.length, practice.minutes))
  fitted = fit(practices, evening.minutes - spent)
  proof {
    permutation_map(practices, unsorted, it => it.routine)
    permutation_map(fitted.chosen + fitted.waiting, practices, it => it.routine)
    prove is_permutation(
      practices.map(it => it.routine) + blocked.map(it => it.routine),
      routines.filter(it => not readiness.can_perform(it, lineup, memory)),
    )
    no_rival_gains_more(practices, blocked, fitted.gain(), routines, lineup, memory, evening, spent)
  }

  Plan { ..fitted, blocked }
}

fn Practice.item(self) -> Item {
  claim result.minutes == @minutes and result.gain == @routine.length

  Item { minutes: @minutes, gain: @routine.length }
}

fn fit(practices: [Practice], minutes: Size) -> Plan {
  spec offered = practices.map(practice => practice.item())
  claim every practice in result.chosen { practices.has(practice) }
  claim is_permutation(result.chosen + result.waiting, practices)
  claim if is_longest_first(practices) { is_longest_first(result.chosen) }
  claim result.time_taken() <= minutes and result.starts.is_empty()
  claim every others: List<Bool> {
    if others.size == offered.size and knapsack.minutes_of(offered, others) <= minutes {
      knapsack.gain_of(offered, others) <= result.gain()
    }
  }

  items = practices.map(practice => practice.item())
  picks = knapsack.choose(items, minutes)
  var fitted = Plan {}
  for at, practice in practices {
    invariant fitted.chosen.sum(it => Int(it.minutes)) == knapsack.minutes_of(items, picks[..at])
    invariant fitted.chosen.sum(it => Int(it.routine.length))
      == knapsack.gain_of(items, picks[..at])
    invariant is_permutation(fitted.chosen + fitted.waiting, practices[..at])
    invariant if is_longest_first(practices) {
      is_longest_first(fitted.chosen) and every taken in fitted.chosen {
        every later in at..practices.size {
          practices[later].routine.length <= taken.routine.length
        }
      }
    }

    if picks[at] { fitted.chosen.push(practice) } else { fitted.waiting.push(practice) }
  }

  fitted
}
