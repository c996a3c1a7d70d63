// Casts a routine from a lineup, and decides which stage it has really reached.
import ./assignment
import ./crew { DancerId, PartId, Routine, Stage }
import ./lineup { Lineup }
import ./matching { Matching }
import ./memory { Grip, Memory }

part proofs/readiness

// Every part has a different dancer, whom the lineup allows there, and who knows it well enough.
pub spec fn is_cast(
  dancers: [DancerId],
  routine: Routine,
  lineup: Lineup,
  memory: Memory,
  needed: Grip,
) -> Bool {
  dancers.size == routine.parts.size
    and dancers.all_distinct(it => it)
    and every at in 0..dancers.size {
      lineup.allows(routine, routine.parts[at].id, dancers[at])
        and memory.grip(dancers[at], routine.parts[at].id).reaches(needed)
    }
}

pub spec fn can_perform(routine: Routine, lineup: Lineup, memory: Memory) -> Bool {
  routine.marked == :ready
    and any dancers: List<DancerId> { is_cast(dancers, routine, lineup, memory, :fresh) }
}

// What the total has to be, without any search.
pub spec fn performable_seconds(routines: [Routine], lineup: Lineup, memory: Memory) -> Int {
  routines.sum(it => if can_perform(it, lineup, memory) { Int(it.length) } else { 0 })
}

// Whoever ran the part last comes first.
fn candidates(
  routine: Routine,
  part: PartId,
  lineup: Lineup,
  memory: Memory,
  needed: Grip,
) -> List<DancerId> {
  claim every dancer: DancerId {
    result.has(dancer)
      == (lineup.allows(routine, part, dancer) and memory.grip(dancer, part).reaches(needed))
  }

  lineup.dancers()
    .filter(
      dancer => memory.grip(dancer, part).reaches(needed) and lineup.allows(routine, part, dancer)
    )
    .sorted_by(dancer => memory.days_since(dancer, part) else 0)
}

fn find_cast(routine: Routine, lineup: Lineup, memory: Memory, needed: Grip) -> Matching<DancerId> {
  claim if result is :filled(dancers) { is_cast(dancers, routine, lineup, memory, needed) }
  claim if result is :stuck(_) {
    every dancers: List<DancerId> { not is_cast(dancers, routine, lineup, memory, needed) }
  }

  matching.fill(routine.parts.map(part => candidates(routine, part.id, lineup, memory, needed)))
}

pub fn is_ready(routine: Routine, lineup: Lineup, memory: Memory) -> Bool {
  claim result == can_perform(routine, lineup, memory)

  routine.marked == :ready and find_cast(routine, lineup, memory, :fresh) is :filled(_)
}

// A routine is never further on than the captain has marked it. A rusty part slides it back to
// cleaning, and a missing one to learning.
pub fn stage(routine: Routine, lineup: Lineup, memory: Memory) -> Stage {
  spec has_fresh_cast = any dancers: List<DancerId> {
    is_cast(dancers, routine, lineup, memory, :fresh)
  }

  spec has_any_cast = any dancers: List<DancerId> {
    is_cast(dancers, routine, lineup, memory, :rusty)
  }

  claim (result == :ready) == (routine.marked == :ready and has_fresh_cast)
  claim (result == :learning) == (routine.marked == :learning or not has_any_cast)

  if is_ready(routine, lineup, memory) { return :ready }
  if routine.marked != :learning and find_cast(routine, lineup, memory, :rusty) is :filled(_) {
    return :cleaning
  }

  :learning
}

// The part at this position has gone to someone, though this dancer comes before them, is allowed
// there, and has no part.
pub spec fn is_passed_over(
  dancer: DancerId,
  at: Int,
  picks: [DancerId?],
  routine: Routine,
  lineup: Lineup,
  memory: Memory,
) -> Bool {
  0 <= at < min(picks.size, routine.parts.size)
    and picks[at] is some(holder)
    and memory.comes_before(dancer, holder, routine.parts[at].id)
    and lineup.allows(routine, routine.parts[at].id, dancer)
    and not picks.has(dancer)
}

// The dancer for each part, or none where a part has to be left empty.
pub fn cast(routine: Routine, lineup: Lineup, memory: Memory) -> List<DancerId?> {
  claim result.size == routine.parts.size

  // Nobody is cast who is away, and nobody has to be in two places at once.
  claim every at in 0..result.size {
    if result[at] is some(dancer) {
      lineup.available.has(dancer) and every other in 0..at { result[other] != dancer }
    }
  }

  // The cast that's shown for a ready routine is one that makes it ready.
  claim if stage(routine, lineup, memory) == :ready {
    every at in 0..result.size {
      result[at] is some(dancer) and memory.grip(dancer, routine.parts[at].id) == :fresh
    }
  }

  // Nobody is sent on stage in a part that the log doesn't show them practicing recently.
  claim if stage(routine, lineup, memory) == :ready {
    every at in 0..result.size {
      result[at] is some(dancer) and memory.has_practiced(dancer, routine.parts[at].id)
    }
  }

  // Nobody takes a part that's pinned to someone else who is in the show.
  claim every at, part in routine.parts {
    if result[at] is some(dancer) and lineup.pins.get(part.id) is some(holder) {
      dancer == holder or not lineup.available.has(holder)
    }
  }

  // A pin holds, unless its dancer is away or is pinned to another of these parts as well.
  claim every at, part in routine.parts {
    if lineup.pinned(part.id) is some(holder) and is_pinned_only_at(at, holder, routine, lineup) {
      result[at] == holder
    }
  }

  // A routine in Cleaning is shown with a whole cast, who have all run their parts.
  claim if stage(routine, lineup, memory) == :cleaning {
    every at in 0..result.size {
      result[at] is some(dancer) and memory.grip(dancer, routine.parts[at].id) != :unknown
    }
  }

  claim is_shown_cast(result, routine, lineup, memory)
  claim every at in 0..result.size {
    every dancer: DancerId {
      not is_passed_over(dancer, at, result, routine, lineup, memory)
    }
  }

  if find_cast(routine, lineup, memory, :fresh) is :filled(dancers) {
    return settled(dancers.map(dancer => some(dancer)), routine, lineup, memory, (_, _) => true)
  }

  picks = quickest_cast(
    routine,
    lineup,
    memory,
    (dancer, part) => can_stand_in(dancer, part, lineup, memory),
  )
  proof {
    pins_are_filled(picks, routine, lineup, memory)
    a_whole_cast_is_found(picks, routine, lineup, memory)
  }

  picks
}

fn can_stand_in(dancer: DancerId, part: PartId, lineup: Lineup, memory: Memory) -> Bool {
  memory.grip(dancer, part) != :unknown or lineup.pinned(part) == dancer
}

spec fn is_pinned_only_at(at: Int, dancer: DancerId, routine: Routine, lineup: Lineup) -> Bool {
  every other, part in routine.parts { other == at or lineup.pins.get(part.id) != dancer }
}

// Each part is empty, or has a different dancer whom the lineup allows and who passes `is_usable`.
pub spec fn is_partial_cast(
  picks: [DancerId?],
  routine: Routine,
  lineup: Lineup,
  is_usable: fn(DancerId, PartId) -> Bool,
) -> Bool {
  picks.size == routine.parts.size and every at in 0..picks.size {
    if picks[at] is some(dancer) {
      lineup.allows(routine, routine.parts[at].id, dancer)
        and is_usable(dancer, routine.parts[at].id)
        and every other in 0..at { picks[other] != dancer }
    }
  }
}

pub spec fn gaps(picks: [DancerId?]) -> Int { picks.count(pick => pick is none) }

// The minutes that it takes to drill each dancer in their part.
pub spec fn drilling(picks: [DancerId?], routine: Routine, memory: Memory) -> Int {
  require picks.size == routine.parts.size

  range_list(0, picks.size).sum(at => drill_for(picks[at], routine.parts[at].id, memory))
}

pub spec fn drill_for(pick: DancerId?, part: PartId, memory: Memory) -> Int {
  if pick is some(dancer) { memory.grip(dancer, part).drill_minutes } else { 0 }
}

// The picks leave fewer parts empty than the rival does, or as many with no more drilling.
pub spec fn is_as_quick(
  picks: [DancerId?],
  rival: [DancerId?],
  routine: Routine,
  memory: Memory,
) -> Bool {
  require picks.size == rival.size == routine.parts.size

  gaps(picks) < gaps(rival)
    or (gaps(picks) == gaps(rival)
      and drilling(picks, routine, memory) <= drilling(rival, routine, memory))
}

// The fullest cast that needs the least drilling, from the dancers who pass `is_usable`.
pub fn quickest_cast(
  routine: Routine,
  lineup: Lineup,
  memory: Memory,
  is_usable: fn(DancerId, PartId) -> Bool,
) -> List<DancerId?> {
  claim is_partial_cast(result, routine, lineup, is_usable)
  claim every rival: List<DancerId?> {
    if is_partial_cast(rival, routine, lineup, is_usable) {
      is_as_quick(result, rival, routine, memory)
    }
  }

  claim every at, part in routine.parts {
    every dancer: DancerId {
      not (is_usable(dancer, part.id)
        and is_passed_over(dancer, at, result, routine, lineup, memory))
    }
  }

  dancers = lineup.dancers()
  costs = routine.parts.map(part => dancers.map(dancer => {
    can_take = is_usable(dancer, part.id) and lineup.allows(routine, part.id, dancer)
    if can_take { some(memory.grip(dancer, part.id).drill_minutes) } else { none }
  }))

  positions = assignment.cheapest(costs)
  picks = positions.map(pick => pick.map(at => dancers[at]))
  proof positions_stand_for_dancers(costs, dancers, positions, picks, routine, memory)
  prove every rival: List<DancerId?> {
    if is_partial_cast(rival, routine, lineup, is_usable) {
      is_as_quick(picks, rival, routine, memory)
    }
  } by {
    theirs = positions_of(rival, dancers)
    positions_stand_for_dancers(costs, dancers, theirs, rival, routine, memory)
    prove assignment.is_as_good(costs, positions, theirs)
  }

  spec cheapest = picks
  best = settled(picks, routine, lineup, memory, is_usable)
  proof no_worse_is_as_quick(best, cheapest, routine, memory)
  best
}

// Goes round the parts, handing each over to a dancer who is free and ran it later, until every
// part has been seen since the last change. It ends, since each change gives one part a later run.
fn settled(
  take picks: List<DancerId?>,
  routine: Routine,
  lineup: Lineup,
  memory: Memory,
  is_usable: fn(DancerId, PartId) -> Bool,
) -> List<DancerId?> {
  proved require is_partial_cast(picks, routine, lineup, is_usable)
  claim is_partial_cast(result, routine, lineup, is_usable)
  claim is_no_worse(result, old picks, routine, memory)
  claim every at, part in routine.parts {
    every dancer: DancerId {
      not (is_usable(dancer, part.id)
        and is_passed_over(dancer, at, result, routine, lineup, memory))
    }
  }

  dancers = lineup.dancers()
  var at = 0, settled_in_a_row = 0
  while settled_in_a_row < picks.size {
    invariant is_partial_cast(picks, routine, lineup, is_usable)
    invariant is_no_worse(picks, old picks, routine, memory) and 0 <= at < picks.size
    invariant every kept, part in routine.parts {
      every dancer: DancerId {
        if steps_back(at, kept, picks.size) <= settled_in_a_row and is_usable(dancer, part.id) {
          not is_passed_over(dancer, kept, picks, routine, lineup, memory)
        }
      }
    }

    if picks[at] is some(holder) {
      part = routine.parts[at].id
      best = foremost(holder, dancers, picks, part, memory, dancer => {
        lineup.allows(routine, part, dancer) and is_usable(dancer, part)
      })

      if best != holder {
        picks[at] = best
        settled_in_a_row = 0
      }
    }

    settled_in_a_row += 1
    at = if at + 1 < picks.size { at + 1 } else { 0 }
  }

  picks
}

// The part's holder, or else a dancer who is free, can take it, and comes before them. No other
// such dancer comes before the result.
fn foremost(
  holder: DancerId,
  dancers: [DancerId],
  picks: [DancerId?],
  part: PartId,
  memory: Memory,
  can_take: fn(DancerId) -> Bool,
) -> DancerId {
  var best = holder
  for tried, dancer in dancers {
    invariant best == holder
      or (not picks.has(best) and can_take(best) and memory.comes_before(best, holder, part))
    invariant every other in dancers[..tried] {
      picks.has(other) or not can_take(other) or not memory.comes_before(other, best, part)
    }

    if not picks.has(dancer) and memory.comes_before(dancer, best, part) and can_take(dancer) {
      best = dancer
    }
  }

  best
}

pub fn ready_seconds(routines: [Routine], lineup: Lineup, memory: Memory) -> Int {
  claim result
    == routines.filter(it => stage(it, lineup, memory) == :ready).sum(it => Int(it.length))
  claim result == performable_seconds(routines, lineup, memory)

  routines.filter(routine => is_ready(routine, lineup, memory)).sum(routine => Int(routine.length))
}

// The second lineup is the first, with only this dancer's tick changed.
spec fn is_toggled(lineup: Lineup, ticked: Lineup, dancer: DancerId) -> Bool {
  ticked.pins == lineup.pins and every other: DancerId {
    (ticked.available.has(other) == lineup.available.has(other)) == (other != dancer)
  }
}

// How many more seconds are ready with this dancer in the lineup than without them.
pub fn stake(routines: [Routine], lineup: Lineup, memory: Memory, dancer: DancerId) -> Int {
  // It's just what the total gains by ticking them in, or loses by ticking them out.
  claim every ticked: Lineup {
    if is_toggled(lineup, ticked, dancer) {
      performable_seconds(routines, ticked, memory) - performable_seconds(routines, lineup, memory)
        == if lineup.available.has(dancer) { -result } else { result }
    }
  }

  var trial = copy lineup
  trial.set_available(dancer, true)
  with_them = ready_seconds(routines, trial, memory)
  spec ticked_in = trial
  trial.set_available(dancer, false)
  proof trials_stand_for_ticks(routines, lineup, ticked_in, trial, memory, dancer)
  with_them - ready_seconds(routines, trial, memory)
}

// A pin costs a routine nothing if it's in another routine, if its dancer is away, or if it names
// the dancer whom a fresh cast has there anyway. This doesn't go by `Lineup.allows`.
pub proof fn only_a_pin_in_the_way_holds_a_routine_back(
  routine: Routine,
  lineup: Lineup,
  memory: Memory,
  dancers: [DancerId],
) {
  require routine.marked == :ready
  require dancers.size == routine.parts.size and dancers.all_distinct(it => it)
  require every at, part in routine.parts {
    lineup.available.has(dancers[at])
      and memory.grip(dancers[at], part.id) == :fresh
      and if lineup.pins.get(part.id) is some(holder) {
        holder == dancers[at] or not lineup.available.has(holder)
      }
  }

  claim stage(routine, lineup, memory) == :ready

  prove is_cast(dancers, routine, lineup, memory, :fresh)
}
