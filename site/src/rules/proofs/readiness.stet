part of readiness

spec fn are_alike(one: Lineup, other: Lineup) -> Bool {
  one.pins == other.pins
    and every dancer: DancerId { one.available.has(dancer) == other.available.has(dancer) }
}

proof fn order_of_ticks_is_ignored(
  routines: [Routine],
  one: Lineup,
  other: Lineup,
  memory: Memory,
) {
  require are_alike(one, other)
  claim performable_seconds(routines, one, memory) == performable_seconds(routines, other, memory)

  prove every routine in routines {
    can_perform(routine, one, memory) == can_perform(routine, other, memory)
  } by {
    casts_carry_over(routine, one, other, memory)
    casts_carry_over(routine, other, one, memory)
  }
}

proof fn casts_carry_over(routine: Routine, from: Lineup, to: Lineup, memory: Memory) {
  require are_alike(from, to)
  claim every dancers: List<DancerId> {
    if is_cast(dancers, routine, from, memory, :fresh) {
      is_cast(dancers, routine, to, memory, :fresh)
    }
  }

  prove every part: PartId { from.pins.get(part) == to.pins.get(part) }
}

// One of `stake`'s two trials is like the lineup, and the other is like it with the tick changed.
proof fn trials_stand_for_ticks(
  routines: [Routine],
  lineup: Lineup,
  ticked_in: Lineup,
  ticked_out: Lineup,
  memory: Memory,
  dancer: DancerId,
) {
  spec is_in = lineup.available.has(dancer)
  spec as_is = if is_in { ticked_in } else { ticked_out }
  spec toggled = if is_in { ticked_out } else { ticked_in }

  require are_alike(as_is, lineup) and is_toggled(lineup, toggled, dancer)

  claim performable_seconds(routines, as_is, memory)
    == performable_seconds(routines, lineup, memory)
  claim every ticked: Lineup {
    if is_toggled(lineup, ticked, dancer) {
      performable_seconds(routines, ticked, memory)
        == performable_seconds(routines, toggled, memory)
    }
  } by {
    order_of_ticks_is_ignored(routines, toggled, ticked, memory)
  }

  order_of_ticks_is_ignored(routines, as_is, lineup, memory)
}

spec fn is_priced(
  costs: [List<Size?>],
  dancers: [DancerId],
  routine: Routine,
  memory: Memory,
) -> Bool {
  costs.size == routine.parts.size and every at, row in costs {
    row.size == dancers.size and every position in 0..row.size {
      if row[position] is some(cost) {
        cost == memory.grip(dancers[position], routine.parts[at].id).drill_minutes
      }
    }
  }
}

spec fn are_at(picks: [DancerId?], positions: [Int?], dancers: [DancerId]) -> Bool {
  picks.size == positions.size and every at in 0..picks.size {
    match positions[at] {
      some(position) => 0 <= position < dancers.size and picks[at] == dancers[position]
      none => picks[at] is none
    }
  }
}

spec fn position_of(pick: DancerId?, dancers: [DancerId]) -> Int? {
  Int(try dancers.find(try pick))
}

spec fn positions_of(picks: [DancerId?], dancers: [DancerId]) -> [Int?] {
  claim if every pick in picks {
    if pick is some(dancer) { dancers.has(dancer) }
  } {
    are_at(picks, result, dancers)
  }

  picks.map(pick => position_of(pick, dancers))
}

proof fn positions_stand_for_dancers(
  costs: [List<Size?>],
  dancers: [DancerId],
  positions: [Int?],
  picks: [DancerId?],
  routine: Routine,
  memory: Memory,
) {
  require is_priced(costs, dancers, routine, memory) and assignment.is_allowed(costs, positions)
  require are_at(picks, positions, dancers)
  claim assignment.gaps(positions) == gaps(picks)
  claim assignment.cost_of(costs, positions) == drilling(picks, routine, memory)

  sum_same(
    range_list(0, picks.size),
    at => assignment.paid(costs[at], positions[at]),
    at => drill_for(picks[at], routine.parts[at].id, memory),
  )
}

spec fn is_shown_cast(
  picks: [DancerId?],
  routine: Routine,
  lineup: Lineup,
  memory: Memory,
) -> Bool {
  is_partial_cast(
    picks,
    routine,
    lineup,
    (dancer, part) => can_stand_in(dancer, part, lineup, memory),
  )
}

spec fn is_fullest(picks: [DancerId?], routine: Routine, lineup: Lineup, memory: Memory) -> Bool {
  is_shown_cast(picks, routine, lineup, memory) and every rival: List<DancerId?> {
    if is_shown_cast(rival, routine, lineup, memory) { gaps(picks) <= gaps(rival) }
  }
}

// A pinned dancer can't be in any other part, so a cast that left theirs empty could be fuller.
proof fn pins_are_filled(picks: [DancerId?], routine: Routine, lineup: Lineup, memory: Memory) {
  require is_fullest(picks, routine, lineup, memory)
  claim every at, part in routine.parts {
    if lineup.pinned(part.id) is some(holder) and is_pinned_only_at(at, holder, routine, lineup) {
      picks[at] == holder
    }
  } by {
    if lineup.pinned(part.id) is some(holder) and picks[at] is none {
      prove is_shown_cast(picks.with_item_at(at, holder), routine, lineup, memory)
    }
  }
}

proof fn a_whole_cast_is_found(
  picks: [DancerId?],
  routine: Routine,
  lineup: Lineup,
  memory: Memory,
) {
  require is_fullest(picks, routine, lineup, memory)
  claim every dancers: List<DancerId> {
    if is_cast(dancers, routine, lineup, memory, :rusty) {
      every at in 0..picks.size {
        picks[at] is some(dancer) and memory.grip(dancer, routine.parts[at].id) != :unknown
      }
    }
  } by {
    whole = dancers.map(dancer => some(dancer))
    prove is_shown_cast(whole, routine, lineup, memory)
  }
}

// How many steps ago a walk round the parts, which is now at one position, last left another.
spec fn steps_back(now: Int, other: Int, parts: Int) -> Int {
  if other < now { now - other } else { now - other + parts }
}

// The same parts are filled, and none of them needs more drilling.
spec fn is_no_worse(now: [DancerId?], was: [DancerId?], routine: Routine, memory: Memory) -> Bool {
  now.size == was.size == routine.parts.size and every at, part in routine.parts {
    (now[at] is none) == (was[at] is none)
      and drill_for(now[at], part.id, memory) <= drill_for(was[at], part.id, memory)
  }
}

proof fn no_worse_is_as_quick(
  now: [DancerId?],
  was: [DancerId?],
  routine: Routine,
  memory: Memory,
) {
  require is_no_worse(now, was, routine, memory)
  claim gaps(now) == gaps(was) and drilling(now, routine, memory) <= drilling(was, routine, memory)
}
