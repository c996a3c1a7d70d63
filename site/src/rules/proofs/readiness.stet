part of readiness

spec fn are_alike(one: Lineup, other: Lineup) -> Bool {
  one.pins == other.pins
    and every dancer: DancerId { one.available.has(dancer) == other.available.has(dancer) }
}

proof fn order_of_ticks_is_ignored(
  routines: [Routine],
  one: Lineup,
  other: Lineup,
  memory: Memory,
) {
  require are_alike(one, other)
  claim performable_seconds(routines, one, memory) == performable_seconds(routines, other, memory)

  prove every routine in routines {
    can_perform(routine, one, memory) == can_perform(routine, other, memory)
  } by {
    casts_carry_over(routine, one, other, memory)
    casts_carry_over(routine, other, one, memory)
  }
}

proof fn casts_carry_over(routine: Routine, from: Lineup, to: Lineup, memory: Memory) {
  require are_alike(from, to)
  claim every dancers: List<DancerId> {
    if is_cast(dancers, routine, from, memory, :fresh) {
      is_cast(dancers, routine, to, memory, :fresh)
    }
  }

  prove every part: PartId { from.pins.get(part) == to.pins.get(part) }
  prove every part: PartId {
    every dancer: DancerId {
      from.allows(routine, part, dancer) == to.allows(routine, part, dancer)
    }
  }
}

// One of `stake`'s two trials is like the lineup, and the other is like it with the tick changed.
proof fn trials_stand_for_ticks(
  routines: [Routine],
  lineup: Lineup,
  ticked_in: Lineup,
  ticked_out: Lineup,
  memory: Memory,
  dancer: DancerId,
) {
  spec is_in = lineup.available.has(dancer)
  spec as_is = if is_in { ticked_in } else { ticked_out }
  spec toggled = if is_in { ticked_out } else { ticked_in }

  require are_alike(as_is, lineup) and is_toggled(lineup, toggled, dancer)

  claim performable_seconds(routines, as_is, memory)
    == performable_seconds(routines, lineup, memory)
  claim every ticked: Lineup {
    if is_toggled(lineup, ticked, dancer) {
      performable_seconds(routines, ticked, memory)
        == performable_seconds(routines, toggled, memory)
    }
  } by {
    order_of_ticks_is_ignored(routines, toggled, ticked, memory)
  }

  order_of_ticks_is_ignored(routines, as_is, lineup, memory)
}
