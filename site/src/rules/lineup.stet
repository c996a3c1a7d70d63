// Who is available for the show, and which of them the captain has pinned to a part.
import ./crew { DancerId, PartId, Routine }

pub data Lineup { available: Set<DancerId> = Set(), pins: Map<PartId, DancerId> = Map() }

// These are in the order that they joined, so the order of ticking them off never changes a cast.
pub fn Lineup.dancers(self) -> List<DancerId> {
  claim result.all_distinct(it => it)
  claim every dancer: DancerId { result.has(dancer) == @available.has(dancer) }

  @available.keys().sorted_by(dancer => Int(dancer))
}

pub fn Lineup.set_available(edit self, dancer: DancerId, is_available: Bool) {
  claim every other: DancerId {
    @available.has(other)
      == if other == dancer { is_available } else { (old @available).has(other) }
  }

  claim identical(@pins, old @pins)

  if is_available { @available.add(dancer) } else { @available.swap_remove(dancer) }
}

// A dancer takes one part in a routine, so pinning them lets go of their other pin there.
pub fn Lineup.pin(edit self, routine: Routine, part: PartId, dancer: DancerId) {
  claim identical(@available, old @available) and @pins.get(part) == dancer
  claim every other: PartId {
    was = (old @pins).get(other)
    other == part
      or @pins.get(other) == if was == dancer and routine.has_part(other) { none } else { was }
  }

  @pins.retain((other, pinned) => pinned != dancer or not routine.has_part(other))
  @pins[part] = dancer
}

pub fn Lineup.unpin(edit self, part: PartId) {
  claim identical(@available, old @available) and not @pins.has(part)
  claim every other: PartId { other == part or @pins.get(other) == (old @pins).get(other) }

  _ = @pins.swap_remove(part)
}

pub spec fn Lineup.pins_nobody_twice(self, routines: [Routine]) -> Bool {
  every routine in routines {
    every at, part in routine.parts {
      not @pins.has(part.id)
        or every earlier in 0..at { @pins.get(routine.parts[earlier].id) != @pins.get(part.id) }
    }
  }
}

// Each part has the pin that it had, unless that dancer had an earlier part of its routine too.
pub spec fn Lineup.has_first_pins_of(self, was: Lineup, routines: [Routine]) -> Bool {
  (every routine in routines {
    every at, part in routine.parts {
      pin = was.pins.get(part.id)
      is_first = every earlier in 0..at { was.pins.get(routine.parts[earlier].id) != pin }
      @pins.get(part.id) == if is_first { pin } else { none }
    }
  })
    and every part: PartId {
      @pins.get(part) == was.pins.get(part) or any routine in routines { routine.has_part(part) }
    }
}

// Only a board that was edited by hand can have a dancer pinned twice in one routine.
pub fn Lineup.keep_first_pins(edit self, routines: [Routine]) {
  claim identical(@available, old @available)
  claim if crew.are_separate(routines) {
    @has_first_pins_of(old self, routines) and @pins_nobody_twice(routines)
  }

  was = copy self
  @pins.retain((part, _) => not routines.any(routine => was.is_later_pin(routine, part)))
}

fn Lineup.is_later_pin(self, routine: Routine, part: PartId) -> Bool {
  claim if result { routine.has_part(part) }
  claim every at, it in routine.parts {
    if it.id == part and routine.parts.all_distinct(other => other.id) {
      result == any earlier in 0..at { @pins.get(routine.parts[earlier].id) == @pins.get(part) }
    }
  }

  at = routine.parts.find_where(it => it.id == part) else return false
  routine.parts[..at].any(earlier => @pins.get(earlier.id) == @pins.get(part))
}

// A pin waits while its dancer is away, so that the part can be recast.
pub fn Lineup.pinned(self, part: PartId) -> DancerId? {
  claim every dancer: DancerId {
    (result == dancer) == (@pins.get(part) == dancer and @available.has(dancer))
  }

  dancer = try @pins.get(part)
  if @available.has(dancer) { dancer } else { none }
}

// Whether the dancer may be cast in the part, however well they know it.
pub fn Lineup.allows(self, routine: Routine, part: PartId, dancer: DancerId) -> Bool {
  // A part that's pinned to someone in the show is theirs alone. Any other is open to everyone in
  // the show who isn't pinned to a part of this routine.
  claim if @pins.get(part) is some(holder) and @available.has(holder) {
    result == (dancer == holder)
  } else {
    result
      == (@available.has(dancer) and every other in routine.parts { @pins.get(other.id) != dancer })
  }

  if @pinned(part) is some(pinned) { return dancer == pinned }
  @available.has(dancer) and not routine.parts.any(other => @pinned(other.id) == dancer)
}
