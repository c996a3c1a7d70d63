part of planner

proof fn drilling_of_a_whole_cast(
  picks: [DancerId?],
  dancers: [DancerId],
  routine: Routine,
  memory: Memory,
) {
  require picks.size == dancers.size == routine.parts.size
    and every at in 0..picks.size { picks[at] == dancers[at] }
  claim readiness.drilling(picks, routine, memory) + running_minutes(routine)
    == minutes_with(dancers, routine, memory)
}

spec fn is_tonights_cast(
  picks: [DancerId?],
  routine: Routine,
  lineup: Lineup,
  memory: Memory,
  evening: Evening,
) -> Bool {
  readiness.is_partial_cast(
    picks,
    routine,
    lineup,
    (dancer, part) => can_be_counted_on(dancer, part, routine, memory, evening),
  )
}

proof fn no_cast_is_quicker(
  picks: [DancerId?],
  routine: Routine,
  lineup: Lineup,
  memory: Memory,
  evening: Evening,
) {
  require picks.size == routine.parts.size and every rival: List<DancerId?> {
    if is_tonights_cast(rival, routine, lineup, memory, evening) {
      readiness.is_as_quick(picks, rival, routine, memory)
    }
  }

  claim every dancers: List<DancerId> {
    if can_practice(dancers, routine, lineup, memory, evening) {
      (every pick in picks { pick is not none })
        and readiness.drilling(picks, routine, memory) + running_minutes(routine)
          <= minutes_with(dancers, routine, memory)
    }
  } by {
    whole = dancers.map(dancer => some(dancer))
    prove is_tonights_cast(whole, routine, lineup, memory, evening)
    prove readiness.gaps(whole) == 0
    prove readiness.is_as_quick(picks, whole, routine, memory)
    drilling_of_a_whole_cast(whole, dancers, routine, memory)
  }
}
