part of booked_plan

// This follows from what `planner.plan` claims.
pub proof fn offers_are_workable(
  whole: Plan,
  routines: [Routine],
  lineup: Lineup,
  memory: Memory,
  evening: Evening,
) {
  spec offered = whole.chosen + whole.waiting
  spec listed = offered.map(it => it.routine) + whole.blocked.map(it => it.routine)
  spec not_ready = routines.filter(it => not readiness.can_perform(it, lineup, memory))

  require is_permutation(listed, not_ready) and whole.starts.is_empty()
  require every practice in offered { practice.is_workable(lineup, memory, evening) }

  claim is_workable(whole, routines, lineup, memory, evening)
  claim if routines.all_distinct(it => it.id) { whole.waiting.all_distinct(it => it.routine) }
  claim every practice in whole.waiting {
    routines.has(practice.routine) and has_sound_calls(practice, lineup, evening)
  }

  permutation_distinct(listed, not_ready, it => it)

  prove every practice in offered { not_ready.has(practice.routine) }
  prove every practice in whole.waiting { has_sound_calls(practice, lineup, evening) } by {
    calls_are_sound(practice, lineup, memory, evening)
  }
}

spec fn has_sound_calls(practice: Practice, lineup: Lineup, evening: Evening) -> Bool {
  can_all_come(practice.calls, evening, lineup)
    and every call in practice.calls { practice.routine.parts.has(call.part) }
}

proof fn calls_are_sound(practice: Practice, lineup: Lineup, memory: Memory, evening: Evening) {
  require practice.is_workable(lineup, memory, evening)
  claim has_sound_calls(practice, lineup, evening)
}
