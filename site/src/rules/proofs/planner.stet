part of planner

proof fn drilling_of_a_whole_cast(
  picks: [DancerId?],
  dancers: [DancerId],
  routine: Routine,
  memory: Memory,
) {
  require picks.size == dancers.size == routine.parts.size
    and every at in 0..picks.size { picks[at] == dancers[at] }
  claim readiness.drilling(picks, routine, memory) + running_minutes(routine)
    == minutes_with(dancers, routine, memory)
}

spec fn is_tonights_cast(
  picks: [DancerId?],
  routine: Routine,
  lineup: Lineup,
  memory: Memory,
  evening: Evening,
) -> Bool {
  readiness.is_partial_cast(
    picks,
    routine,
    lineup,
    (dancer, part) => can_be_counted_on(dancer, part, routine, memory, evening),
  )
}

proof fn no_cast_is_quicker(
  picks: [DancerId?],
  routine: Routine,
  lineup: Lineup,
  memory: Memory,
  evening: Evening,
) {
  require picks.size == routine.parts.size and every rival: List<DancerId?> {
    if is_tonights_cast(rival, routine, lineup, memory, evening) {
      readiness.is_as_quick(picks, rival, routine, memory)
    }
  }

  claim every dancers: List<DancerId> {
    if can_practice(dancers, routine, lineup, memory, evening) {
      (every pick in picks { pick is not none })
        and readiness.drilling(picks, routine, memory) + running_minutes(routine)
          <= minutes_with(dancers, routine, memory)
    }
  } by {
    whole = dancers.map(dancer => some(dancer))
    prove is_tonights_cast(whole, routine, lineup, memory, evening)
    prove readiness.gaps(whole) == 0
    drilling_of_a_whole_cast(whole, dancers, routine, memory)
  }
}

spec fn is_longest_first(practices: [Practice]) -> Bool {
  every later in 0..practices.size {
    every earlier in 0..later {
      practices[later].routine.length <= practices[earlier].routine.length
    }
  }
}

spec fn items_of(practices: [Practice]) -> [Item] { practices.map(practice => practice.item()) }

// Each attempt's routine has a practice, which is at least as quick.
spec fn are_matched(attempts: [Attempt], practices: [Practice], memory: Memory) -> Bool {
  attempts.all_distinct(it => it.routine) and every attempt in attempts {
    practices.find_where(it => it.routine == attempt.routine) is some(at)
      and practices[at].minutes <= minutes_with(attempt.dancers, attempt.routine, memory)
  }
}

// Picks the practices of the attempts' routines.
spec fn picks_for(attempts: [Attempt], practices: [Practice]) -> [Bool] {
  claim result.size == practices.size
  claim every at in 0..result.size {
    if result[at] {
      any attempt in attempts { attempt.routine == practices[at].routine }
    }
  }

  last = attempts.last() else return practices.map(_ => false)
  picks = picks_for(attempts[..attempts.size - 1], practices)
  at = practices.find_where(it => it.routine == last.routine) else return picks
  picks.with_item_at(at, true)
}

proof fn picks_do_as_well(attempts: [Attempt], practices: [Practice], memory: Memory) {
  spec picks = picks_for(attempts, practices)

  require are_matched(attempts, practices, memory)

  claim knapsack.minutes_of(items_of(practices), picks)
    <= attempts.sum(it => minutes_with(it.dancers, it.routine, memory))
  claim knapsack.gain_of(items_of(practices), picks) == attempts.sum(it => Int(it.routine.length))

  if attempts.last() is some(last) {
    rest = attempts[..attempts.size - 1]
    picks_do_as_well(rest, practices, memory)
    if practices.find_where(it => it.routine == last.routine) is some(at) {
      knapsack.taking_one_more(items_of(practices), picks_for(rest, practices), at)
    }
  }
}

proof fn no_rival_gains_more(
  practices: [Practice],
  blocked: [Blocked],
  gain: Int,
  routines: [Routine],
  lineup: Lineup,
  memory: Memory,
  evening: Evening,
  spent: Int,
) {
  spec listed = practices.map(it => it.routine) + blocked.map(it => it.routine)

  require is_permutation(
    listed,
    routines.filter(it => not readiness.can_perform(it, lineup, memory)),
  )
  require every practice in practices { practice.is_quickest(lineup, memory, evening) }
  require every waiting in blocked { is_out_of_reach(waiting.routine, lineup, memory, evening) }
  require every others: List<Bool> {
    if others.size == practices.size
        and knapsack.minutes_of(items_of(practices), others) <= evening.minutes - spent {
      knapsack.gain_of(items_of(practices), others) <= gain
    }
  }

  claim every rival: List<Attempt> {
    if is_rival(rival, routines, lineup, memory, evening, spent) {
      rival.sum(it => Int(it.routine.length)) <= gain
    }
  } by {
    prove every attempt in rival { listed.has(attempt.routine) }

    // The rival is no better than a choice among the plan's own practices, and `fit` tried those.
    prove are_matched(rival, practices, memory)
    picks_do_as_well(rival, practices, memory)
  }
}

proof fn the_missed_are_enough(
  practice: Practice,
  missed: [DancerId],
  lineup: Lineup,
  memory: Memory,
  evening: Evening,
) {
  require practice.is_workable(lineup, memory, Evening {})
  require every call in practice.calls {
    not evening.absent.has(call.dancer) or missed.has(call.dancer)
  }

  claim is_in_reach_with(missed, practice.routine, lineup, memory, evening)
}

// The card's cast is whole, can be counted on, and needs no more drilling than the picks.
spec fn will_do(
  card: [DancerId?],
  picks: [DancerId?],
  routine: Routine,
  lineup: Lineup,
  memory: Memory,
  evening: Evening,
) -> Bool {
  picks.size == routine.parts.size
    and is_tonights_cast(card, routine, lineup, memory, evening)
    and readiness.gaps(card) == 0
    and readiness.drilling(card, routine, memory) <= readiness.drilling(picks, routine, memory)
}

proof fn a_whole_card_can_practice(
  card: [DancerId?],
  routine: Routine,
  lineup: Lineup,
  memory: Memory,
  evening: Evening,
) {
  require readiness.is_partial_cast(card, routine, lineup, (_, _) => true)
  claim can_all_be_counted_on(card, routine, memory, evening)
    == (is_tonights_cast(card, routine, lineup, memory, evening) and readiness.gaps(card) == 0)
}

proof fn ties_are_settled(
  practice: Practice,
  picks: [DancerId?],
  dancers: [DancerId],
  lineup: Lineup,
  memory: Memory,
  evening: Evening,
) {
  spec routine = practice.routine

  require can_practice(dancers, routine, lineup, memory, evening)
  require are_calls_of(practice.calls, dancers, routine, memory, evening)
  require picks.size == dancers.size and every at in 0..picks.size { picks[at] == dancers[at] }
  require practice.minutes == readiness.drilling(picks, routine, memory) + running_minutes(routine)
  require passes_over_nobody(picks, routine, lineup, memory, evening)
  require if readiness.cast(routine, lineup, memory) returns card
      and will_do(card, picks, routine, lineup, memory, evening) {
    picks == card
  }

  claim practice.settles_ties(lineup, memory, evening)

  prove dancers.map(it => some(it)) == picks
  prove every shown: List<DancerId> {
    if readiness.cast(routine, lineup, memory) returns card
        and shown.map(it => some(it)) == card
        and can_practice(shown, routine, lineup, memory, evening)
        and minutes_with(shown, routine, memory) <= practice.minutes {
      dancers == shown
    }
  } by {
    whole = shown.map(it => some(it))
    drilling_of_a_whole_cast(whole, shown, routine, memory)
    prove will_do(whole, picks, routine, lineup, memory, evening)
  }
}

pub proof fn ties_ignore_the_time(
  practice: Practice,
  lineup: Lineup,
  memory: Memory,
  one: Evening,
  other: Evening,
) {
  require practice.settles_ties(lineup, memory, one) and identical(one.absent, other.absent)
  claim practice.settles_ties(lineup, memory, other)
}
