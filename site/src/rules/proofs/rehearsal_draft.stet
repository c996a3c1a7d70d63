part of rehearsal_draft

import ../memory { Memory, a_sharp_night_refreshes }

// What `plan` claims of the practices that it chooses, on a board whose routines are separate.
spec fn are_planned(practices: [Practice], board: Board, memory: Memory) -> Bool {
  crew.are_separate(board.routines)
    and practices.all_distinct(it => it.routine)
    and every practice in practices { is_planned(practice, board, memory) }
}

spec fn is_planned(practice: Practice, board: Board, memory: Memory) -> Bool {
  board.routines.has(practice.routine)
    and not readiness.can_perform(practice.routine, board.lineup, memory)
    and practice.is_workable(board.lineup, memory, board.evening)
}

proof fn chosen_are_planned(plan: planner.Plan, board: Board, memory: Memory) {
  spec offered = plan.chosen + plan.left_out
  spec listed = offered.map(it => it.routine) + plan.blocked.map(it => it.routine)
  spec waiting = board.routines.filter(it => not readiness.can_perform(it, board.lineup, memory))

  require crew.are_separate(board.routines) and is_permutation(listed, waiting)
  require every practice in offered { practice.is_workable(board.lineup, memory, board.evening) }

  claim are_planned(plan.chosen, board, memory)

  permutation_distinct(listed, waiting, it => it)

  prove every practice in plan.chosen { waiting.has(practice.routine) }
}

// Each call is run sharp, and nothing is run but the practices' own parts.
spec fn are_runs_of(runs: [Run], practices: [Practice]) -> Bool {
  (every practice in practices {
    every call in practice.calls {
      runs.has(Run { dancer: call.dancer, part: call.part.id, outcome: :sharp })
    }
  })
    and every run in runs {
      run.outcome == :sharp and any practice in practices { practice.routine.has_part(run.part) }
    }
}

proof fn section_has_each_call(section: Section, practice: Practice, board: Board, memory: Memory) {
  require section.follows(practice) and practice.is_workable(board.lineup, memory, board.evening)
  require practice.routine.parts.all_distinct(it => it.id)
  claim every call in practice.calls {
    section.lines.has(Line { part: call.part.id, dancer: call.dancer, outcome: :sharp })
      and board.lineup.available.has(call.dancer)
      and not board.evening.absent.has(call.dancer)
  }

  prove every call in practice.calls { practice.routine.parts.has(call.part) }
}

proof fn draft_runs_the_calls(
  draft: RehearsalDraft,
  practices: [Practice],
  board: Board,
  memory: Memory,
) {
  require are_planned(practices, board, memory) and draft.follows(practices, board)
  claim every runs: List<Run> {
    if are_runs_in(runs, draft) { are_runs_of(runs, practices) }
  } by {
    prove every at, practice in practices {
      every call in practice.calls {
        runs.has(Run { dancer: call.dancer, part: call.part.id, outcome: :sharp })
      }
    } by {
      section_has_each_call(draft.sections[at], practice, board, memory)
    }
  }
}

spec fn are_runs_in(runs: [Run], draft: RehearsalDraft) -> Bool {
  every run: Run {
    runs.has(run) == (draft.attended.has(run.dancer) and draft.has_line_for(run))
  }
}

// If the whole cast could be absent, they'd all be fresh, and the routine would be ready already.
proof fn somebody_is_called(practice: Practice, board: Board, memory: Memory) {
  require is_planned(practice, board, memory)
  claim not practice.calls.is_empty()

  prove every dancers: List<DancerId> {
    if planner.can_practice(dancers, practice.routine, board.lineup, memory, board.evening) {
      any dancer in dancers { not board.evening.absent.has(dancer) }
    }
  }
}

proof fn the_form_has_the_calls(
  draft: RehearsalDraft,
  practices: [Practice],
  board: Board,
  memory: Memory,
) {
  require are_planned(practices, board, memory) and draft.follows(practices, board)
  require board.has_only_crew_in_lineup() and not practices.is_empty()
  require draft.original is none and draft.edition == board.edition and draft.date == memory.today
  claim draft.is_new_and_complete(board, memory.today)
  claim every runs: List<Run> {
    if are_runs_in(runs, draft) { are_runs_of(runs, practices) }
  }

  draft_runs_the_calls(draft, practices, board, memory)
  somebody_is_called(practices[0], board, memory)
  section_has_each_call(draft.sections[0], practices[0], board, memory)
  call = practices[0].calls[0]
  prove draft.attended.has(call.dancer)
    and draft.has_line_for(Run { dancer: call.dancer, part: call.part.id, outcome: :sharp })
  prove every run: Run {
    if draft.has_line_for(run) {
      any practice in practices { practice.routine.has_part(run.part) }
    }
  }
}

// The later memory has these runs fresh, and is otherwise the same.
spec fn is_refreshed(before: Memory, after: Memory, runs: [Run]) -> Bool {
  every dancer: DancerId {
    every part: PartId {
      after.grip(dancer, part)
        == if runs.has(Run { dancer, part, outcome: :sharp }) {
          :fresh
        } else {
          before.grip(dancer, part)
        }
    }
  }
}

proof fn a_practiced_routine_is_ready(
  practice: Practice,
  now: Routine,
  runs: [Run],
  board: Board,
  memory: Memory,
  later: Memory,
) {
  require practice.is_workable(board.lineup, memory, board.evening)
    and is_refreshed(memory, later, runs)
  require every call in practice.calls {
    runs.has(Run { dancer: call.dancer, part: call.part.id, outcome: :sharp })
  }

  require now.parts == practice.routine.parts and now.marked == :ready
  claim readiness.can_perform(now, board.lineup, later)

  prove every dancers: List<DancerId> {
    if planner.can_practice(dancers, practice.routine, board.lineup, memory, board.evening)
        and planner.are_calls_of(practice.calls, dancers, practice.routine, memory, board.evening) {
      readiness.is_cast(dancers, now, board.lineup, later, :fresh)
    }
  } by {
    prove every at in 0..dancers.size { board.lineup.allows(now, now.parts[at].id, dancers[at]) }
  }
}

proof fn any_other_is_unchanged(
  routine: Routine,
  runs: [Run],
  board: Board,
  memory: Memory,
  later: Memory,
) {
  require is_refreshed(memory, later, runs) and every run in runs { not routine.has_part(run.part) }
  claim readiness.can_perform(routine, board.lineup, later)
    == readiness.can_perform(routine, board.lineup, memory)

  prove every part in routine.parts {
    every dancer: DancerId { later.grip(dancer, part.id) == memory.grip(dancer, part.id) }
  }

  prove every dancers: List<DancerId> {
    readiness.is_cast(dancers, routine, board.lineup, later, :fresh)
      == readiness.is_cast(dancers, routine, board.lineup, memory, :fresh)
  }
}

spec fn length_if(routine: Routine, does_count: Bool) -> Int {
  if does_count { routine.length } else { 0 }
}

proof fn each_routine_adds_its_part(
  at: Int,
  now: [Routine],
  draft: RehearsalDraft,
  practices: [Practice],
  runs: [Run],
  board: Board,
  memory: Memory,
  later: Memory,
) {
  require are_planned(practices, board, memory) and draft.follows(practices, board)
  require are_runs_of(runs, practices) and is_refreshed(memory, later, runs)
  require are_moved(board.routines, now, draft.sections) and 0 <= at < now.size

  spec was = board.routines[at]
  claim length_if(now[at], readiness.can_perform(now[at], board.lineup, later))
    == length_if(was, readiness.can_perform(was, board.lineup, memory))
      + length_if(was, practices.map(it => it.routine).has(was))

  prove every practice in practices { practice.routine.id != was.id or practice.routine == was }
  if practices.find_where(it => it.routine == was) is some(found) {
    a_practiced_routine_is_ready(practices[found], now[at], runs, board, memory, later)
  } else {
    prove every practice in practices {
      every part in was.parts { not practice.routine.has_part(part.id) }
    }

    any_other_is_unchanged(was, runs, board, memory, later)
  }
}

proof fn chosen_lengths_add_up(chosen: [Routine], routines: [Routine]) {
  require chosen.all_distinct(it => it) and routines.all_distinct(it => it)
  require every routine in chosen { routines.has(routine) }
  claim routines.sum(it => length_if(it, chosen.has(it))) == chosen.sum(it => Int(it.length))

  prove is_permutation(routines.filter(it => chosen.has(it)), chosen)

  filter_sum(routines, it => chosen.has(it), it => Int(it.length))
}

proof fn practices_add_their_lengths(
  draft: RehearsalDraft,
  practices: [Practice],
  before: Board,
  after: Board,
  memory: Memory,
  later: Memory,
) {
  require are_planned(practices, before, memory) and draft.follows(practices, before)
  require are_moved(before.routines, after.routines, draft.sections)
  require later.log.size > 0

  spec night = later.log[later.log.size - 1]

  require later.log == memory.log + [night]
    and night.date == memory.today
    and are_runs_of(night.runs, practices)
  require later.today == memory.today
    and later.day == memory.day
    and later.fresh_days == memory.fresh_days

  claim readiness.performable_seconds(after.routines, before.lineup, later)
    == readiness.performable_seconds(before.routines, before.lineup, memory)
      + practices.sum(it => Int(it.routine.length))

  chosen = practices.map(it => it.routine)
  a_sharp_night_refreshes(memory, later, night)
  prove every count in 0..after.routines.size + 1 {
    readiness.performable_seconds(after.routines[..count], before.lineup, later)
      == readiness.performable_seconds(before.routines[..count], before.lineup, memory)
        + before.routines[..count].sum(it => length_if(it, chosen.has(it)))
  } by {
    if count > 0 {
      each_routine_adds_its_part(
        count - 1,
        after.routines,
        draft,
        practices,
        night.runs,
        before,
        memory,
        later,
      )
    }
  }

  chosen_lengths_add_up(chosen, before.routines)
}
