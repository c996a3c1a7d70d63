part of rehearsal_draft

import ../booked_plan
import ../evening { Evening }
import ../lineup { Lineup }
import ../memory { Memory, a_sharp_night_refreshes }

// What `next_plan` claims, on a board whose routines are separate.
spec fn is_planned(plan: Plan, board: Board, memory: Memory) -> Bool {
  crew.are_separate(board.routines)
    and booked_plan.keeps_to(plan, tonight(board, memory), board.lineup)
    and booked_plan.is_workable(plan, board.routines, board.lineup, memory, tonight(board, memory))
}

spec fn tonight(board: Board, memory: Memory) -> Evening { next_evening(board, memory.today) }

// Each call is run sharp, and nothing is run but the practices' own parts and the starts' drills.
spec fn are_runs_of(runs: [Run], plan: Plan) -> Bool {
  (every practice in plan.chosen {
    every call in practice.calls {
      runs.has(Run { dancer: call.dancer, part: call.part.id, outcome: :sharp })
    }
  }) and every run in runs { is_called_for(run, plan) }
}

spec fn is_called_for(run: Run, plan: Plan) -> Bool {
  run.outcome == :sharp
    and ((any practice in plan.chosen { practice.routine.has_part(run.part) })
      or any start in plan.starts {
        start.practice.routine.has_part(run.part)
          and booked_plan.is_drilled(start, run.dancer, run.part)
      })
}

proof fn section_has_each_call(section: Section, practice: Practice, board: Board, memory: Memory) {
  require section.follows(practice)
    and practice.is_workable(board.lineup, memory, tonight(board, memory))
  require practice.routine.parts.all_distinct(it => it.id)
  claim every call in practice.calls {
    section.lines.has(Line { part: call.part.id, dancer: call.dancer, outcome: :sharp })
      and board.lineup.available.has(call.dancer)
      and not tonight(board, memory).absent.has(call.dancer)
  }

  prove every call in practice.calls { practice.routine.parts.has(call.part) }
}

proof fn each_line_is_called_for(draft: RehearsalDraft, plan: Plan, board: Board, today: Date) {
  require draft.follows(plan, board, today)
  claim every run: Run {
    if draft.has_line_for(run) { is_called_for(run, plan) }
  }
}

proof fn draft_runs_the_calls(draft: RehearsalDraft, plan: Plan, board: Board, memory: Memory) {
  require is_planned(plan, board, memory) and draft.follows(plan, board, memory.today)
  claim every runs: List<Run> {
    if are_runs_in(runs, draft) { are_runs_of(runs, plan) }
  } by {
    each_line_is_called_for(draft, plan, board, memory.today)
    prove every at, practice in plan.chosen {
      every call in practice.calls {
        runs.has(Run { dancer: call.dancer, part: call.part.id, outcome: :sharp })
      }
    } by {
      section_has_each_call(draft.sections[at], practice, board, memory)
    }
  }
}

spec fn are_runs_in(runs: [Run], draft: RehearsalDraft) -> Bool {
  every run: Run {
    runs.has(run) == (draft.attended.has(run.dancer) and draft.has_line_for(run))
  }
}

// If the whole cast could be absent, they'd all be fresh, and the routine would be ready already.
proof fn somebody_is_called(practice: Practice, lineup: Lineup, memory: Memory, evening: Evening) {
  require practice.is_workable(lineup, memory, evening)
  require not readiness.can_perform(practice.routine, lineup, memory)
  claim not practice.calls.is_empty()

  prove every dancers: List<DancerId> {
    if planner.can_practice(dancers, practice.routine, lineup, memory, evening) {
      any dancer in dancers { not evening.absent.has(dancer) }
    }
  }
}

proof fn somebody_is_drilled(section: Section, start: Start) {
  require section.follows_start(start) and not start.drills.is_empty()
  require start.practice.routine.parts.has(start.drills[0].part)
  claim section.lines.has(Line {
    part: start.drills[0].part.id,
    dancer: start.drills[0].dancer,
    outcome: :sharp,
  })
}

proof fn the_form_has_the_calls(draft: RehearsalDraft, plan: Plan, board: Board, memory: Memory) {
  require is_planned(plan, board, memory) and draft.follows(plan, board, memory.today)
  require board.has_only_crew_in_lineup() and not plan.is_empty()
  require draft.original is none
    and draft.edition.number == board.edition
    and draft.date == memory.today
  claim draft.is_new_and_complete(board, memory.today)
  claim every runs: List<Run> {
    if are_runs_in(runs, draft) { are_runs_of(runs, plan) }
  }

  draft_runs_the_calls(draft, plan, board, memory)
  each_line_is_called_for(draft, plan, board, memory.today)
  if plan.chosen.is_empty() {
    somebody_is_drilled(draft.sections[0], plan.starts[0])
  } else {
    somebody_is_called(plan.chosen[0], board.lineup, memory, tonight(board, memory))
    section_has_each_call(draft.sections[0], plan.chosen[0], board, memory)
  }

  call = if plan.chosen.is_empty() { plan.starts[0].drills[0] } else { plan.chosen[0].calls[0] }
  prove draft.attended.has(call.dancer)
    and draft.has_line_for(Run { dancer: call.dancer, part: call.part.id, outcome: :sharp })
}

// The later memory has these runs fresh, and is otherwise the same.
spec fn is_refreshed(before: Memory, after: Memory, runs: [Run]) -> Bool {
  every dancer: DancerId {
    every part: PartId {
      after.grip(dancer, part)
        == if runs.has(Run { dancer, part, outcome: :sharp }) {
          :fresh
        } else {
          before.grip(dancer, part)
        }
    }
  }
}

proof fn a_practiced_routine_is_ready(
  practice: Practice,
  now: Routine,
  runs: [Run],
  board: Board,
  memory: Memory,
  later: Memory,
) {
  require practice.is_workable(board.lineup, memory, tonight(board, memory))
    and is_refreshed(memory, later, runs)
  require every call in practice.calls {
    runs.has(Run { dancer: call.dancer, part: call.part.id, outcome: :sharp })
  }

  require now.parts == practice.routine.parts and now.marked == :ready
  claim readiness.can_perform(now, board.lineup, later)

  prove every dancers: List<DancerId> {
    if planner.can_practice(dancers, practice.routine, board.lineup, memory, tonight(board, memory))
        and planner.are_calls_of(
          practice.calls,
          dancers,
          practice.routine,
          memory,
          tonight(board, memory),
        ) {
      readiness.is_cast(dancers, now, board.lineup, later, :fresh)
    }
  }
}

proof fn any_other_is_unchanged(
  routine: Routine,
  runs: [Run],
  board: Board,
  memory: Memory,
  later: Memory,
) {
  require is_refreshed(memory, later, runs) and every run in runs { not routine.has_part(run.part) }
  claim readiness.can_perform(routine, board.lineup, later)
    == readiness.can_perform(routine, board.lineup, memory)

  prove every part in routine.parts {
    every dancer: DancerId { later.grip(dancer, part.id) == memory.grip(dancer, part.id) }
  }

  prove every dancers: List<DancerId> {
    readiness.is_cast(dancers, routine, board.lineup, later, :fresh)
      == readiness.is_cast(dancers, routine, board.lineup, memory, :fresh)
  }
}

proof fn a_started_routine_is_not_ready(
  start: Start,
  runs: [Run],
  lineup: Lineup,
  memory: Memory,
  later: Memory,
) {
  require is_refreshed(memory, later, runs) and not booked_plan.makes_ready(start, lineup, memory)
  require every run in runs {
    not start.practice.routine.has_part(run.part)
      or booked_plan.is_drilled(start, run.dancer, run.part)
  }

  claim not readiness.can_perform(start.practice.routine, lineup, memory)
  claim not readiness.can_perform(start.practice.routine, lineup, later)
}

spec fn length_if(routine: Routine, does_count: Bool) -> Int {
  if does_count { routine.length } else { 0 }
}

proof fn each_routine_adds_its_part(
  at: Int,
  now: [Routine],
  draft: RehearsalDraft,
  plan: Plan,
  runs: [Run],
  board: Board,
  memory: Memory,
  later: Memory,
) {
  require is_planned(plan, board, memory) and draft.follows(plan, board, memory.today)
  require are_runs_of(runs, plan) and is_refreshed(memory, later, runs)
  require lets_all_stand(draft, board.routines)
  require draft.has_moved(board.routines, now, draft.sections) and 0 <= at < now.size

  spec was = board.routines[at]
  claim length_if(now[at], readiness.can_perform(now[at], board.lineup, later))
    == length_if(was, readiness.can_perform(was, board.lineup, memory))
      + length_if(was, plan.chosen.map(it => it.routine).has(was))

  prove every practice in plan.chosen { practice.routine.id != was.id or practice.routine == was }
  if plan.chosen.find_where(it => it.routine == was) is some(found) {
    a_practiced_routine_is_ready(plan.chosen[found], now[at], runs, board, memory, later)
  } else {
    prove every practice in plan.chosen {
      every part in was.parts { not practice.routine.has_part(part.id) }
    }

    prove every start in plan.starts {
      start.practice.routine == was
        or every part in was.parts { not start.practice.routine.has_part(part.id) }
    }

    prove now[at] == was
    if plan.starts.first_where(it => it.practice.routine == was) is some(start) {
      a_started_routine_is_not_ready(start, runs, board.lineup, memory, later)
    } else {
      any_other_is_unchanged(was, runs, board, memory, later)
    }
  }
}

proof fn chosen_lengths_add_up(chosen: [Routine], routines: [Routine]) {
  require chosen.all_distinct(it => it) and routines.all_distinct(it => it)
  require every routine in chosen { routines.has(routine) }
  claim routines.sum(it => length_if(it, chosen.has(it))) == chosen.sum(it => Int(it.length))

  prove is_permutation(routines.filter(it => chosen.has(it)), chosen)

  filter_sum(routines, it => chosen.has(it), it => Int(it.length))
}

proof fn practices_add_their_lengths(
  draft: RehearsalDraft,
  plan: Plan,
  before: Board,
  after: Board,
  memory: Memory,
  later: Memory,
) {
  require is_planned(plan, before, memory) and draft.follows(plan, before, memory.today)
  require lets_all_stand(draft, before.routines)
  require draft.has_moved(before.routines, after.routines, draft.sections)
  require later.log.size > 0

  spec night = later.log[later.log.size - 1]

  require later.log == memory.log + [night]
    and night.date == memory.today
    and are_runs_of(night.runs, plan)
  require later.today == memory.today
    and later.day == memory.day
    and later.fresh_days == memory.fresh_days

  claim readiness.performable_seconds(after.routines, before.lineup, later)
    == readiness.performable_seconds(before.routines, before.lineup, memory)
      + plan.chosen.sum(it => Int(it.routine.length))

  chosen = plan.chosen.map(it => it.routine)
  a_sharp_night_refreshes(memory, later, night)
  prove every count in 0..after.routines.size + 1 {
    readiness.performable_seconds(after.routines[..count], before.lineup, later)
      == readiness.performable_seconds(before.routines[..count], before.lineup, memory)
        + before.routines[..count].sum(it => length_if(it, chosen.has(it)))
  } by {
    if count > 0 {
      each_routine_adds_its_part(
        count - 1,
        after.routines,
        draft,
        plan,
        night.runs,
        before,
        memory,
        later,
      )
    }
  }

  chosen_lengths_add_up(chosen, before.routines)
}

spec fn lets_all_stand(draft: RehearsalDraft, routines: [Routine]) -> Bool {
  every section in draft.sections {
    section.move == :unasked or draft.lets_stand(section, routines)
  }
}

// A routine that the plan moves needs its whole cast there, so each of its parts has a run.
proof fn the_plans_moves_stand(draft: RehearsalDraft, plan: Plan, board: Board, memory: Memory) {
  require is_planned(plan, board, memory) and draft.follows(plan, board, memory.today)
  claim lets_all_stand(draft, board.routines)

  prove every at, section in draft.sections {
    section.move == :unasked or draft.lets_stand(section, board.routines)
  } by {
    if at < plan.chosen.size and plan.chosen[at].routine.marked != :ready {
      each_part_is_run(draft, section, plan.chosen[at], board, memory)
    }
  }
}

proof fn each_part_is_run(
  draft: RehearsalDraft,
  section: Section,
  practice: Practice,
  board: Board,
  memory: Memory,
) {
  require draft.sections.has(section)
    and section.follows(practice)
    and practice.routine.marked != :ready
  require practice.is_workable(board.lineup, memory, tonight(board, memory))
  require practice.routine.parts.all_distinct(it => it.id)
  require every call in practice.calls { draft.attended.has(call.dancer) }
  claim every part in practice.routine.parts { draft.has_run_of(part.id) } by {
    if practice.calls.first_where(it => it.part == part) is some(call) {
      prove draft.has_line_for(Run { dancer: call.dancer, part: part.id, outcome: :sharp })
    }
  }
}
