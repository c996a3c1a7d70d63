// What "Next rehearsal" and the Run-up tab say about a plan.
import ../rules/board { Board }
import ../rules/cards { join }
import ../rules/evening { Evening }
import ../rules/planner { Blocked, Plan }
import ../rules/run_up { Need }
import ../rules/water_break

pub fn time_used_text(plan: Plan, evening: Evening) -> Text {
  "Uses {plan.minutes()} of your {evening.minutes} minutes"
}

// Says why the plan for an evening is empty.
pub fn idle_text(board: Board, plan: Plan, evening: Evening) -> Text {
  if board.routines.is_empty() { return "Add a routine, and a plan will appear here." }
  if plan.waiting.map(it => it.minutes).min() is some(least) {
    pause = board.show.break_minutes
    is_in_the_way = water_break.keeps_out(least, evening.minutes, pause)
    plus_break = if is_in_the_way { " plus a {pause}-minute water break" } else { "" }
    no_starts = if plan.is_last_evening { ", and the last evening has no starts" } else { "" }
    return "Nothing fits. The shortest practice takes {least} minutes{plus_break}{no_starts}."
  }

  if plan.blocked.is_empty() {
    "Every routine is ready. Sharp sharp!"
  } else {
    "No practice can add to the show with these dancers."
  }
}

pub fn obstacle_text(board: Board, blocked: Blocked) -> Text {
  match blocked.obstacle {
    :too_few_dancers => too_few_text(blocked.routine.parts.size)
    :absent(dancers) => "needs {join(dancers.map(id => board.name_of(id)), "and")} to come"
  }
}

pub fn need_text(need: Need) -> Text {
  match need {
    :minutes(minutes) => "still needs {minutes} min"
    :dancers(count) => too_few_text(count)
  }
}

fn too_few_text(needed: Int) -> Text { "needs {needed} in the show" }
