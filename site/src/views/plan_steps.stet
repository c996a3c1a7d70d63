// Who does what in one evening.
import icons { Icon }
import time { Date }
import ../rules/board { Board }
import ../rules/calendar { next_evening }
import ../rules/cards { join }
import ../rules/crew { clock_text }
import ../rules/planner { Plan }
import ../rules/running_order { Step }
import ../rules/water_break
import ../state

// Says why the plan for a day is empty.
pub fn idle_text(board: Board, plan: Plan, day: Date) -> Text {
  if board.routines.is_empty() { return "Add a routine, and a plan will appear here." }
  if plan.waiting.map(it => it.minutes).min() is some(least) {
    no_starts = if plan.is_last_evening { ", and the last evening has no starts" } else { "" }
    pause = water_break.due(least, board.show.break_minutes)
    is_break_in_the_way = pause > 0 and least <= next_evening(board, day).minutes
    plus_break = if is_break_in_the_way { " plus a {pause}-minute water break" } else { "" }
    return "Nothing fits. The shortest practice takes {least} minutes{plus_break}{no_starts}."
  }

  if plan.blocked.is_empty() {
    "Every routine is ready. Sharp sharp!"
  } else {
    "No practice can add to the show with these dancers."
  }
}

pub view PlanSteps(plan: Plan) {
  live best = plan.chosen.max_by(it => it.routine.length)?.routine.id

  <ol class="practices bare">
    for turn in running_order.turns(plan, state.board.first_routine) key turn.routine.id {
      <li>
        <header>
          <h3>{turn.routine.name}</h3>
          if turn.routine.id == @best and plan.chosen.size > 1 {
            <span class="tag tone-ready">"Adds most"</span>
          }
          if turn.is_start {
            <b class="start tone-cleaning">"A start"</b>
          } else {
            <b class="gain tone-ready">"+{clock_text(turn.routine.length)}"</b>
          }
        </header>
        for at, step in turn.steps key at { <StepLine step={step}/> }
      </li>
    }
  </ol>
}

view StepLine(step: Step) {
  <p class="step" class.water-break={step is :water_break(_)}>
    <span class="minutes">"{step.minutes()} min "</span><span>{step_text(state.board, step)}</span>
    if step is :water_break(_) { <Icon name={icons.glass_water}/> }
  </p>
  if step is :run_throughs(practice) {
    <p class="runners">
      "with {join(practice.calls.map(it => state.board.name_of(it.dancer)), "and")}"
    </p>
  }
}

fn step_text(board: Board, step: Step) -> Text {
  match step {
    :drill(call) => {
      verb = if call.grip == :rusty { "brushes up" } else { "learns" }
      "{board.name_of(call.dancer)} {verb} {call.part.name}"
    }
    :run_throughs(practice) => {
      marked = practice.routine.marked
      then = if marked == :ready { "" } else { ", then on to Ready" }
      "{planner.run_throughs(marked)} run-throughs{then}"
    }
    :water_break(_) => "Water break"
  }
}
