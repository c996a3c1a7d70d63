// Who does what in one evening.
import icons { Icon }
import ../rules/board { Board }
import ../rules/cards { join }
import ../rules/crew { clock_text }
import ../rules/planner { Plan }
import ../rules/running_order { Step }
import ../state

pub view PlanSteps(plan: Plan) {
  live best = plan.chosen.max_by(it => it.routine.length)?.routine.id

  <ol class="practices bare">
    for turn in running_order.turns(plan, state.board.first_routine) key turn.routine.id {
      <li>
        <header>
          <h3>{turn.routine.name}</h3>
          if turn.routine.id == @best and plan.chosen.size > 1 {
            <span class="tag tone-ready">"Adds most"</span>
          }
          if turn.is_start {
            <b class="start tone-cleaning">"A start"</b>
          } else {
            <b class="gain tone-ready">"+{clock_text(turn.routine.length)}"</b>
          }
        </header>
        for at, step in turn.steps key at { <StepLine step={step}/> }
      </li>
    }
  </ol>
}

view StepLine(step: Step) {
  <p class="step" class.water-break={step is :water_break(_)}>
    <span class="minutes">"{step.minutes()} min "</span><span>{step_text(state.board, step)}</span>
    if step is :water_break(_) { <Icon name={icons.glass_water}/> }
  </p>
  if step is :run_throughs(practice) {
    <p class="runners">
      "with {join(practice.calls.map(it => state.board.name_of(it.dancer)), "and")}"
    </p>
  }
}

fn step_text(board: Board, step: Step) -> Text {
  match step {
    :drill(call) => {
      verb = if call.grip == :rusty { "brushes up" } else { "learns" }
      "{board.name_of(call.dancer)} {verb} {call.part.name}"
    }
    :run_throughs(practice) => {
      marked = practice.routine.marked
      then = if marked == :ready { "" } else { ", then on to Ready" }
      "{planner.run_throughs(marked)} run-throughs{then}"
    }
    :water_break(_) => "Water break"
  }
}
