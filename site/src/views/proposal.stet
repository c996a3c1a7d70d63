import locale
import time { Date }
import ../rules/crew { Routine, clock_text }
import ../rules/planner { Plan }
import ../rules/show { Show }
import ../state
import ./evening_fields { EveningControls }
import ./plan_steps { PlanSteps }
import ./plan_text { idle_text, obstacle_text, time_used_text }
import ./rehearsal_form

// The first day on which a sharp run would last until the show, if that's still to come.
fn earliest_useful_day(show: Show, today: Date) -> Date? {
  date = try show.date
  if show.is_far_off(today) { date.plus_days(-show.fresh_days) } else { none }
}

pub view Proposal() {
  live plan = state.plan

  <aside class="proposal" id="next-rehearsal" aria-label="Next rehearsal">
    <h2>"Next rehearsal"</h2>
    if state.is_tonight_booked { <p class="booked">"Booked for tonight, in the run-up."</p> }
    <EveningControls/>
    if earliest_useful_day(state.board.show, state.today) is some(day) {
      date = locale.date(day, :month_and_day)
      <p class="alert warning">
        "Runs before {date} will be rusty again by the show. From {date}, parts are judged on the day of the show."
      </p>
    }
    if @plan.is_empty() {
      <p class="idle">{idle_text(state.board, @plan, state.evening)}</p>
    } else {
      <PlanSteps plan={@plan}/>
      <Payoff plan={@plan}/>
      <button class="primary" on.click={rehearsal_form.open_new(@plan)}>
        "Log this rehearsal"
      </button>
    }
    <Waiting plan={@plan}/>
  </aside>
}

view Payoff(plan: Plan) {
  <p class="payoff">
    <strong class="poster" id="planned-total">
      {clock_text(state.ready_seconds + plan.gain())}
    </strong>
    <span>
      <b>"ready if it all goes sharp"</b>
      <small>{time_used_text(plan, state.evening)}</small>
    </span>
  </p>
}

view Waiting(plan: Plan) {
  if plan.waiting.size + plan.blocked.size > 0 {
    <div class="waiting">
      <h4>"For another night"</h4>
      for practice in plan.waiting key practice.routine.id {
        <WaitingItem routine={practice.routine} reason="needs {practice.minutes} min"/>
      }
      for blocked in plan.blocked key blocked.routine.id {
        <WaitingItem routine={blocked.routine} reason={obstacle_text(state.board, blocked)}/>
      }
    </div>
  }
}

view WaitingItem(routine: Routine, reason: Str) {
  <p><b>{routine.name}</b>" (+{clock_text(routine.length)}) {reason}"</p>
}
