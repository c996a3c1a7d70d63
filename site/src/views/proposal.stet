import locale
import time { Date }
import ../rules/board { Board, Show }
import ../rules/cards { join }
import ../rules/crew { Routine, clock_text }
import ../rules/planner { Blocked, Plan, Practice }
import ../state
import ./evening { EveningControls }
import ./rehearsal_form

// The first day on which a sharp run would last until the show, if that's still to come.
fn earliest_useful_day(show: Show, today: Date) -> Date? {
  date = try show.date
  if show.is_far_off(today) { date.plus_days(-show.fresh_days) } else { none }
}

fn idle_text(board: Board, plan: Plan) -> Text {
  if board.routines.is_empty() { return "Add a routine, and a plan will appear here." }
  if plan.left_out.map(it => it.minutes).min() is some(least) {
    return "Nothing fits. The shortest practice takes {least} minutes."
  }

  if plan.blocked.is_empty() {
    "Every routine is ready. Sharp sharp!"
  } else {
    "No practice can add to the show with these dancers."
  }
}

fn obstacle_text(board: Board, blocked: Blocked) -> Text {
  match blocked.obstacle {
    :too_few_dancers => "needs {blocked.routine.parts.size} in the show"
    :absent(dancers) => "needs {join(dancers.map(id => board.name_of(id)), "and")} to come"
  }
}

pub view Proposal() {
  live plan = state.plan

  <aside class="proposal" id="next-rehearsal" aria-label="Next rehearsal">
    <h2>"Next rehearsal"</h2>
    <EveningControls/>
    if earliest_useful_day(state.board.show, state.today) is some(day) {
      date = locale.date(day, :month_and_day)
      <p class="alert warning">
        "Runs before {date} will be rusty again by the show. From {date}, parts are judged on the day of the show."
      </p>
    }
    if @plan.chosen.is_empty() {
      <p class="idle">{idle_text(state.board, @plan)}</p>
    } else {
      <ol class="practices bare">
        for at, practice in @plan.chosen key practice.routine.id {
          <PracticeItem practice={practice} is_best={at == 0 and @plan.chosen.size > 1}/>
        }
      </ol>
      <Payoff plan={@plan}/>
      <button class="primary" on.click={rehearsal_form.open_new(@plan.chosen)}>
        "Log this rehearsal"
      </button>
    }
    <Waiting plan={@plan}/>
  </aside>
}

view PracticeItem(practice: Practice, is_best: Bool) {
  live routine = practice.routine

  <li>
    <header>
      <h3>{@routine.name}</h3>
      if is_best { <span class="tag tone-ready">"Adds most"</span> }
      <b class="gain tone-ready">"+{clock_text(@routine.length)}"</b>
    </header>
    for call in practice.calls key call.part.id {
      if call.grip == :fresh { continue }
      verb = if call.grip == :rusty { "brushes up" } else { "learns" }
      <Step minutes={call.grip.drill_minutes}>
        "{state.board.name_of(call.dancer)} {verb} {call.part.name}"
      </Step>
    }
    <Step minutes={planner.running_minutes(@routine)}>
      "{planner.run_throughs(@routine.marked)} run-throughs"
      if @routine.marked != :ready { ", then on to Ready" }
    </Step>
  </li>
}

view Step(minutes: Int, children: view()) {
  <p class="step"><span class="minutes">"{minutes} min "</span><span>children()</span></p>
}

view Payoff(plan: Plan) {
  <p class="payoff">
    <strong class="poster" id="planned-total">
      {clock_text(state.ready_seconds + plan.gain())}
    </strong>
    <span>
      <b>"ready if it all goes sharp"</b>
      <small>"Uses {plan.minutes()} of your {state.board.evening.minutes} minutes"</small>
    </span>
  </p>
}

view Waiting(plan: Plan) {
  if plan.left_out.size + plan.blocked.size > 0 {
    <div class="waiting">
      <h4>"For another night"</h4>
      for practice in plan.left_out key practice.routine.id {
        <WaitingItem routine={practice.routine} reason="needs {practice.minutes} min"/>
      }
      for blocked in plan.blocked key blocked.routine.id {
        <WaitingItem routine={blocked.routine} reason={obstacle_text(state.board, blocked)}/>
      }
    </div>
  }
}

view WaitingItem(routine: Routine, reason: Str) {
  <p><b>{routine.name}</b>" (+{clock_text(routine.length)}) {reason}"</p>
}
