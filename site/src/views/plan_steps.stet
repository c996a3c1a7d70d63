// Who does what in one evening.
import time { Date }
import ../rules/board { Board }
import ../rules/cards { join }
import ../rules/crew { clock_text }
import ../rules/planner { Call, Plan, Practice, Start }
import ../state

// Says why the plan for a day is empty.
pub fn idle_text(board: Board, plan: Plan, day: Date) -> Text {
  if board.routines.is_empty() { return "Add a routine, and a plan will appear here." }
  if plan.left_out.map(it => it.minutes).min() is some(least) {
    is_last = board.planned_evening(day) is not none and not board.has_planned_evening_after(day)
    no_starts = if is_last { ", and the last evening has no starts" } else { "" }
    return "Nothing fits. The shortest practice takes {least} minutes{no_starts}."
  }

  if plan.blocked.is_empty() {
    "Every routine is ready. Sharp sharp!"
  } else {
    "No practice can add to the show with these dancers."
  }
}

pub view PlanSteps(plan: Plan, names_casts: Bool = false) {
  live best = plan.chosen.max_by(it => it.routine.length)?.routine.id
  live first = state.board.first_routine

  <ol class="practices bare">
    for start in plan.starts key start.routine.id {
      if start.routine.id == @first { <StartItem start={start}/> }
    }
    for practice in plan.chosen key practice.routine.id {
      <PracticeItem
        practice={practice}
        is_best={practice.routine.id == @best and plan.chosen.size > 1}
        names_cast={names_casts}
      />
    }
    for start in plan.starts key start.routine.id {
      if start.routine.id != @first { <StartItem start={start}/> }
    }
  </ol>
}

view PracticeItem(practice: Practice, is_best: Bool, names_cast: Bool) {
  live routine = practice.routine

  <li>
    <header>
      <h3>{@routine.name}</h3>
      if is_best { <span class="tag tone-ready">"Adds most"</span> }
      <b class="gain tone-ready">"+{clock_text(@routine.length)}"</b>
    </header>
    <Drills calls={practice.calls}/>
    <Step minutes={planner.running_minutes(@routine)}>
      "{planner.run_throughs(@routine.marked)} run-throughs"
      if @routine.marked != :ready { ", then on to Ready" }
    </Step>
    if names_cast {
      <p class="runners">
        "with {join(practice.calls.map(it => state.board.name_of(it.dancer)), "and")}"
      </p>
    }
  </li>
}

view StartItem(start: Start) {
  <li>
    <header>
      <h3>{start.routine.name}</h3>
      <b class="start tone-cleaning">"A start"</b>
    </header>
    <Drills calls={start.drills}/>
  </li>
}

view Drills(calls: List<Call>) {
  for call in calls key call.part.id {
    if call.grip == :fresh { continue }
    verb = if call.grip == :rusty { "brushes up" } else { "learns" }
    <Step minutes={call.grip.drill_minutes}>
      "{state.board.name_of(call.dancer)} {verb} {call.part.name}"
    </Step>
  }
}

view Step(minutes: Int, children: view()) {
  <p class="step"><span class="minutes">"{minutes} min "</span><span>children()</span></p>
}
