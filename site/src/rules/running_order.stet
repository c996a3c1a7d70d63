// A plan as the steps that the captain calls, in the order that they're shown.
import ./crew { Routine, RoutineId }
import ./planner { Call, Plan, Practice, Start }

pub type Step = drill(Call) | run_throughs(Practice)

pub fn Step.minutes(self) -> Size {
  match self {
    :drill(call) => call.grip.drill_minutes
    :run_throughs(practice) => planner.running_minutes(practice.routine)
  }
}

// One routine's share of the evening.
pub data Turn { routine: Routine, is_start: Bool, steps: List<Step> }

// Starts come after the whole practices, except for one on the routine that's put first.
pub fn turns(plan: Plan, first: RoutineId?) -> List<Turn> {
  plan.starts.filter(it => it.routine.id == first).map(start_turn)
    + plan.chosen.map(practice_turn)
    + plan.starts.filter(it => it.routine.id != first).map(start_turn)
}

fn practice_turn(practice: Practice) -> Turn {
  steps = drills_of(practice.calls) + [Step.run_throughs(practice)]
  Turn { routine: practice.routine, is_start: false, steps }
}

fn start_turn(start: Start) -> Turn {
  Turn { routine: start.routine, is_start: true, steps: drills_of(start.drills) }
}

fn drills_of(calls: [Call]) -> List<Step> {
  calls.filter(it => it.grip != :fresh).map(call => Step.drill(call))
}
