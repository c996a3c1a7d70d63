// A plan as the steps that the captain calls, in the order that they're shown.
import ./crew { Routine, RoutineId }
import ./planner { Call, Plan, Practice, Start }
import ./water_break { BreakMinutes }

pub type Step = drill(Call) | run_throughs(Practice) | water_break(BreakMinutes)

pub fn Step.minutes(self) -> Size {
  match self {
    :drill(call) => call.grip.drill_minutes
    :run_throughs(practice) => planner.running_minutes(practice.routine)
    :water_break(minutes) => minutes
  }
}

// One routine's share of the evening. A break between two routines ends the earlier one's turn.
pub data Turn { routine: Routine, is_start: Bool, steps: List<Step> }

pub fn turns(plan: Plan, first: RoutineId?) -> List<Turn> {
  var listed = turns_without_break(plan, first)
  if plan.break_minutes == 0 { return listed }

  var place = water_break.place_among(listed.flat_map(it => it.steps).map(it => it.minutes()))
  for edit turn in listed {
    if place <= turn.steps.size {
      turn.steps.insert(place, :water_break(plan.break_minutes))
      break
    }

    place -= turn.steps.size
  }

  listed
}

// Starts come after the whole practices, except for one on the routine that's put first.
fn turns_without_break(plan: Plan, first: RoutineId?) -> List<Turn> {
  plan.starts.filter(it => it.routine.id == first).map(start_turn)
    + plan.chosen.map(practice_turn)
    + plan.starts.filter(it => it.routine.id != first).map(start_turn)
}

fn practice_turn(practice: Practice) -> Turn {
  steps = drills_of(practice.calls) + [Step.run_throughs(practice)]
  Turn { routine: practice.routine, is_start: false, steps }
}

fn start_turn(start: Start) -> Turn {
  Turn { routine: start.routine, is_start: true, steps: drills_of(start.drills) }
}

fn drills_of(calls: [Call]) -> List<Step> {
  calls.filter(it => it.grip != :fresh).map(call => Step.drill(call))
}
