// A plan as the steps that the captain calls, in the order that they're shown.
import ./crew { Routine, RoutineId }
import ./planner { Call, Plan, Practice, Start }
import ./water_break { BreakMinutes }

pub type Step = drill(Call) | run_throughs(Practice) | water_break(BreakMinutes)

pub fn Step.minutes(self) -> Size {
  match self {
    :drill(call) => call.grip.drill_minutes
    :run_throughs(practice) => planner.running_minutes(practice.routine)
    :water_break(minutes) => minutes
  }
}

// One routine's share of the evening. A break between two routines ends the earlier one's turn.
pub data Turn { routine: Routine, is_start: Bool, steps: List<Step> }

spec fn steps_of(listed: [Turn]) -> [Step] { listed.flat_map(it => it.steps) }

pub fn turns(plan: Plan, first: RoutineId?) -> List<Turn> {
  spec practice = steps_of(turns_without_break(plan, first))

  // The steps are those of the practice, with one break at its place if the plan has one.
  claim if plan.break_minutes == 0 { steps_of(result) == practice }
  claim if plan.break_minutes > 0 and not practice.is_empty() {
    at = water_break.place_among(practice.map(it => it.minutes()))
    steps_of(result) == practice[..at] + [Step.water_break(plan.break_minutes)] + practice[at..]
  }

  var listed = turns_without_break(plan, first)
  if plan.break_minutes > 0 {
    place = water_break.place_among(listed.flat_map(it => it.steps).map(it => it.minutes()))
    insert(edit listed, place, :water_break(plan.break_minutes))
  }

  listed
}

// Puts a step after this many others, in the same turn as the one before it.
fn insert(edit listed: List<Turn>, place: Size, step: Step) {
  spec before = steps_of(old listed)
  claim if not before.is_empty() and place <= before.size {
    steps_of(listed) == before[..place] + [step] + before[place..]
  }

  var left: Size = place
  for at in 0..listed.size {
    invariant listed == old listed and left == place - steps_of(listed[..at]).size

    if left <= listed[at].steps.size {
      prove before == steps_of(listed[..at]) + listed[at].steps + steps_of(listed[at + 1..])
      listed[at].steps.insert(left, step)
      prove steps_of(listed)
        == steps_of(listed[..at]) + listed[at].steps + steps_of(listed[at + 1..])
      return
    }

    left -= listed[at].steps.size
  }
}

// Starts come after the whole practices, except for one on the routine that's put first.
fn turns_without_break(plan: Plan, first: RoutineId?) -> List<Turn> {
  plan.starts.filter(it => it.practice.routine.id == first).map(start_turn)
    + plan.chosen.map(practice_turn)
    + plan.starts.filter(it => it.practice.routine.id != first).map(start_turn)
}

fn practice_turn(practice: Practice) -> Turn {
  steps = drills_of(practice.calls) + [Step.run_throughs(practice)]
  Turn { routine: practice.routine, is_start: false, steps }
}

fn start_turn(start: Start) -> Turn {
  Turn { routine: start.practice.routine, is_start: true, steps: drills_of(start.drills) }
}

fn drills_of(calls: [Call]) -> List<Step> {
  calls.filter(it => it.grip != :fresh).map(call => Step.drill(call))
}
