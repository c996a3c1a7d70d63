import ./crew { Length, Part, Stage }
import ./evening { Minutes }
import ./fixtures { duet, everyone, lead, lerato, memory_of, rusty, sipho, thabo, wing }

// Nobody has run its two parts.
fn new_duet(id: Int, name: Str, length: Length, marked: Stage = :learning) -> Routine {
  parts: List<Part> = [
    Part { id: PartId(id + 1), name: "A" },
    Part { id: PartId(id + 2), name: "B" },
  ]
  Routine { id: RoutineId(id), name, length, parts, marked }
}

// Thabo is rusty on the duet's Lead, and nobody knows anything else.
fn planned(
  routines: [Routine],
  minutes: Minutes,
  first: RoutineId? = none,
  is_last: Bool = false,
) -> Plan {
  plan(routines, first, everyone(), memory_of([rusty(thabo, lead)]), Evening { minutes }, is_last)
}

fn drills(planned_evening: Plan) -> List<Text> {
  planned_evening.starts.flat_map(
    start => start.drills.map(it => "{start.practice.routine.name} {it.part.name}")
  )
}

test "a start takes new parts before rusty ones, and skips a drill that doesn't fit" {
  expect drills(planned([duet(:learning)], 35)) == ["Duet Wing", "Duet Lead"]
  expect drills(planned([duet(:learning)], 30)) == ["Duet Wing"]
  expect drills(planned([duet(:learning)], 20)) == ["Duet Lead"]
}

test "a start leaves out the drill that would make its routine ready" {
  expect drills(planned([duet(:ready)], 35)) == ["Duet Wing"]
  expect planned([duet(:ready)], 40).starts.is_empty() and planned([duet(:ready)], 40).gain() == 150
}

test "starts go to the quickest practice, then the longer routine, then by name" {
  routines: List<Routine> = [
    new_duet(30, "Slow", 3000),
    new_duet(40, "Zebra", 1180),
    new_duet(50, "apple", 1180),
    new_duet(60, "Long", 1200),
  ]
  started = planned(routines, 180)
  expect started.starts.map(it => it.practice.routine.name) == ["Long", "apple", "Zebra", "Slow"]
  expect started.minutes() == 175
}

test "the first routine is served first, and the others share even a few minutes" {
  slow = new_duet(30, "Slow", 3000)
  expect planned([slow, duet(:ready)], 50).gain() == 150
  expect drills(planned([slow, duet(:ready)], 60, first: slow.id))
    == ["Slow A", "Slow B", "Duet Lead"]

  short = new_duet(40, "Short", 30, marked: :ready)
  both = planned([duet(:ready), short], 95, first: short.id)
  expect both.chosen.map(it => it.routine.name) == ["Short", "Duet"] and both.minutes() == 95
}

test "the last evening has no starts, even on the first routine" {
  slow = new_duet(30, "Slow", 3000)
  last = planned([slow, duet(:ready)], 90, first: slow.id, is_last: true)
  expect last.starts.is_empty() and last.minutes() == 40
}

test "starts that tie go by the spacing inside their names too" {
  started = planned([new_duet(30, "A B", 1200), new_duet(40, "A  Z", 1200)], 100)
  expect started.starts.map(it => it.practice.routine.name) == ["A  Z", "A B"]
}
