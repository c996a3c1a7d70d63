import ./crew { RoutineId }
import ./fixtures { duet, everyone, fresh, lead, lerato, memory_of, rusty, sipho, thabo, wing }

fn without(dancers: [DancerId]) -> Evening { Evening { absent: Set.of(dancers) } }
fn rusty_wing() -> Memory { memory_of([fresh(thabo, lead), rusty(lerato, wing)]) }

fn summary(marked: Stage, evening: Evening) -> (List<DancerId>, Size)? {
  practice = try practice_for(duet(marked), everyone(), rusty_wing(), evening)
  (practice.calls.map(call => call.dancer), practice.minutes)
}

test "a routine that's further back needs more run-throughs" {
  expect summary(:ready, Evening {}) == some(([thabo, lerato], 10 + 5))
  expect summary(:cleaning, Evening {}) == some(([thabo, lerato], 10 + 15))
  expect summary(:learning, Evening {}) == some(([thabo, lerato], 10 + 25))
}

test "if the rusty dancer can't come, someone else is taught the part" {
  expect summary(:ready, without([lerato])) == some(([thabo, sipho], 25 + 5))
}

test "a fresh dancer can miss a brush-up, but not a cleaning" {
  expect summary(:ready, without([thabo])) == some(([lerato], 10 + 5))
  expect summary(:cleaning, without([thabo])) == some(([sipho, lerato], 25 + 10 + 15))
}

test "a plan says what's in the way of a routine that it can't help" {
  alone = Lineup { available: Set.of([thabo]) }
  expect plan([duet(:ready)], alone, rusty_wing(), Evening {}).blocked[0].obstacle
    == :too_few_dancers

  empty_room = plan([duet(:ready)], everyone(), rusty_wing(), without([thabo, lerato, sipho]))
  expect empty_room.chosen.is_empty() and empty_room.blocked[0].obstacle == :absent([lerato])
}

test "the practice that adds the most comes first, and the rest wait for a longer evening" {
  long = Routine { ..duet(:ready), id: RoutineId(21), length: 300 }
  both = plan([duet(:ready), long], everyone(), rusty_wing(), Evening { minutes: 35 })
  expect both.chosen.map(it => it.routine.id) == [long.id, duet(:ready).id]
  expect (both.minutes(), both.gain()) == (35, 450)

  one = plan([duet(:ready), long], everyone(), rusty_wing(), Evening { minutes: 34 })
  expect (one.minutes(), one.gain(), one.waiting.size) == (20, 300, 1)
}
