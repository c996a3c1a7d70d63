import ./fixtures { duet, everyone, fresh, lead, lerato, memory_of, rusty, sipho, thabo, wing }

test "a fresh cast is only as far on as the captain has marked it" {
  memory = memory_of([fresh(thabo, lead), fresh(lerato, wing)])
  for marked in Stage.all { expect stage(duet(marked), everyone(), memory) == marked }
  expect ready_seconds([duet(:ready), duet(:cleaning), duet(:ready)], everyone(), memory) == 300
}

test "when the lead is away, one dancer moves over and another steps in" {
  memory =
    memory_of([fresh(thabo, lead), fresh(lerato, lead), fresh(lerato, wing), fresh(sipho, wing)])
  expect cast(duet(:ready), everyone(), memory) == [thabo, lerato]

  lineup = Lineup { available: Set.of([sipho, lerato]) }
  expect cast(duet(:ready), lineup, memory) == [lerato, sipho]
  expect stage(duet(:ready), lineup, memory) == :ready
}

test "a rusty part slides a routine back to cleaning" {
  memory = memory_of([rusty(thabo, lead), fresh(sipho, lead), rusty(lerato, wing)])
  expect stage(duet(:ready), everyone(), memory) == :cleaning
  expect cast(duet(:ready), everyone(), memory) == [sipho, lerato]
}

test "one dancer who knows both parts can't dance a duet" {
  memory = memory_of([rusty(thabo, lead), fresh(thabo, wing)])
  expect stage(duet(:ready), everyone(), memory) == :learning
  expect cast(duet(:ready), everyone(), memory) == [none, thabo]
}

test "with nobody available, nothing is cast" {
  memory = memory_of([fresh(thabo, lead), fresh(lerato, wing)])
  expect stage(duet(:ready), Lineup {}, memory) == :learning
  expect cast(duet(:ready), Lineup {}, memory) == [none, none]
}

test "a pin holds even if it slides the routine back, and waits while its dancer is away" {
  memory = memory_of([fresh(thabo, lead), fresh(lerato, wing)])
  var lineup = everyone()
  lineup.pin(duet(:ready), lead, sipho)
  expect cast(duet(:ready), lineup, memory) == [sipho, lerato]
  expect stage(duet(:ready), lineup, memory) == :learning

  lineup.set_available(sipho, false)
  expect cast(duet(:ready), lineup, memory) == [thabo, lerato]
  lineup.set_available(sipho, true)
  expect cast(duet(:ready), lineup, memory) == [sipho, lerato]
}

test "pinning a dancer to a second part moves their pin" {
  var lineup = everyone()
  lineup.pin(duet(:ready), lead, sipho)
  lineup.pin(duet(:ready), wing, sipho)
  expect lineup.pinned(lead) is none and lineup.pinned(wing) == sipho
}

test "a pin in one routine leaves its dancer free for the others" {
  memory = memory_of([fresh(thabo, lead), fresh(lerato, wing)])
  solo = Routine { ..duet(:ready), parts: [crew.Part { id: PartId(12), name: "Solo" }] }
  var lineup = everyone()
  lineup.pin(duet(:ready), lead, thabo)
  lineup.pin(solo, PartId(12), thabo)
  lineup.pin(solo, PartId(12), lerato)
  expect lineup.pinned(lead) == thabo
  expect stage(duet(:ready), lineup, memory) == :ready
  expect cast(duet(:ready), lineup, memory) == [thabo, lerato]
}

// Naledi takes over the second part from Lerato, who ran both of the others later than their
// dancers.
test "a dancer who is freed by a tie takes the next part that they can, before an earlier one" {
  (naledi, tail) = (DancerId(4), crew.Part { id: PartId(12), name: "Tail" })
  trio = Routine { ..duet(:ready), parts: duet(:ready).parts + [tail] }
  lineup = Lineup { available: Set.of([thabo, lerato, sipho, naledi]) }
  memory = memory_of([fresh(naledi, wing), fresh(lerato, lead), fresh(lerato, tail.id)])
  expect settled([thabo, lerato, sipho], trio, lineup, memory, (_, _) => true)
    == [thabo, naledi, lerato]
}
