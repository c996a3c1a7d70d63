import ./fixtures { lead, lerato, march, thabo, wing }
import ./logbook { RehearsalId, Run }

// Both dancers come, but only Thabo runs a part.
fn thabo_leads(day: Int, outcome: Outcome) -> Rehearsal {
  runs: List<Run> = [Run { dancer: thabo, part: lead, outcome }]
  Rehearsal { id: RehearsalId(day), date: march(day), attended: [thabo, lerato], runs }
}

fn grip_on(day: Int, log: [Rehearsal]) -> Grip {
  Memory(log, march(day), march(day), 14).grip(thabo, lead)
}

test "a sharp run lasts the whole span, a shaky one half of it, and a rough one not at all" {
  expect grip_on(15, [thabo_leads(1, :sharp)]) == :fresh
  expect grip_on(16, [thabo_leads(1, :sharp)]) == :rusty
  expect grip_on(8, [thabo_leads(1, :shaky)]) == :fresh
  expect grip_on(9, [thabo_leads(1, :shaky)]) == :rusty
  expect grip_on(1, [thabo_leads(1, :rough)]) == :rusty
}

test "watching a part, or running another, teaches nothing" {
  memory = Memory([thabo_leads(1, :sharp)], march(1), march(1), 14)
  expect memory.grip(lerato, lead) == :unknown
  expect memory.grip(thabo, wing) == :unknown
}

test "the latest date counts, whatever order the log was written in" {
  expect grip_on(6, [thabo_leads(5, :rough), thabo_leads(2, :sharp)]) == :rusty
  expect grip_on(6, [thabo_leads(5, :sharp), thabo_leads(2, :rough)]) == :fresh
}

test "of two runs on one day, the one that was logged later counts" {
  expect grip_on(5, [thabo_leads(5, :rough), thabo_leads(5, :sharp)]) == :fresh
  expect grip_on(5, [thabo_leads(5, :sharp), thabo_leads(5, :rough)]) == :rusty
}

test "a rehearsal that hasn't happened yet doesn't count, even for a later show" {
  expect Memory([thabo_leads(9, :sharp)], march(8), march(10), 14).grip(thabo, lead) == :unknown
}

test "a run that's fresh today can be rusty by the show" {
  expect Memory([thabo_leads(1, :sharp)], march(6), march(20), 14).grip(thabo, lead) == :rusty
}
