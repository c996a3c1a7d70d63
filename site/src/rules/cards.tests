import ./fixtures { duet, fresh, lead, lerato, memory_of, rusty, sipho, thabo, wing }
import ./logbook { Rehearsal }

fn trio() -> Board {
  var board = Board()
  for name in ["Thabo", "Lerato", "Sipho"] { board.add_dancer(name) }
  board
}

fn problems(board: Board, log: [Rehearsal]) -> List<Text> {
  card(board, memory_of(log), duet(:ready)).problems
}

test "a card says why a part is empty" {
  expect problems(trio(), []) == ["Nobody available knows Lead or Wing."]
  expect problems(Board(), []) == ["Needs 2 dancers, and the lineup has 0."]
  expect problems(trio(), [fresh(thabo, lead), rusty(thabo, wing)])
    == ["Wing needs Thabo, who can’t be in two places."]
}

test "a card names each dancer who isn't fresh" {
  var board = trio()
  expect problems(board, [fresh(thabo, lead), fresh(lerato, wing)]).is_empty()

  board.lineup.pin(duet(:ready), lead, sipho)
  expect problems(board, [fresh(thabo, lead), rusty(lerato, wing)])
    == ["Sipho has never run Lead.", "Lerato is rusty on Wing."]
}
