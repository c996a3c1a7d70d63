import ./fixtures { duet, fresh, lead, lerato, march, memory_of, rusty, sipho, thabo, wing }
import ./logbook { Rehearsal }
import ./twists { DaysLater, Story }

fn trio() -> Board {
  var board = Board()
  for name in ["Thabo", "Lerato", "Sipho"] { board.add_dancer(name) }
  board
}

fn problems(board: Board, log: [Rehearsal]) -> List<Text> {
  card(board, memory_of(log), duet(:ready)).problems
}

test "a card says why a part is empty" {
  expect problems(trio(), []) == ["Nobody available knows Lead or Wing."]
  expect problems(Board(), []) == ["Needs 2 dancers, and the lineup has 0."]
  expect problems(trio(), [fresh(thabo, lead), rusty(thabo, wing)])
    == ["Wing needs Thabo, who can’t be in two places."]
}

test "a dancer who is away isn't named as being in two places" {
  var board = trio()
  board.lineup.set_available(sipho, false)
  expect problems(board, [fresh(thabo, lead), rusty(thabo, wing), fresh(sipho, wing)])
    == ["Wing needs Thabo, who can’t be in two places."]
}

test "a card names each dancer who isn't fresh" {
  var board = trio()
  expect problems(board, [fresh(thabo, lead), fresh(lerato, wing)]).is_empty()

  board.lineup.pin(duet(:ready), lead, sipho)
  expect problems(board, [fresh(thabo, lead), rusty(lerato, wing)])
    == ["Sipho has never run Lead.", "Lerato is rusty on Wing."]
}

test "a card that has slid always says why, and a ready one has no complaint" (
  story: Story,
  later: DaysLater,
) {
  board = story.board()
  memory = board.memory(march(1 + later))
  for routine in board.routines {
    shown = card(board, memory, routine)
    if shown.has_slid() { expect not shown.problems.is_empty() }
    if shown.stage == :ready { expect shown.problems.is_empty() }
    if shown.stage == :cleaning { expect shown.spots.all(spot => spot.grip != :unknown) }
    for spot in shown.spots {
      if board.lineup.pinned(spot.part.id) is some(dancer) { expect spot.dancer?.id == dancer }
    }
  }
}

// A board with no show date says how each dancer stands today.
test "what a card says of a dancer is true today" (story: Story, later: DaysLater) {
  var board = story.board()
  judged = board.memory(march(1 + later))
  shown = board.routines.map(routine => card(board, judged, routine))
  board.show.date = none
  now = board.memory(march(1 + later))
  for it in shown {
    for spot in it.spots {
      dancer = spot.dancer else continue
      (who, part) = (dancer.name, spot.part.name)
      grip = now.grip(dancer.id, spot.part.id)
      was_rough = now.last_run(dancer.id, spot.part.id)?.outcome == :rough
      expect it.problems.has("{who} has never run {part}.") == (grip == :unknown)
      expect it.problems.has("{who} was rough on {part}.") == was_rough
      expect it.problems.has("{who} is rusty on {part}.") == (grip == :rusty and not was_rough)
      expect it.problems.has("{who} will be rusty on {part} by the show.")
        == (grip == :fresh and spot.grip != :fresh)
    }
  }
}

test "what a card says of an empty part is true" (story: Story, later: DaysLater) {
  board = story.board()
  memory = board.memory(march(1 + later))
  in_show = board.dancers.filter(it => board.lineup.available.has(it.id))
  for routine in board.routines {
    shown = card(board, memory, routine)
    empty = shown.spots.filter(spot => spot.dancer is none).map(spot => spot.part)
    first = empty.first() else continue
    unknown = empty.filter(part => in_show.all(it => memory.last_run(it.id, part.id) is none))
    if in_show.size < routine.parts.size {
      needed = routine.parts.size.with_noun("dancer", "dancers")
      expect shown.problems[0] == "Needs {needed}, and the lineup has {in_show.size}."
    } else if not unknown.is_empty() {
      expect shown.problems[0] == "Nobody available knows {join(unknown.map(it => it.name), "or")}."
    } else {
      knowing = in_show.filter(it => memory.last_run(it.id, first.id) is not none)
      names = join(knowing.map(it => it.name), "or")
      expect shown.problems[0] == "{first.name} needs {names}, who can’t be in two places."
      expect knowing.all(dancer => shown.spots.any(spot => spot.dancer == dancer))
    }
  }
}
