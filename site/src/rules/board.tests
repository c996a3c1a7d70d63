import ./fixtures { duet, fresh, lead, march, wing }
import ./rehearsal_draft { RehearsalDraft }
import ./twists { Story }

fn with_three_routines() -> Board {
  var board = Board()
  for id in 1..=3 {
    board.save_routine(Routine { ..duet(:learning), id: RoutineId(id) })
  }

  board
}

fn order(board: Board) -> List<Int> { board.routines.map(it => Int(it.id)) }

test "a dancer who leaves is still named, and a namesake doesn't inherit their practice" {
  var board = Board()
  first = board.add_dancer("Thabo")
  board.record(fresh(first, lead))
  board.remove_dancer(Dancer { id: first, name: "Thabo" })
  expect board.dancer(first)?.name == "Thabo" and board.lineup.dancers().is_empty()

  second = board.add_dancer("Thabo")
  expect board.dancer_named("THABO") == second
  expect board.memory(march(20)).grip(second, lead) == :unknown
}

test "a part that's dropped keeps the name that it last had" {
  var board = Board()
  board.save_routine(duet(:ready))
  board.save_routine(Routine { ..duet(:ready), name: "Solo", parts: [duet(:ready).parts[0]] })
  expect board.part_name(lead) == PartName { routine: "Solo", part: "Lead" }
  expect board.part_name(wing) == PartName { routine: "Duet", part: "Wing" }
}

test "a routine keeps its place when it's edited, and can be moved" {
  var board = with_three_routines()
  board.save_routine(Routine { ..duet(:ready), id: RoutineId(2) })
  expect order(board) == [1, 2, 3]
  board.reorder(RoutineId(1), RoutineId(3))
  expect order(board) == [2, 1, 3]
  board.reorder(RoutineId(2), none)
  expect order(board) == [1, 3, 2]
}

test "the first routine stays first when it's edited, and not when it's dropped" {
  var board = with_three_routines()
  board.put_first(RoutineId(2))
  board.save_routine(Routine { ..duet(:ready), id: RoutineId(2) })
  board.remove_routine(board.routines[0])
  expect board.first_routine == RoutineId(2)
  board.put_first(RoutineId(1))
  expect board.first_routine == RoutineId(2)
  board.remove_routine(board.routines[0])
  expect board.first_routine is none
}

test "only logging, correcting and deleting change the log, and each by one rehearsal" (
  story: Story,
) {
  var board = story.start.board()
  for twist in story.twists {
    var expected = copy board.log
    at = match twist {
      :correct(which, _) | :delete(which) => which % max(expected.size, 1)
      else => expected.size
    }

    draft = twists.draft_for(board, twist)
    twists.apply(edit board, twist)
    if twist is :delete(_) and at < expected.size { _ = expected.remove(at) }
    if draft is some(written) {
      saved = board.log[at]
      expect saved.date == written.date and Set.of(saved.attended) == written.attended
      expect saved.runs == runs_of_those_who_came(written)
      if at < expected.size {
        expected[at] = Rehearsal { ..saved, id: expected[at].id }
      } else {
        expected.push(saved)
      }
    }

    expect board.log == expected
  }
}

fn runs_of_those_who_came(draft: RehearsalDraft) -> List<Run> {
  var runs = List<Run>()
  for section in draft.sections {
    for line in section.lines {
      if line.dancer is some(dancer) and draft.attended.has(dancer) {
        runs.push(Run { dancer, part: line.part, outcome: line.outcome })
      }
    }
  }

  runs
}
