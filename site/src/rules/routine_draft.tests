import json

fn add(edit board: Board, name: Str, parts: [Str]) {
  RoutineDraft { name, parts: parts.map(part => PartDraft { name: part }) }.save(edit board)
}

// A board that's started over hands out the same ids again.
test "an edit that was begun on another board can't take a part from a different routine" {
  var first = Board()
  add(edit first, "Quartet", ["Door", "Whistle", "Roof", "Tail"])
  var draft = from_routine(first, first.routines[0])
  _ = draft.parts.remove(2)

  var second = Board()
  add(edit second, "Duet", ["Call", "Answer"])
  add(edit second, "Solo", ["Lead"])
  if draft.problem(second) is none { draft.save(edit second) }
  expect board.from_backup(json.encode(second)) is not none
  expect second.routines.map(it => it.name) == ["Duet", "Solo"]
}
