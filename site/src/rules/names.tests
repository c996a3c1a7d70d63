// Wherever a name is checked, it counts as it looks.
import json
import ../sample
import ./board { Board, Show }
import ./fixtures { march }
import ./routine_draft { PartDraft, RoutineDraft }
import ./show_draft { ShowDraft }
import ./twists { Which }

table Invisible      | text: Str {
  zero_width_space   | "\u{200b}"
  joiner             | "\u{200d}"
  word_joiner        | "\u{2060}"
  byte_order_mark    | "\u{feff}"
  soft_hyphen        | "\u{ad}"
  right_to_left_mark | "\u{200f}"
  variation_selector | "\u{fe0f}"
  hangul_filler      | "\u{3164}"
  tag                | "\u{e0061}"
  control            | "\u{1}"
  blank_braille      | "\u{2800}"
}

// Each goes before one of the name's characters, or at its end.
fn with_hidden(name: Str, hidden: [(Invisible, Size)]) -> Text {
  var pieces = List<Text>()
  for letter in name.chars { pieces.push("{letter}") }
  for (invisible, at) in hidden { pieces.insert(at % (pieces.size + 1), invisible.text) }
  pieces.join("")
}

// What's said of the name for a new dancer, a renamed one, a routine, a part and the show.
fn problems(board: Board, name: Str) -> List<Text?> {
  parts = ["Thabo", "Two Hats", "René"].map(it => PartDraft { name: it })
  [
    board.name_problem(name, none),
    board.name_problem(name, board.dancers[1].id),
    RoutineDraft { name, parts }.problem(board),
    RoutineDraft { name: "Shoeshine", parts: parts + [PartDraft { name }] }.problem(board),
    ShowDraft { ..show_draft.from_board(board), show: Show { name } }.problem(board),
  ]
}

test "invisible characters change nothing that's said of a name" (
  which: Which,
  hidden: List<(Invisible, Size)>,
) {
  board = sample.crew(march(1))
  name = ["", "  ", "Thabo", " two hats ", "Rene\u{301}", "Lerato", "Palesa"][which]
  expect problems(board, with_hidden(name, hidden)) == problems(board, name)
}

test "a name that's only invisible is refused everywhere, and one that can be seen isn't" {
  board = sample.crew(march(1))
  expect problems(board, " {each(Invisible.all).text} ") == [
    "A dancer needs a name.", "A dancer needs a name.", "Give the routine a name.",
    "Give each part a name.", "Give the show a name.",
  ]

  for name in ["Tha bo", "Thabó", "🕺\u{200d}♂\u{fe0f}"] {
    expect problems(board, name).all(it => it is none)
  }
}

test "a board that has such names still opens, and neither twin can take the other's" {
  var twins = Board()
  first = twins.add_dancer("Thabo\u{200b}")
  second = twins.add_dancer("Thabo")
  twins.add_dancer("\u{200b}")
  RoutineDraft { name: "\u{200b}", parts: [PartDraft { name: "\u{200b}" }] }.save(edit twins)
  text = json.encode(twins)
  expect board.from_saved(text) == twins and board.from_backup(text) == twins
  for id in [first, second] {
    expect twins.name_problem("Thabo", id) is not none and twins.name_problem("Bra T", id) is none
  }
}
