// Wherever a name is checked, it counts as it looks.
import json
import ../sample
import ./board { Board }
import ./fixtures { march }
import ./routine_draft { PartDraft, RoutineDraft }
import ./show { Show }
import ./show_draft { ShowDraft }
import ./twists { Which }

table Invisible      | text: Str {
  zero_width_space   | "\u{200b}"
  joiner             | "\u{200d}"
  word_joiner        | "\u{2060}"
  byte_order_mark    | "\u{feff}"
  soft_hyphen        | "\u{ad}"
  right_to_left_mark | "\u{200f}"
  variation_selector | "\u{fe0f}"
  hangul_filler      | "\u{3164}"
  tag                | "\u{e0061}"
  control            | "\u{1}"
  blank_braille      | "\u{2800}"
}

// Each goes before one of the name's characters, or at its end.
fn with_hidden(name: Str, hidden: [(Invisible, Size)]) -> Text {
  var pieces = List<Text>()
  for letter in name.chars { pieces.push("{letter}") }
  for (invisible, at) in hidden { pieces.insert(at % (pieces.size + 1), invisible.text) }
  pieces.join("")
}

// What's said of the name for a new dancer, a renamed one, a routine, a part and the show.
fn problems(board: Board, name: Str) -> List<Text?> {
  parts = ["Thabo", "Two Hats", "René"].map(it => PartDraft { name: it })
  [
    board.name_problem(name, none),
    board.name_problem(name, board.dancers[1].id),
    RoutineDraft { name, parts }.problem(board),
    RoutineDraft { name: "Shoeshine", parts: parts + [PartDraft { name }] }.problem(board),
    ShowDraft { ..show_draft.from_board(board), show: Show { name } }.problem(board),
  ]
}

test "invisible characters change nothing that's said of a name" (
  which: Which,
  hidden: List<(Invisible, Size)>,
) {
  board = sample.crew(march(1))
  name = ["", "  ", "Thabo", " two hats ", "Rene\u{301}", "Lerato", "Palesa"][which]
  expect problems(board, with_hidden(name, hidden)) == problems(board, name)
}

// Unicode's White_Space characters, of which those from U+2000 to U+200A are given by their ends.
table Space    | text: Str {
  plain        | " "
  tab          | "\t"
  line_feed    | "\n"
  vertical_tab | "\u{b}"
  form_feed    | "\u{c}"
  line_return  | "\r"
  next_line    | "\u{85}"
  no_break     | "\u{a0}"
  ogham        | "\u{1680}"
  en_quad      | "\u{2000}"
  hair         | "\u{200a}"
  line         | "\u{2028}"
  paragraph    | "\u{2029}"
  narrow       | "\u{202f}"
  mathematical | "\u{205f}"
  ideographic  | "\u{3000}"
}

test "any run of whitespace inside a name counts as one space" (
  first: Space,
  more: List<Space>,
  hidden: List<(Invisible, Size)>,
) {
  var board = sample.crew(march(1))
  board.add_dancer("Two Hats")
  name = with_hidden("Two{first.text}{more.map(it => it.text).join("")}Hats", hidden)
  expect problems(board, name) == problems(board, "Two Hats")
  expect problems(board, name)[..4].all(it => it is not none)
}

test "a name that's only invisible is refused everywhere, and one that can be seen isn't" {
  board = sample.crew(march(1))
  expect problems(board, " {each(Invisible.all).text} ") == [
    "A dancer needs a name.", "A dancer needs a name.", "Give the routine a name.",
    "Give each part a name.", "Give the show a name.",
  ]

  for name in ["Tha bo", "TwoHats", "Thabó", "🕺\u{200d}♂\u{fe0f}"] {
    expect problems(board, name).all(it => it is none)
  }
}

test "a board that has such names still opens, and neither twin can take the other's" {
  (name, twin) = each(("Thabo", "Thabo\u{200b}"), ("Thabo M", "Thabo  M"))
  var twins = Board()
  first = twins.add_dancer(twin)
  second = twins.add_dancer(name)
  twins.add_dancer("\u{200b}")
  RoutineDraft { name: "\u{200b}", parts: [PartDraft { name: "\u{200b}" }] }.save(edit twins)
  text = json.encode(twins)
  expect board.from_saved(text) == twins and board.from_backup(text) == twins
  for id in [first, second] {
    expect twins.name_problem(name, id) is not none and twins.name_problem("Bra T", id) is none
  }
}
