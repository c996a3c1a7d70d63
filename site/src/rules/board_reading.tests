import ../sample
import ./fixtures { march }
import ./twists { Story, Which, pick }

test "a board from before the run-up opens with no bookings and no routine first" {
  older = `{"evening":{"minutes":60,"absent":[]},"edition":7,"last_id":0}`
  expected = Board { last_id: 0, edition: 7, evening: Evening { minutes: 60 } }
  expect from_saved(older) == expected and from_backup(older) == expected
  expect expected.bookings.upcoming(march(1)).is_empty() and expected.first_routine is none
}

test "a board from before the water break opens with none, as the sample and a new board do" {
  board = sample.crew(march(1))
  older = json.encode(board).replace(`,"break_minutes":0`, "")
  expect not older.contains("break") and from_saved(older) == board and from_backup(older) == board
  expect board.show.break_minutes == 0 and Board().show.break_minutes == 0
}

test "a board is only read if its water break is from 0 to 30 minutes, in fives" {
  minutes = each(-5..=40)
  text = json.encode(Board()).replace(`"break_minutes":0`, "\"break_minutes\":{minutes}")
  expected: Int? = if [0, 5, 10, 15, 20, 25, 30].has(minutes) { minutes } else { none }
  expect from_saved(text).map(it => Int(it.show.break_minutes)) == expected
  expect from_backup(text).map(it => Int(it.show.break_minutes)) == expected
}

test "a first routine that isn't on the board is let go, or refused in a backup" {
  board = sample.crew(march(1))
  text = json.encode(Board { ..board, first_routine: RoutineId(45) })
  expect from_saved(text) == board and from_backup(text) is none
}

test "a booking that the form would never save can't be read" {
  text =
    json.encode(twists.twisted_sample([:book(twists.Slot { day: 2, fives: 7, missing: none })]))
  others = List.filled_by(20, at => "\"{march(10 + at)}\":\{},").join("")
  (good, bad) = each(
    (`"minutes":35`, `"minutes":36`),
    (`"minutes":35`, `"minutes":245`),
    (`"2027-03-03":`, `"2027-03-32":`),
    (`"2027-03-03":`, others + `"2027-03-03":`),
  )
  expect text.contains(good) and from_backup(text) is not none
  expect from_backup(text.replace(good, bad)) is none
    and from_saved(text.replace(good, bad)) is none
}

test "a backup reads back, unless it has been damaged" {
  board = sample.crew(march(20))
  text = json.encode(board)
  expect from_backup(text) == board

  (good, bad) = each(
    (`"id":2,"name":"Lerato"`, `"id":1,"name":"Lerato"`),
    (`"available":[1,`, `"available":[99,`),
    (`"attended":[1,`, `"attended":[`),
    (`"part":8,`, `"part":999,`),
    (`"length":210`, `"length":0`),
    (`"last_id":44`, `"last_id":43`),
  )
  expect text.contains(good) and from_backup(text.replace(good, bad)) is none
}

// The sample's ids run from 1 to 44. Thabo has left, and Staff Rider has dropped its first part, so
// ids 1 and 8 are those of a former dancer and a former part.
test "a board in which any two things share an id isn't read, as saved or as a backup" {
  (changed, shared) = (each(1, 2, 9, 12, 40, 41, 44), each(1..=44))
  board = twists.twisted_sample([:remove_dancer(0), :edit_routine(0, 210, 0, false)])
  text = json.encode(board)
  expect text.contains("\"id\":{changed},")
  edited = text.replace("\"id\":{changed},", "\"id\":{shared},")
  expected: Board? = if changed == shared { board } else { none }
  expect from_saved(edited) == expected and from_backup(edited) == expected
}

test "however a board is pinned, it's read with each dancer's first pin in each routine" (
  story: Story,
  pins: List<(Which, Which, Which)>,
) {
  var board = story.board()
  for (at, part, who) in pins {
    routine = pick(board.routines, at % 2) else continue
    dancer = pick(board.dancers, who % 3) else continue
    board.lineup.pins[routine.parts[part % routine.parts.size].id] = dancer.id
  }

  // Pinning lets go of a dancer's other pin in that routine, so the last part has to go first.
  var expected = copy board
  for routine in board.routines {
    for part in reverse routine.parts {
      if board.lineup.pins.get(part.id) is some(dancer) { expected.pin(part.id, dancer) }
    }
  }

  expect from_saved(json.encode(board)) == expected and from_backup(json.encode(board)) == expected
}

test "a backup reads back after every change that the page can make" (story: Story) {
  var board = story.start.board()
  for twist in story.twists {
    twists.apply(edit board, twist)
    expect from_backup(json.encode(board)) == board
  }
}
