// What the board says about each routine: its stage, its cast, and what's holding it back.
import ./board { Board }
import ./crew { Dancer, DancerId, Part, Routine, Stage }
import ./memory { Grip, Memory }
import ./readiness

pub data Spot { part: Part, dancer: Dancer?, grip: Grip, is_pinned: Bool }
pub data Card { routine: Routine, stage: Stage, spots: List<Spot>, problems: List<Text> }

pub fn Card.has_slid(self) -> Bool { @stage != @routine.marked }

// The spot has this part, and the dancer who was cast in it, with how well they know it.
spec fn Spot.shows(self, part: Part, pick: DancerId?, board: Board, memory: Memory) -> Bool {
  @part == part and match pick {
    some(id) => @dancer == board.dancer(id)
      and @grip == memory.grip(id, part.id)
      and @is_pinned == (board.lineup.pins.get(part.id) == id)
    none => @dancer is none and @grip == :unknown and not @is_pinned
  }
}

pub fn card(board: Board, memory: Memory, routine: Routine) -> Card {
  spec picks = readiness.cast(routine, board.lineup, memory)
  claim result.routine == routine
  claim result.stage == readiness.stage(routine, board.lineup, memory)
  claim result.spots.size == routine.parts.size
  claim every at, spot in result.spots { spot.shows(routine.parts[at], picks[at], board, memory) }

  // A card in Ready names a fresh dancer in every spot, and has no complaint.
  claim if result.stage == :ready and board.has_only_crew_in_lineup() {
    result.problems.is_empty() and every spot in result.spots {
      spot.dancer is some(dancer)
        and board.dancers.has(dancer)
        and board.lineup.available.has(dancer.id)
        and memory.grip(dancer.id, spot.part.id) == :fresh
    }
  }

  cast = readiness.cast(routine, board.lineup, memory)
  var spots = List<Spot>()
  for at, part in routine.parts {
    spots.push(match cast[at] {
      some(id) => Spot {
        part,
        dancer: board.dancer(id),
        grip: memory.grip(id, part.id),
        is_pinned: board.lineup.pinned(part.id) == id,
      }
      none => Spot { part, dancer: none, grip: :unknown, is_pinned: false }
    })
  }

  var problems = spots.filter_map(spot => weakness(spot, memory))
  if shortage(board, memory, spots) is some(text) { problems.insert(0, text) }
  Card { routine, stage: readiness.stage(routine, board.lineup, memory), spots, problems }
}

// Says why some parts are empty, if they are.
fn shortage(board: Board, memory: Memory, spots: [Spot]) -> Text? {
  claim (result is none) == every spot in spots { spot.dancer is not none }

  empty = spots.filter(spot => spot.dancer is none).map(spot => spot.part)
  if empty.is_empty() { return none }

  available = board.lineup.dancers()
  if available.size < spots.size {
    return "Needs {spots.size.with_noun("dancer", "dancers")}, and the lineup has {available.size}."
  }

  unknown = empty.filter(part => available.all(dancer => memory.grip(dancer, part.id) == :unknown))
  if not unknown.is_empty() {
    return "Nobody available knows {join(unknown.map(it => it.name), "or")}."
  }

  part = empty[0]
  busy =
    board.dancers.filter(it => available.has(it.id) and memory.grip(it.id, part.id) != :unknown)
  "{part.name} needs {join(busy.map(it => it.name), "or")}, who can’t be in two places."
}

// Says why the dancer in a spot isn't fit to perform it, if they aren't.
fn weakness(spot: Spot, memory: Memory) -> Text? {
  claim (result is none) == (spot.dancer is none or spot.grip == :fresh)

  dancer = try spot.dancer
  match spot.grip {
    :fresh => none
    :unknown => "{dancer.name} has never run {spot.part.name}."
    :rusty if memory.last_run(dancer.id, spot.part.id)?.outcome == :rough =>
      "{dancer.name} was rough on {spot.part.name}."
    :rusty if memory.is_fresh_today(dancer.id, spot.part.id) =>
      "{dancer.name} will be rusty on {spot.part.name} by the show."
    :rusty => "{dancer.name} is rusty on {spot.part.name}."
  }
}

// Joins names as a sentence does, as in "Lead, Heel or Toe".
pub fn join(names: [Text], word: Str) -> Text {
  if names.size < 2 { return names.join("") }
  "{names[..names.size - 1].join(", ")} {word} {names[names.size - 1]}"
}
