// A made-up crew for the first visit, four days before a show.
import time { Date }
import ./rules/board { Board }
import ./rules/crew { DancerId, Length, Part, PartId, Routine, RoutineId, Stage }
import ./rules/logbook { Outcome, Rehearsal, RehearsalId, Run }
import ./rules/show { Show }

const names: List<Text> = ["Thabo", "Lerato", "Sipho", "Naledi", "Kagiso", "Zanele", "Bongani"]

pub fn crew(today: Date) -> Board {
  claim result.has_sound_ids() and result.has_only_crew_in_lineup()

  var board = Board()
  for name in names { board.add_dancer(name) }
  add_routines(edit board)
  add_rehearsals(edit board, today)
  board.show = Show { name: "Vilakazi Street Festival", date: today.plus_days(4) }
  board.lineup.set_available(dancer(board, "Bongani"), false)
  board
}

pub fn is_sample(board: Board) -> Bool { board.dancers.map(it => it.name) == names }

fn add_routines(edit board: Board) {
  claim if old board.has_sound_ids() { board.has_sound_ids() }

  add_routine(edit board, "Staff Rider", 210, :ready, ["Door", "Whistle", "Roof", "Tail"])
  add_routine(edit board, "Dice Game", 165, :ready, ["Banker", "Roller", "Lookout"])
  add_routine(edit board, "Two Hats", 110, :ready, ["Call", "Answer"])
  add_routine(edit board, "S’parapara", 250, :ready, ["Left", "Heel", "Lead", "Toe", "Right"])
  add_routine(edit board, "Taxi Rank", 200, :ready, ["Hawker", "Driver", "Marshal", "Fare"])
  add_routine(edit board, "Kwaito Sunday", 180, :cleaning, ["Echo", "Lead", "Anchor"])
  add_routine(edit board, "All Stars Finale", 300, :learning, [
    "Left", "Spin", "Lead", "Flip", "Right",
  ])
}

fn add_rehearsals(edit board: Board, today: Date) {
  claim if old board.has_sound_ids() { board.has_sound_ids() }

  add_rehearsal(edit board, today, 19, "Full call at the community hall.", [
    ran("S’parapara", :sharp, ["Sipho", "Naledi", "Thabo", "Lerato", "Kagiso"]),
    ran("Dice Game", :sharp, ["Thabo", "Kagiso", "Zanele"]),
    ran("Two Hats", :sharp, ["Bongani", "Sipho"]),
  ])
  add_rehearsal(edit board, today, 9, "Second cast on Staff Rider.", [
    ran("Staff Rider", :sharp, ["Zanele", "Lerato", "Kagiso", "Bongani"]),
    ran("Taxi Rank", :sharp, ["Zanele", "Bongani", "Thabo", "Lerato"]),
  ])
  add_rehearsal(edit board, today, 5, "Load shedding, so we danced to whistles.", [
    ran("S’parapara", :sharp, ["Sipho", "Bongani", "Thabo", "Lerato", "Kagiso"]),
    ran("Dice Game", :sharp, ["Kagiso", "Sipho", "Zanele"]),
    ran("Kwaito Sunday", :shaky, ["Zanele", "Lerato", "Kagiso"]),
  ])
  add_rehearsal(edit board, today, 2, "First go at the finale.", [
    ran("Staff Rider", :sharp, ["Lerato", "Thabo", "Sipho", "Naledi"]),
    ran("Two Hats", :sharp, ["Thabo", "Naledi"]),
    ran("Kwaito Sunday", :sharp, ["Naledi", "Lerato"]),
    ran("All Stars Finale", :rough, ["Sipho", "Naledi", "Thabo"]),
  ])
}

fn add_routine(edit board: Board, name: Str, length: Length, marked: Stage, part_names: [Str]) {
  claim if old board.has_sound_ids() { board.has_sound_ids() }

  var parts = List<Part>()
  spec start = board
  for part in part_names {
    invariant start.last_id <= board.last_id and parts.all_distinct(it => it.id)
    invariant every made in parts { start.last_id < Int(made.id) <= board.last_id }

    parts.push(Part { id: PartId(board.new_id()), name: part })
  }

  id = RoutineId(board.new_id())
  board.save_routine(Routine { id, name, length, parts, marked })
}

// The dancers took the routine's first parts, in order.
data RunThrough { routine: Text, outcome: Outcome, dancers: List<Text> }

fn ran(routine: Str, outcome: Outcome, dancers: [Text]) -> RunThrough {
  RunThrough { routine, outcome, dancers }
}

fn add_rehearsal(edit board: Board, today: Date, days_ago: Int, note: Str, throughs: [RunThrough]) {
  claim if old board.has_sound_ids() { board.has_sound_ids() }

  var runs = List<Run>()
  for through in throughs {
    routine =
      board.routines.first_where(it => it.name == through.routine) else panic("misspelled routine")
    for at, name in through.dancers {
      runs.push(Run {
        dancer: dancer(board, name),
        part: routine.parts[at].id,
        outcome: through.outcome,
      })
    }
  }

  attended = board.dancers.map(it => it.id).filter(id => runs.any(run => run.dancer == id))
  id = RehearsalId(board.new_id())
  board.record(Rehearsal { id, date: today.plus_days(-days_ago) else today, attended, runs, note })
}

fn dancer(board: Board, name: Str) -> DancerId {
  board.dancer_named(name) else panic("misspelled dancer")
}
