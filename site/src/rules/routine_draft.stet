// A routine while it's being added or edited.
import unicode
import ./board { Board }
import ./crew { Part, PartId, Routine, RoutineId, Stage }
import ./edition { Edition, changed_elsewhere }
import ./names { name_key }

// A part that has an id keeps it through a change of name, and so keeps its rehearsals.
pub data PartDraft { id: PartId? = none, name: Text = "" }

pub data RoutineDraft {
  // The edition of the board that has the original. A new routine can go on any.
  edition: Edition? = none,
  // The routine as it was when the form was opened, or none for a new one.
  original: Routine? = none,
  name: Text = "",
  length: Text = "3:00",
  parts: List<PartDraft>,
}

pub fn blank() -> RoutineDraft {
  RoutineDraft { parts: ["Left", "Lead", "Right"].map(name => PartDraft { name }) }
}

pub fn from_routine(board: Board, routine: Routine) -> RoutineDraft {
  parts = routine.parts.map(part => PartDraft { id: part.id, name: part.name })
  RoutineDraft {
    edition: Edition(board),
    original: routine,
    name: routine.name,
    length: crew.clock_text(routine.length),
    parts,
  }
}

// Whether the routine is still on the board as it was, with each of the parts that this draft
// keeps. It may have been moved, since saving leaves its mark alone.
fn RoutineDraft.is_up_to_date(self, board: Board) -> Bool {
  original = @original else return @parts.all(part => part.id is none)
  routine = board.routine(original.id) else return false
  @edition is some(opened_on)
    and opened_on.matches(board)
    and routine == Routine { ..original, marked: routine.marked }
    and @parts.all(part => if part.id is some(kept) { routine.has_part(kept) } else { true })
}

fn RoutineDraft.keeps_no_part_twice(self) -> Bool {
  every at, part in @parts {
    part.id is none or every earlier in 0..at { @parts[earlier].id != part.id }
  }
}

// Says what has to be put right before this can be saved.
pub fn RoutineDraft.problem(self, board: Board) -> Text? {
  if not @is_up_to_date(board) { return changed_elsewhere }

  name = name_key(@name)
  if name.is_empty() { return "Give the routine a name." }
  if board.routines.any(other => other.id != @original?.id and name_key(other.name) == name) {
    return "Another routine has that name."
  }

  if crew.parse_length(@length) is none {
    return "Write the length as minutes and seconds, such as 3:30, and keep it under an hour."
  }

  part_names = @parts.map(part => name_key(part.name))
  if part_names.is_empty() { return "A routine needs at least one part." }
  if part_names.has("") { return "Give each part a name." }
  if Set.of(part_names).size < part_names.size { return "Give each part a different name." }
  none
}

pub fn RoutineDraft.save(self, edit board: Board) {
  require @is_up_to_date(board) and @keeps_no_part_twice()
  claim identical(board.log, old board.log)
  claim if old board.has_sound_ids() { board.has_sound_ids() }

  // It writes over nothing but what its form was opened with.
  claim if old board.has_sound_ids() {
    every was in old board.routines {
      board.routines.has(was)
        or (@original is some(original) and was == Routine { ..original, marked: was.marked })
    }
  }

  // Editing a routine never moves it. A part that's kept has its id, and so its rehearsals, and any
  // other has an id that this board has never given out.
  claim any saved in board.routines {
    (@original is none or saved.id == @original?.id)
      and saved.length == crew.parse_length(@length)
      and saved.marked == ((old board).routine(saved.id)?.marked else Stage.learning)
      and saved.parts.size == @parts.size
      and every at, part in saved.parts {
        if @parts[at].id is some(kept) { part.id == kept } else { Int(part.id) > old board.last_id }
      }
  }

  length = crew.parse_length(@length) else panic("a draft with a problem can't be saved")
  id = @original?.id else RoutineId(board.new_id())
  var parts = List<Part>()
  spec start = board
  for at, part in @parts {
    invariant board.routines == start.routines
      and identical(board.log, start.log)
      and board.last_id >= start.last_id
    invariant parts.size == at and every done in 0..at {
      if @parts[done].id is some(kept) {
        parts[done].id == kept
      } else {
        start.last_id < Int(parts[done].id) <= board.last_id
      }
    }

    invariant if start.has_sound_ids() { parts.all_distinct(it => it.id) }

    parts.push(Part { id: part.id else PartId(board.new_id()), name: unicode.trim(part.name) })
  }

  marked = board.routine(id)?.marked else Stage.learning
  board.save_routine(Routine { id, name: unicode.trim(@name), length, parts, marked })
}
