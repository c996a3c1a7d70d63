// Reads a saved board or a backup. It's a part of board.stet, since it checks and repairs fields
// that no other module may write.
part of board

// Reads a backup, which may have been damaged or edited by hand.
pub fn from_backup(text: Str) -> Board? {
  claim if result is some(restored) {
    restored.has_sound_ids()
      and restored.has_only_crew_in_lineup()
      and restored.lineup.pins_nobody_twice(restored.routines)
  }

  claim if result is some(restored) and json.try_decode<Board>(text) is some(was) {
    restored.lineup.has_first_pins_of(was.lineup, was.routines) and restored.is_but_for_pins(was)
  }

  var board = try json.try_decode<Board>(text)
  if not board.is_consistent() { return none }
  board.lineup.keep_first_pins(board.routines)
  board
}

// Reads the board that's saved in the browser. It may be the only copy, so a wrong count of ids, a
// stranger in the lineup or a missing first routine is put right, where a backup would be refused.
// A shared id can't be.
pub fn from_saved(text: Str) -> Board? {
  spec found = json.try_decode<Board>(text)
  claim if found is some(was) and was.is_consistent() {
    result is some(now) and now.is_but_for_pins(was)
  }

  claim (result is not none)
    == (found is some(was)
      and was.ids().all_distinct(it => it)
      and every id in was.ids() { id <= Size.largest() })
  claim if result is some(now) and found is some(was) {
    now.log == was.log
      and now.routines == was.routines
      and now.dancers == was.dancers
      and now.lineup.has_first_pins_of(was.lineup, was.routines)
  }

  claim if result is some(now) {
    now.has_sound_ids()
      and now.has_only_crew_in_lineup()
      and now.lineup.pins_nobody_twice(now.routines)
      and every dancer in now.dancers + now.former_dancers { Int(dancer.id) <= now.last_id }
  }

  var board = try json.try_decode<Board>(text)
  ids = board.ids()
  if Set.of(ids).size < ids.size { return none }
  board.last_id = try Size.of(max(board.last_id, ids.max() else 0))
  proof listed_ids_are_sound(board.routines, board.log, board.last_id)
  crew_ids = board.dancers.map(it => it.id)
  board.lineup.available.retain(id => crew_ids.has(id))
  if not board.has_routine_or_none(board.first_routine) { board.first_routine = none }
  board.lineup.keep_first_pins(board.routines)
  board
}

spec fn Board.is_but_for_pins(self, other: Board) -> Bool {
  self == Board { ..other, lineup: Lineup { ..other.lineup, pins: @lineup.pins } }
}

fn Board.ids(self) -> List<Int> {
  claim every dancer in @dancers + @former_dancers { result.has(Int(dancer.id)) }
  claim every routine in @routines {
    result.has(Int(routine.id)) and every part in routine.parts { result.has(Int(part.id)) }
  }

  claim every rehearsal in @log { result.has(Int(rehearsal.id)) }
  claim if result.all_distinct(it => it) {
    @routines.map(it => Int(it.id)).all_distinct(it => it)
      and part_ids(@routines).all_distinct(it => it)
      and @log.map(it => Int(it.id)).all_distinct(it => it)
  }

  (@dancers + @former_dancers).map(it => Int(it.id))
    + @routines.map(it => Int(it.id))
    + @routines.flat_map(it => it.parts).map(it => Int(it.id))
    + @former_parts.keys().map(id => Int(id))
    + @log.map(it => Int(it.id))
}

// No two things share an id, and each id that's mentioned belongs to something.
fn Board.is_consistent(self) -> Bool {
  claim if result { @has_sound_ids() and @has_only_crew_in_lineup() }

  ids = @ids()
  proof if ids.all_distinct(it => it) and every id in ids { id <= @last_id } {
    listed_ids_are_sound(@routines, @log, @last_id)
  }

  Set.of(ids).size == ids.size
    and ids.all(id => id <= @last_id)
    and @lineup.available.all(id => @dancers.any(it => it.id == id))
    and @log.all(it => @can_name(it.attended, it.runs))
    and @has_routine_or_none(@first_routine)
}
