// Everything that the page saves, and every way to change it.
import json { Json }
import time { Date }
import ./bookings { Bookings }
import ./crew { Dancer, DancerId, PartId, Routine, RoutineId, Stage }
import ./evening { Evening }
import ./lineup { Lineup }
import ./logbook { Rehearsal, RehearsalId, Run }
import ./memory { Memory }
import ./names { name_key }
import ./show { Show }

part board_reading, proofs/board_reading

pub data PartName { routine: Text, part: Text }

pub type Board {
  pub readonly dancers: List<Dancer> = [],
  pub readonly routines: List<Routine> = [],
  pub readonly log: List<Rehearsal> = [],
  pub show: Show = Show {},
  pub lineup: Lineup = Lineup {},
  // The next rehearsal's time and ticks, when no evening is planned for today.
  pub evening: Evening = Evening {},
  pub bookings: Bookings = Bookings(),
  // It gets its time before any other, on every booked evening.
  pub readonly first_routine: RoutineId? = none,
  // The log still names the dancers who have left, and the parts that were dropped.
  former_dancers: List<Dancer> = [],
  former_parts: Map<PartId, PartName> = Map(),
  // Every board counts its ids from 1, so this tells one from the board that it replaced.
  pub edition: Int = 0,
  // This has no default, or any JSON object would read as an empty board.
  pub readonly last_id: Size,
}
  // Other files can't write the log, and nothing here does but the two methods that are meant to.
  claim every method except [record, erase] { identical(@log, old @log) }
  // The two methods that are handed new ids say what those have to be.
  claim every method except [save_routine, record] {
    if are_sound(old @routines, old @log, old @last_id) { are_sound(@routines, @log, @last_id) }
  }

spec fn are_sound(routines: [Routine], log: [Rehearsal], last_id: Int) -> Bool {
  crew.are_separate(routines)
    and log.all_distinct(it => it.id)
    and (every routine in routines { has_ids_up_to(routine, last_id) })
    and every rehearsal in log { Int(rehearsal.id) <= last_id }
}

pub spec fn has_ids_up_to(routine: Routine, last_id: Int) -> Bool {
  Int(routine.id) <= last_id and every part in routine.parts { Int(part.id) <= last_id }
}

// No two routines, parts or rehearsals share an id, and `new_id` won't give out one of theirs. It
// isn't a claim on the type, since a saved board with too low a count would then be unreadable.
pub spec fn Board.has_sound_ids(self) -> Bool { are_sound(@routines, @log, @last_id) }

pub Board is Json

pub fn Board.new() -> Board {
  claim result.has_sound_ids() and result.has_only_crew_in_lineup()

  Board { last_id: 0 }
}

fn Board.has_routine_or_none(self, id: RoutineId?) -> Bool {
  id is none or @routines.any(it => it.id == id)
}

pub spec fn Board.has_only_crew_in_lineup(self) -> Bool {
  every id in @lineup.available {
    any dancer in @dancers { dancer.id == id }
  }
}

pub fn Board.can_name(self, attended: [DancerId], runs: [Run]) -> Bool {
  attended.all(id => @dancer(id) is not none) and runs.all(run => @part_name(run.part) is not none)
}

// A board never gives out an id twice, so nobody inherits the practice of someone who has left.
// Another edition has the same ids for other things (edition.stet).
pub fn Board.new_id(edit self) -> Int {
  @last_id += 1
  @last_id
}

// An earlier version of this board goes on counting from here, since an open form may still name
// what was undone.
pub fn Board.as_successor_of(take self, current: Board) -> Board {
  claim identical(result, Board { ..old self, last_id: result.last_id })
  claim result.last_id >= old @last_id

  if @edition == current.edition { @last_id = max(@last_id, current.last_id) }
  self
}

pub fn Board.memory(self, today: Date) -> Memory {
  claim result.log == @log and result.today == today
  claim result.day == @show.day(today) and result.fresh_days == @show.fresh_days

  Memory(@log, today, @show.day(today), @show.fresh_days)
}

pub fn Board.dancer(self, id: DancerId) -> Dancer? {
  claim if result is some(dancer) {
    dancer.id == id and (@dancers.has(dancer) or @former_dancers.has(dancer))
  }

  claim if any dancer in @dancers { dancer.id == id } {
    result is some(dancer) and @dancers.has(dancer)
  }

  @dancers.first_where(it => it.id == id) else @former_dancers.first_where(it => it.id == id)
}

pub fn Board.name_of(self, id: DancerId) -> Text { @dancer(id)?.name else "Someone" }

pub fn Board.routine(self, id: RoutineId) -> Routine? { @routines.first_where(it => it.id == id) }

pub fn Board.part_name(self, id: PartId) -> PartName? {
  claim if any routine in @routines { routine.has_part(id) } { result is not none }

  for routine in @routines {
    if routine.parts.first_where(it => it.id == id) is some(part) {
      return PartName { routine: routine.name, part: part.name }
    }
  }

  @former_parts.get(id)
}

pub fn Board.dancer_named(self, name: Str) -> DancerId? {
  @dancers.first_where(it => name_key(it.name) == name_key(name))?.id
}

// Says why a name won't do for this dancer, or for a new one if `id` is none.
pub fn Board.name_problem(self, name: Str, id: DancerId?) -> Text? {
  key = name_key(name)
  if key.is_empty() { return "A dancer needs a name." }
  namesake = try @dancers.first_where(it => it.id != id and name_key(it.name) == key)
  "{namesake.name} is already in the crew. Add an initial or a nickname."
}

pub fn Board.add_dancer(edit self, name: Str) -> ignorable DancerId {
  id = DancerId(@new_id())
  @dancers.push(Dancer { id, name })
  @lineup.set_available(id, true)
  id
}

pub fn Board.rename_dancer(edit self, id: DancerId, name: Str) {
  if edit @dancers.first_where(it => it.id == id) is some(dancer) { dancer.name = name }
}

pub fn Board.remove_dancer(edit self, dancer: Dancer) {
  claim every other in old @dancers { other == dancer or @dancers.has(other) }

  // A dancer who has left can't be cast.
  claim if (old @dancers).has(dancer) { not @lineup.available.has(dancer.id) }
  claim if old @has_only_crew_in_lineup() { @has_only_crew_in_lineup() }

  at = @dancers.find(dancer) else return
  @former_dancers.push(@dancers.remove(at))
  @lineup.set_available(dancer.id, false)
}

// Ticks a dancer in or out of the show, unless they've left the crew.
pub fn Board.tick(edit self, id: DancerId, is_available: Bool) {
  claim if @dancers.any(it => it.id == id) { @lineup.available.has(id) == is_available }

  if @dancers.any(it => it.id == id) { @lineup.set_available(id, is_available) }
}

// Pins a dancer to a part, unless it has been dropped.
pub fn Board.pin(edit self, part: PartId, dancer: DancerId) {
  // That's then their only pin in its routine.
  claim every routine in @routines {
    if @has_sound_ids() and routine.has_part(part) {
      every other in routine.parts { (@lineup.pins.get(other.id) == dancer) == (other.id == part) }
    }
  }

  routine = @routines.first_where(it => it.has_part(part)) else return
  @lineup.pin(routine, part, dancer)
}

// Adds the routine, or replaces the one that has its id.
pub fn Board.save_routine(edit self, routine: Routine) {
  claim @routines.has(routine) and @first_routine == old @first_routine
  claim every other in old @routines { other.id == routine.id or @routines.has(other) }
  claim if old @has_sound_ids()
      and routine.stands_apart(old @routines)
      and has_ids_up_to(routine, old @last_id) {
    @has_sound_ids()
  }

  at = @routines.find_where(it => it.id == routine.id) else @routines.size
  if @routine(routine.id) is some(replaced) { @take_out(replaced) }
  @former_parts.retain((part, _) => not routine.has_part(part))
  @routines.insert(at, routine)
}

pub fn Board.remove_routine(edit self, routine: Routine) {
  claim every other in old @routines { other == routine or @routines.has(other) }
  claim @first_routine
    == if (old @routines).has(routine) and old @first_routine == routine.id {
      none
    } else {
      old @first_routine
    }

  if @routines.has(routine) and @first_routine == routine.id { @first_routine = none }
  @take_out(routine)
}

fn Board.take_out(edit self, routine: Routine) {
  claim every other in old @routines { other == routine or @routines.has(other) }

  at = @routines.find(routine) else return
  _ = @routines.remove(at)
  for part in routine.parts {
    @former_parts[part.id] = PartName { routine: routine.name, part: part.name }
  }
}

// Puts a routine first, unless it has been dropped. None leaves no routine first.
pub fn Board.put_first(edit self, id: RoutineId?) {
  claim identical(self, Board { ..old self, first_routine: @first_routine })

  if @has_routine_or_none(id) { @first_routine = id }
}

pub fn Board.mark(edit self, id: RoutineId, stage: Stage) {
  claim identical(self, Board { ..old self, routines: @routines })
    and @routines.size == old @routines.size
  claim if (old @routines).all_distinct(it => it.id) {
    every at, was in old @routines {
      @routines[at] == if was.id == id { Routine { ..was, marked: stage } } else { was }
    }
  }

  if edit @routines.first_where(it => it.id == id) is some(routine) { routine.marked = stage }
}

// Puts a routine just before another, or else last.
pub fn Board.reorder(edit self, id: RoutineId, before: RoutineId?) {
  claim is_permutation(@routines, old @routines)

  from = @routines.find_where(it => it.id == id) else return
  routine = @routines.remove(from)
  @routines.insert(@routines.find_where(it => it.id == before) else @routines.size, routine)
}

// Adds a rehearsal to the log, or corrects the one that has its id.
pub fn Board.record(edit self, rehearsal: Rehearsal) {
  claim @log.has(rehearsal)
  claim every at, other in old @log { other.id == rehearsal.id or @log[at] == other }
  claim if (old @log).all(it => it.id != rehearsal.id) { @log == old @log + [rehearsal] }
  claim if old @has_sound_ids() and Int(rehearsal.id) <= @last_id { @has_sound_ids() }

  if @log.find_where(it => it.id == rehearsal.id) is some(at) {
    @log[at] = rehearsal
  } else {
    @log.push(rehearsal)
  }
}

pub fn Board.erase(edit self, rehearsal: Rehearsal) {
  claim @log == (old @log).filter(it => it != rehearsal)

  @log.retain(it => it != rehearsal)
}
