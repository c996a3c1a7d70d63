part of board

spec fn part_ids(routines: [Routine]) -> [Int] {
  routines.flat_map(it => it.parts).map(it => Int(it.id))
}

proof fn listed_ids_are_sound(routines: [Routine], log: [Rehearsal], last_id: Int) {
  require routines.map(it => Int(it.id)).all_distinct(it => it)
  require part_ids(routines).all_distinct(it => it)
  require log.map(it => Int(it.id)).all_distinct(it => it)
  require every id in routines.map(it => Int(it.id)) { id <= last_id }
  require every id in part_ids(routines) { id <= last_id }
  require every id in log.map(it => Int(it.id)) { id <= last_id }
  claim are_sound(routines, log, last_id)

  prove routines.all_distinct(it => it.id)
  prove routines.flat_map(it => it.parts).all_distinct(it => it.id)

  parts_are_separate(routines)
  prove every part in routines.flat_map(it => it.parts) { Int(part.id) <= last_id }
  prove every routine in routines {
    every part in routine.parts { routines.flat_map(it => it.parts).has(part) }
  }
}

proof fn parts_are_separate(routines: [Routine]) {
  require routines.flat_map(it => it.parts).all_distinct(it => it.id)
  claim every routine in routines { routine.stands_apart(routines) }

  if routines.last() is some(last) {
    rest = routines[..routines.size - 1]
    earlier = rest.flat_map(it => it.parts)
    prove routines.flat_map(it => it.parts) == earlier + last.parts
    prove earlier.all_distinct(it => it.id) and last.parts.all_distinct(it => it.id)
    parts_are_separate(rest)
    prove every part in last.parts {
      every theirs in earlier { part.id != theirs.id }
    }

    prove every routine in rest {
      every part in routine.parts { earlier.has(part) }
    }
  }
}
