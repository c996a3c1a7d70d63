part of board

spec fn part_ids(routines: [Routine]) -> [Int] {
  routines.flat_map(it => it.parts).map(it => Int(it.id))
}

proof fn listed_ids_are_sound(routines: [Routine], log: [Rehearsal], last_id: Int) {
  require routines.map(it => Int(it.id)).all_distinct(it => it)
  require part_ids(routines).all_distinct(it => it)
  require log.map(it => Int(it.id)).all_distinct(it => it)
  require every id in routines.map(it => Int(it.id)) { id <= last_id }
  require every id in part_ids(routines) { id <= last_id }
  require every id in log.map(it => Int(it.id)) { id <= last_id }
  claim are_sound(routines, log, last_id)

  parts_are_separate(routines)
}

proof fn parts_are_separate(routines: [Routine]) {
  require routines.flat_map(it => it.parts).all_distinct(it => it.id)
  claim every routine in routines { routine.stands_apart(routines) }

  if routines.last() is some(last) {
    rest = routines[..routines.size - 1]
    parts_are_separate(rest)
  }
}
