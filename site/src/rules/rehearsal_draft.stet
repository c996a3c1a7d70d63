// A rehearsal while it's being written up. Nothing reaches the log until it's saved.
import time { Date }
import ./board { Board }
import ./cards { Card }
import ./crew { DancerId, PartId, RoutineId, Stage }
import ./logbook { Outcome, Rehearsal, RehearsalId, Run }
import ./planner { Practice }

pub data Line { part: PartId, dancer: DancerId?, outcome: Outcome = :sharp }

// One cast's go at a routine. `move_to` is the stage that the captain wants to mark it with.
pub data Section {
  title: Text,
  lines: List<Line>,
  routine: RoutineId? = none,
  move_to: Stage? = none,
}

pub data RehearsalDraft {
  id: RehearsalId? = none,
  date: Date?,
  attended: Set<DancerId>,
  sections: List<Section>,
  note: Text = "",
}

// Today's rehearsal, as it would be if these practices all went to plan.
pub fn from_plan(board: Board, practices: [Practice], today: Date) -> RehearsalDraft {
  attended = board.lineup.available.difference(board.evening.absent)
  RehearsalDraft { date: today, attended, sections: practices.map(planned_section) }
}

fn planned_section(practice: Practice) -> Section {
  routine = practice.routine
  lines = routine.parts.map(part => {
    Line { part: part.id, dancer: practice.calls.first_where(call => call.part == part)?.dancer }
  })

  move_to: Stage? = if routine.marked == :ready { none } else { :ready }
  Section { title: routine.name, lines, routine: routine.id, move_to }
}

// Reopens a rehearsal, to correct it.
pub fn from_log(board: Board, rehearsal: Rehearsal) -> RehearsalDraft {
  RehearsalDraft {
    id: rehearsal.id,
    date: rehearsal.date,
    attended: Set.of(rehearsal.attended),
    sections: sections_of(board, rehearsal.runs),
    note: rehearsal.note,
  }
}

// A new section starts wherever the routine changes, or a part comes round again.
pub fn sections_of(board: Board, runs: [Run]) -> List<Section> {
  var sections = List<Section>()
  for run in runs {
    title = board.part_name(run.part)?.routine else ""
    line = Line { part: run.part, dancer: run.dancer, outcome: run.outcome }
    if edit sections.last() is some(last)
        and last.title == title
        and last.lines.all(it => it.part != run.part) {
      last.lines.push(line)
    } else {
      sections.push(Section { title, lines: [line] })
    }
  }

  sections
}

// The routine starts with its cast from the board, less anyone who didn't come.
pub fn RehearsalDraft.add_routine(edit self, card: Card) {
  lines = card.spots.map(spot => {
    did_come = spot.dancer is some(dancer) and @attended.has(dancer.id)
    Line { part: spot.part.id, dancer: if did_come { spot.dancer?.id } else { none } }
  })

  @sections.push(Section { title: card.routine.name, lines, routine: card.routine.id })
}

pub fn RehearsalDraft.set_attended(edit self, dancer: DancerId, did_attend: Bool) {
  if did_attend { @attended.add(dancer) } else { @attended.swap_remove(dancer) }
}

// A line only counts if its dancer was there.
pub fn Line.run(self, attended: Set<DancerId>) -> Run? {
  dancer = try @dancer
  if attended.has(dancer) { Run { dancer, part: @part, outcome: @outcome } } else { none }
}

pub fn RehearsalDraft.runs(self) -> List<Run> {
  claim every run in result { @attended.has(run.dancer) }

  @sections.flat_map(section => section.lines).filter_map(line => line.run(@attended))
}

// Says what has to be put right before this can be saved.
pub fn RehearsalDraft.problem(self, board: Board, today: Date) -> Text? {
  was_deleted = @id is some(id) and board.log.all(it => it.id != id)
  if was_deleted or not board.can_name(@attended.keys(), @runs()) {
    return "The board has changed in another tab, so this can no longer be saved."
  }

  date = @date else return "Give the date of the rehearsal."
  if date > today {
    return "That date is still to come. Log a rehearsal once it has happened."
  }

  if @attended.is_empty() { return "Tick the dancers who came." }
  if @runs().is_empty() { return "Add a routine, and say who ran at least one part." }
  none
}

pub fn RehearsalDraft.save(self, edit board: Board, today: Date) {
  require @problem(board, today) is none

  // Whatever the lines say, nothing new is logged for a dancer who isn't ticked.
  claim every rehearsal in board.log {
    (old board.log).has(rehearsal) or every run in rehearsal.runs { @attended.has(run.dancer) }
  }

  claim if old board.has_sound_ids() { board.has_sound_ids() }

  // A new rehearsal never takes the place of an old one.
  claim if old board.has_sound_ids() and @id is none {
    board.log.size == old board.log.size + 1 and (old board.log).is_prefix_of(board.log)
  }

  id = @id else RehearsalId(board.new_id())
  attended = @attended.keys().sorted_by(dancer => Int(dancer))
  board.record(Rehearsal {
    id,
    date: @date else today,
    attended,
    runs: @runs(),
    note: @note.trim(),
  })

  for section in @sections {
    if section.routine is some(routine) and section.move_to is some(stage) {
      board.mark(routine, stage)
    }
  }
}
