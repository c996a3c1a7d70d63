// A rehearsal while it's being written up. Nothing reaches the log until it's saved.
import time { Date }
import ./board { Board }
import ./calendar { next_evening }
import ./cards { Card }
import ./crew { DancerId, PartId, Routine, RoutineId, Stage }
import ./edition { Edition, changed_elsewhere }
import ./logbook { Outcome, Rehearsal, RehearsalId, Run }
import ./next_plan { next_plan }
import ./planner { Call, Plan, Practice, Start }
import ./readiness
import ./show { Show }
import ./water_break { BreakMinutes }

part proofs/rehearsal_draft

pub data Line { part: PartId, dancer: DancerId?, outcome: Outcome = :sharp }

// The stage that a section asks to mark its routine with, and who asked. The plan proposes, and the
// captain chooses, which may be to keep the mark. `move_of` says whether it stands.
pub type Move = unasked | proposed(Stage) | chosen(Stage?)

// One cast's go at a routine.
pub data Section {
  title: Text,
  lines: List<Line>,
  routine: RoutineId? = none,
  move: Move = :unasked,
}

pub data RehearsalDraft {
  // The edition of the board whose dancers and parts it names.
  edition: Edition,
  // The rehearsal that's being corrected, as it was when the form was opened.
  original: Rehearsal? = none,
  date: Date?,
  attended: Set<DancerId>,
  sections: List<Section>,
  note: Text = "",
}

// It has those who can come, and a section for each practice and each start.
spec fn RehearsalDraft.follows(self, plan: Plan, board: Board, today: Date) -> Bool {
  (every dancer: DancerId {
    @attended.has(dancer)
      == (board.lineup.available.has(dancer) and not next_evening(board, today).absent.has(dancer))
  })
    and @sections.size == plan.chosen.size + plan.starts.size
    and (every at, practice in plan.chosen { @sections[at].follows(practice) })
    and every at, start in plan.starts { @sections[plan.chosen.size + at].follows_start(start) }
}

// The routine ends up marked ready.
spec fn Section.follows(self, practice: Practice) -> Bool {
  @has_lines_of(practice.routine, practice.calls)
    and if practice.routine.marked == :ready {
      @move == :unasked
    } else {
      @move == :proposed(:ready)
    }
}

// A start never moves a mark.
spec fn Section.follows_start(self, start: Start) -> Bool {
  @has_lines_of(start.practice.routine, start.drills) and @move == :unasked
}

// Each part is run sharp by whoever is called for it, or else by nobody.
spec fn Section.has_lines_of(self, routine: Routine, calls: [Call]) -> Bool {
  @routine == routine.id and @lines.size == routine.parts.size and every at, part in routine.parts {
    @lines[at] == Line {
      part: part.id,
      dancer: calls.first_where(call => call.part == part)?.dancer,
      outcome: :sharp,
    }
  }
}

// Today's rehearsal, as it would be if it all went to plan.
pub fn from_plan(board: Board, plan: Plan, today: Date) -> RehearsalDraft {
  claim result.original is none and result.edition.number == board.edition
  claim result.date == today and result.follows(plan, board, today)

  attended = board.lineup.available.difference(next_evening(board, today).absent)
  sections = plan.chosen.map(planned_section) + plan.starts.map(started_section)
  RehearsalDraft { edition: Edition(board), date: today, attended, sections }
}

// Whatever the water break, a plan's form is the same, and so is how well anyone knows any part.
pub proof fn a_break_leaves_no_trace(
  board: Board,
  other: Board,
  plan: Plan,
  today: Date,
  minutes: BreakMinutes,
) {
  require other.log == board.log and other.show == Show { ..board.show, break_minutes: minutes }

  claim from_plan(board, Plan { ..plan, break_minutes: minutes }, today)
    == from_plan(board, plan, today)

  claim every dancer: DancerId {
    every part: PartId {
      other.memory(today).grip(dancer, part) == board.memory(today).grip(dancer, part)
    }
  }
}

fn planned_section(practice: Practice) -> Section {
  claim result.follows(practice)

  routine = practice.routine
  lines = lines_for(routine, practice.calls)
  move: Move = if routine.marked == :ready { :unasked } else { :proposed(:ready) }
  Section { title: routine.name, lines, routine: routine.id, move }
}

fn started_section(start: Start) -> Section {
  claim result.follows_start(start)

  routine = start.practice.routine
  Section { title: routine.name, lines: lines_for(routine, start.drills), routine: routine.id }
}

fn lines_for(routine: Routine, calls: [Call]) -> List<Line> {
  routine.parts.map(part => {
    Line { part: part.id, dancer: calls.first_where(call => call.part == part)?.dancer }
  })
}

// Reopens a rehearsal, to correct it.
pub fn from_log(board: Board, rehearsal: Rehearsal) -> RehearsalDraft {
  RehearsalDraft {
    edition: Edition(board),
    original: rehearsal,
    date: rehearsal.date,
    attended: Set.of(rehearsal.attended),
    sections: sections_of(board, rehearsal.runs),
    note: rehearsal.note,
  }
}

// A new section starts wherever the routine changes, or a part comes round again.
pub fn sections_of(board: Board, runs: [Run]) -> List<Section> {
  var sections = List<Section>()
  for run in runs {
    title = board.part_name(run.part)?.routine else ""
    line = Line { part: run.part, dancer: run.dancer, outcome: run.outcome }
    if edit sections.last() is some(last)
        and last.title == title
        and last.lines.all(it => it.part != run.part) {
      last.lines.push(line)
    } else {
      sections.push(Section { title, lines: [line] })
    }
  }

  sections
}

// The routine starts with its cast from the board, less anyone who didn't come.
pub fn RehearsalDraft.add_routine(edit self, card: Card) {
  lines = card.spots.map(spot => {
    did_come = spot.dancer is some(dancer) and @attended.has(dancer.id)
    Line { part: spot.part.id, dancer: if did_come { spot.dancer?.id } else { none } }
  })

  @sections.push(Section { title: card.routine.name, lines, routine: card.routine.id })
}

pub fn RehearsalDraft.set_attended(edit self, dancer: DancerId, did_attend: Bool) {
  if did_attend { @attended.add(dancer) } else { @attended.swap_remove(dancer) }
}

// A line only counts if its dancer was there.
pub fn Line.run(self, attended: Set<DancerId>) -> Run? {
  dancer = try @dancer
  if attended.has(dancer) { Run { dancer, part: @part, outcome: @outcome } } else { none }
}

spec fn RehearsalDraft.has_line_for(self, run: Run) -> Bool {
  any section in @sections {
    section.lines.has(Line { part: run.part, dancer: run.dancer, outcome: run.outcome })
  }
}

pub fn RehearsalDraft.runs(self) -> List<Run> {
  claim every run in result { @attended.has(run.dancer) }
  claim every run: Run {
    result.has(run) == (@attended.has(run.dancer) and @has_line_for(run))
  }

  @sections.flat_map(section => section.lines).filter_map(line => line.run(@attended))
}

spec fn RehearsalDraft.has_run_of(self, part: PartId) -> Bool {
  any run: Run {
    run.part == part and @attended.has(run.dancer) and @has_line_for(run)
  }
}

// The captain's move always stands. The plan's does only while each part of the routine has a run,
// by any cast, and the captain has chosen nothing for it.
spec fn RehearsalDraft.standing_move(self, section: Section, routines: [Routine]) -> Stage? {
  match section.move {
    :chosen(stage) => stage
    :proposed(stage) if @lets_stand(section, routines) => stage
    :proposed(_) | :unasked => none
  }
}

spec fn RehearsalDraft.lets_stand(self, section: Section, routines: [Routine]) -> Bool {
  (every other in @sections {
    other.routine != section.routine or other.move is not :chosen(_)
  })
    and (every line in section.lines { @has_run_of(line.part) })
    and routines.first_where(it => it.id == section.routine) is some(routine)
    and every part in routine.parts { @has_run_of(part.id) }
}

// The move that the form shows for a section, and saves. None keeps the routine's mark.
pub fn RehearsalDraft.move_of(self, section: Section, board: Board) -> Stage? {
  claim result == @standing_move(section, board.routines)

  match section.move {
    :chosen(stage) => stage
    :proposed(stage) if not @is_overruled(section) and @is_all_run(section, board) => stage
    :proposed(_) | :unasked => none
  }
}

fn RehearsalDraft.is_overruled(self, section: Section) -> Bool {
  @sections.any(it => it.routine == section.routine and it.move is :chosen(_))
}

// Another tab may have added a part to the routine, or dropped one that still has a line.
fn RehearsalDraft.is_all_run(self, section: Section, board: Board) -> Bool {
  id = section.routine else return false
  routine = board.routine(id) else return false
  runs = @runs()
  routine.parts.all(part => runs.any(run => run.part == part.id))
    and section.lines.all(line => runs.any(run => run.part == line.part))
}

// It's dated, somebody ran something, and its dancers and parts are all on the board.
spec fn RehearsalDraft.is_new_and_complete(self, board: Board, today: Date) -> Bool {
  @original is none
    and @edition.number == board.edition
    and (@date is some(date) and date <= today)
    and (any run: Run { @attended.has(run.dancer) and @has_line_for(run) })
    and (every id in @attended {
      any dancer in board.dancers { dancer.id == id }
    })
    and every run: Run {
      if @has_line_for(run) {
        any routine in board.routines { routine.has_part(run.part) }
      }
    }
}

// Another tab's Undo may have taken away a dancer or a part that it names.
fn RehearsalDraft.is_up_to_date(self, board: Board) -> Bool {
  @edition.matches(board)
    and (@original.map(it => board.log.has(it)) else true)
    and board.can_name(@attended.keys(), @runs())
}

// Says what has to be put right before this can be saved.
pub fn RehearsalDraft.problem(self, board: Board, today: Date) -> Text? {
  // A rehearsal can't be logged ahead of its day.
  claim if result is none { @date is some(date) and date <= today }
  claim if result is none { @edition.number == board.edition }
  claim if result is none and @original is some(original) { board.log.has(original) }

  claim if @is_new_and_complete(board, today) { result is none }

  if not @is_up_to_date(board) { return changed_elsewhere }

  date = @date else return "Give the date of the rehearsal."
  if date > today {
    return "That date is still to come. Log a rehearsal once it has happened."
  }

  if @attended.is_empty() { return "Tick the dancers who came." }
  if @runs().is_empty() { return "Add a routine, and say who ran at least one part." }
  none
}

// Only a routine's mark changes, and it does just if one of these sections has a move that stands.
spec fn RehearsalDraft.has_moved(
  self,
  before: [Routine],
  after: [Routine],
  sections: [Section],
) -> Bool {
  after.size == before.size and every at, was in before {
    now = after[at]
    now == Routine { ..was, marked: now.marked }
      and ((any section in sections {
        section.routine == was.id and @standing_move(section, before) == now.marked
      })
        or (now == was and every section in sections {
          section.routine != was.id or @standing_move(section, before) is none
        }))
  }
}

pub fn RehearsalDraft.save(self, edit board: Board, today: Date) {
  require @problem(board, today) is none

  // Whatever the lines say, nothing new is logged for a dancer who isn't ticked.
  claim every rehearsal in board.log {
    (old board.log).has(rehearsal) or every run in rehearsal.runs { @attended.has(run.dancer) }
  }

  claim if old board.has_sound_ids() { board.has_sound_ids() }
  claim if old board.has_only_crew_in_lineup() { board.has_only_crew_in_lineup() }

  // A correction writes over nothing but what its form was opened with.
  claim if old board.has_sound_ids() {
    every was in old board.log { board.log.has(was) or was == @original }
  }

  // A new rehearsal never takes the place of an old one.
  claim if old board.has_sound_ids() and @original is none {
    board.log.size == old board.log.size + 1 and (old board.log).is_prefix_of(board.log)
  }

  // What's logged is what the form has.
  claim if old board.has_sound_ids() and @original is none {
    board.log.last() is some(added)
      and added.date == @date
      and added.runs == @runs()
      and every dancer: DancerId { added.attended.has(dancer) == @attended.has(dancer) }
  }

  // After a new rehearsal everyone can come again, unless it's a late entry. Nothing else about the
  // evening changes.
  spec is_late = @date is some(date) and any was in old board.log { was.date > date }
  claim if @original is none and not is_late {
    board.evening.absent.is_empty() and board.evening.minutes == old board.evening.minutes
  } else {
    identical(board.evening, old board.evening)
  }

  // A new rehearsal takes away the booking for its date. Any other stays as it is, ticks and all.
  claim every day: Date {
    board.bookings.evenings.get(day)
      == if @original is none and day == @date {
        none
      } else {
        (old board.bookings).evenings.get(day)
      }
  }

  claim identical(board.lineup, old board.lineup) and board.show == old board.show
  claim if old board.has_sound_ids() { @has_moved(old board.routines, board.routines, @sections) }

  // No routine moves unless the captain chose that, or all of its parts were run.
  claim if old board.has_sound_ids() {
    every at, was in old board.routines {
      now = board.routines[at].marked
      now == was.marked
        or (any section in @sections { section.routine == was.id and section.move == :chosen(now) })
        or every part in was.parts {
          any run in @runs() { run.part == part.id }
        }
    }
  }

  date = @date else panic("a draft with no date can't be saved")
  if @original is none { close_evening(edit board, date) }
  @write_to_log(edit board, date)
  @move_marks(edit board)
}

// A new rehearsal uses up its day's booking, and the panel's own ticks unless it's a late entry.
fn close_evening(edit board: Board, date: Date) {
  board.bookings.free(date)
  if board.log.all(it => it.date <= date) { board.evening.absent.clear() }
}

fn RehearsalDraft.write_to_log(self, edit board: Board, date: Date) {
  id = @original?.id else RehearsalId(board.new_id())
  attended = @attended.keys().sorted_by(dancer => Int(dancer))
  board.record(Rehearsal { id, date, attended, runs: @runs(), note: @note.trim() })
}

// Of two moves for one routine, the later in the form counts.
fn RehearsalDraft.move_marks(self, edit board: Board) {
  spec start = board
  stages = @sections.map(section => @move_of(section, board))
  for at, section in @sections {
    invariant if start.has_sound_ids() {
      board.has_sound_ids() and @has_moved(start.routines, board.routines, @sections[..at])
    }

    if section.routine is some(routine) and stages[at] is some(stage) { board.mark(routine, stage) }
  }
}

// Logging the plan as it stands, all sharp, is accepted, and gives exactly the total that it
// promised. This makes the calls that the page does, and is only here to be proved.
pub fn is_promise_kept(before: Board, today: Date) -> Bool {
  proved require before.has_sound_ids() and before.has_only_crew_in_lineup()
  claim result

  memory = before.memory(today)
  plan = next_plan(before, memory)
  promised = readiness.ready_seconds(before.routines, before.lineup, memory) + plan.gain()
  var after = copy before
  if not plan.is_empty() {
    draft = from_plan(before, plan, today)
    proof the_form_has_the_calls(draft, plan, before, memory)
    if draft.problem(before, today) is not none { return false }
    proof the_plans_moves_stand(draft, plan, before, memory)
    draft.save(edit after, today)
    proof practices_add_their_lengths(draft, plan, before, after, memory, after.memory(today))
  }

  readiness.ready_seconds(after.routines, after.lineup, after.memory(today)) == promised
}
