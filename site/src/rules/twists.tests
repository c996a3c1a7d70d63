// Generated boards. Each starts on March 1, as the sample crew or from nothing, and is then changed
// in the ways that the page can change one, through the same forms.
import time { Date }
import ../sample
import ./board { Board }
import ./booking_draft { BookingDraft }
import ./cards
import ./crew { Length, Stage, clock_text }
import ./fixtures { march }
import ./logbook { Outcome }
import ./memory { FreshDays }
import ./next_plan { next_plan }
import ./planner
import ./rehearsal_draft { RehearsalDraft }
import ./routine_draft { PartDraft, RoutineDraft }
import ./water_break { BreakMinutes }

// A position among the dancers, routines, parts or rehearsals. It wraps round if there are fewer.
pub type Which = Int where 0 <= it < 7
pub type DaysAway = Int where -30 <= it <= 400
pub type DaysLater = Int where 0 <= it <= 20
pub type Fives = Int where 3 <= it <= 48
pub type PartCount = Int where 1 <= it <= 4

// The dancers take the routine's parts in order, beginning with `first`.
pub data Go { routine: Which, first: Which, outcome: Outcome, move_to: Stage? }

// It may be dated after the day that a test takes as today, as when a clock is put back.
pub data Night { days_before: DaysLater, is_ahead: Bool, missing: Which?, goes: [Go; 2] }
pub data Slot { day: Which, fives: Fives, missing: Which? }
pub data Number { length: Length, parts: PartCount, marked: Stage }

pub type Twist =
  | toggle(Which)
  | absent(Which)
  | pin(routine: Which, part: Which, dancer: Which)
  | unpin(routine: Which, part: Which)
  | mark(Which, Stage)
  | reorder(Which, before: Which?)
  | move_show(DaysAway?)
  | stay_fresh(FreshDays)
  | set_break(BreakMinutes)
  | add_dancer
  | rename_dancer(Which)
  | remove_dancer(Which)
  | add_routine(Number)
  | edit_routine(Which, Length, dropped_part: Which?, adds_part: Bool)
  | drop_routine(Which)
  | log(Night)
  | log_plan
  | correct(Which, Night)
  | delete(Which)
  | book(Slot)
  | unbook(Which)
  | put_first(Which?)

pub type Start = sample | own(dancers: Which, numbers: [Number; 3], nights: [Night; 4])
pub data Story { start: Start, twists: List<Twist> }

// Trying every cast and every plan would take too long on a board that has grown large.
pub type ShortStory = Story where it.twists.size <= 16

pub type Spacing = Int where 1 <= it <= 4

// A board with a show to come, and evenings that are booked a multiple of `spacing` days from now.
pub data Season {
  story: ShortStory,
  show: DaysLater,
  first: Which?,
  slots: [Slot; 5],
  spacing: Spacing,
  break_minutes: BreakMinutes,
}

pub fn Season.board(self) -> Board {
  var board = @story.board()
  board.show.date = none
  for slot in @slots { book(edit board, slot, march(1 + slot.day * @spacing)) }
  board.show.date = march(1 + @show)
  board.show.break_minutes = @break_minutes
  apply(edit board, :put_first(@first))
  board
}

pub fn Story.board(self) -> Board {
  var board = @start.board()
  for twist in @twists { apply(edit board, twist) }
  board
}

pub fn Start.board(self) -> Board {
  :own(dancers, numbers, nights) = self else return sample.crew(march(1))
  var board = Board()
  for _ in 0..=dancers { apply(edit board, :add_dancer) }
  for number in numbers { apply(edit board, :add_routine(number)) }
  for night in nights { apply(edit board, :log(night)) }
  board
}

pub fn twisted_sample(twists: [Twist]) -> Board { Story { start: :sample, twists }.board() }

pub fn pick<T: Copy>(items: [T], which: Which) -> T? { items.get(which % max(items.size, 1)) }

fn after_march_1(days: Int) -> Date { march(1).plus_days(days) else panic("no such day") }

// A twist does nothing if there's nothing for it to pick, or if its form would be refused.
pub fn apply(edit board: Board, twist: Twist) {
  dancers = board.dancers.map(it => it.id)
  routines = copy board.routines
  match twist {
    :toggle(who) => if pick(dancers, who) is some(id) {
      board.tick(id, not board.lineup.available.has(id))
    }
    :absent(who) => if pick(dancers, who) is some(id) { board.evening.absent.add(id) }
    :pin(at, part, who) => if pick(routines, at) is some(routine)
        and pick(dancers, who) is some(id) {
      board.pin(routine.parts[part % routine.parts.size].id, id)
    }
    :unpin(at, part) => if pick(routines, at) is some(routine) {
      board.lineup.unpin(routine.parts[part % routine.parts.size].id)
    }
    :mark(at, stage) => if pick(routines, at) is some(routine) { board.mark(routine.id, stage) }
    :reorder(at, before) => if pick(routines, at) is some(routine) {
      board.reorder(
        routine.id,
        if before is some(other) { pick(routines, other)?.id } else { none },
      )
    }
    :move_show(away) => board.show.date = away.map(days => after_march_1(days))
    :stay_fresh(days) => board.show.fresh_days = days
    :set_break(minutes) => board.show.break_minutes = minutes
    :add_dancer => board.add_dancer(new_name(board))
    :rename_dancer(who) => if pick(dancers, who) is some(id) {
      board.rename_dancer(id, new_name(board))
    }
    :remove_dancer(who) => if pick(board.dancers, who) is some(dancer) {
      board.remove_dancer(dancer)
    }
    :add_routine(number) => add_routine(edit board, number)
    :edit_routine(at, length, dropped_part, adds_part) => if pick(routines, at) is some(routine) {
      var draft = RoutineDraft {
        ..routine_draft.from_routine(board, routine),
        length: clock_text(length),
      }

      if dropped_part is some(part) { _ = draft.parts.remove(part % draft.parts.size) }
      if adds_part {
        draft.parts.push(PartDraft { name: unused(draft.parts.map(it => it.name)) })
      }

      if draft.problem(board) is none { draft.save(edit board) }
    }
    :drop_routine(at) => if pick(routines, at) is some(routine) { board.remove_routine(routine) }
    :delete(at) => if pick(board.log, at) is some(rehearsal) { board.erase(rehearsal) }
    :book(slot) => book(edit board, slot, march(1 + slot.day))
    :unbook(at) => if pick(board.bookings.upcoming(march(1)), at) is some(booking) {
      board.bookings.cancel(booking)
    }
    :put_first(at) => board.put_first(if at is some(one) { pick(routines, one)?.id } else { none })
    :log(_) | :log_plan | :correct(_, _) => if draft_for(board, twist) is some(draft) {
      draft.save(edit board, march(21))
    }
  }
}

fn book(edit board: Board, slot: Slot, date: Date) {
  var draft = BookingDraft { ..booking_draft.blank(board), date }
  draft.evening.minutes = 5 * slot.fives
  if slot.missing is some(who) and pick(board.dancers, who) is some(dancer) {
    draft.evening.set_coming(dancer.id, false)
  }

  if draft.problem(board, march(1)) is none { draft.save(edit board, march(1)) }
}

// The rehearsal that a twist would save.
pub fn draft_for(board: Board, twist: Twist) -> RehearsalDraft? {
  draft = match twist {
    :log(night) => {
      var blank = rehearsal_draft.from_plan(board, planner.Plan {}, march(1))
      for dancer in board.dancers { blank.set_attended(dancer.id, true) }
      filled_in(blank, board, night)
    }
    :correct(at, night) =>
      filled_in(rehearsal_draft.from_log(board, try pick(board.log, at)), board, night)
    :log_plan =>
      rehearsal_draft.from_plan(board, next_plan(board, board.memory(march(1))), march(1))
    else => return none
  }

  if draft.problem(board, march(21)) is none { draft } else { none }
}

fn filled_in(take draft: RehearsalDraft, board: Board, night: Night) -> RehearsalDraft {
  draft.date = after_march_1(if night.is_ahead { night.days_before } else { -night.days_before })
  for go in night.goes {
    routine = pick(board.routines, go.routine) else continue
    draft.add_routine(cards.card(board, board.memory(march(1)), routine))
    edit section = draft.sections[draft.sections.size - 1]
    if go.move_to is not none { section.move = :chosen(go.move_to) }
    for at in 0..section.lines.size {
      section.lines[at].dancer = pick(board.dancers, (go.first + at) % 7)?.id
      section.lines[at].outcome = go.outcome
    }
  }

  if night.missing is some(who) and pick(board.dancers, who) is some(dancer) {
    draft.set_attended(dancer.id, false)
  }

  draft
}

fn add_routine(edit board: Board, number: Number) {
  parts = List.filled_by(number.parts, at => PartDraft { name: "Name {at}" })
  name = unused(board.routines.map(it => it.name))
  RoutineDraft { name, length: clock_text(number.length), parts }.save(edit board)
  id = board.routines[board.routines.size - 1].id
  board.mark(id, number.marked)
}

fn new_name(board: Board) -> Text { unused(board.dancers.map(it => it.name)) }

fn unused(names: [Text]) -> Text {
  var number = 0
  while names.has("Name {number}") { number += 1 }
  "Name {number}"
}
