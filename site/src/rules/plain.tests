// The board's figures, worked out slowly from README.md's rules by trying every cast and every
// plan. It works out no answer with the code that it checks, and has to stay that way.
import time { Date }
import ./board { Board }
import ./cards
import ./crew { DancerId, PartId, Routine, Stage }
import ./evening { Evening, Minutes }
import ./fixtures { march }
import ./logbook { Outcome, Rehearsal, RehearsalId, Run }
import ./next_plan { next_plan }
import ./planner { Call, Plan, Practice, Start }
import ./readiness
import ./twists { DaysLater, Season, ShortStory }
import ./water_break { BreakMinutes }

const to_learn = 25
const to_brush_up = 10

fn latest_run(board: Board, today: Date, dancer: DancerId, part: PartId) -> (Date, Outcome)? {
  var latest: (Date, Outcome)? = none
  for rehearsal in board.log.sorted_by(it => it.date) {
    if rehearsal.date > today or not rehearsal.attended.has(dancer) { continue }
    for run in rehearsal.runs {
      if run.dancer == dancer and run.part == part { latest = (rehearsal.date, run.outcome) }
    }
  }

  latest
}

// The minutes of drilling that the dancer needs, which are 0 if they're fresh.
fn drill(board: Board, today: Date, dancer: DancerId, part: PartId) -> Int {
  (date, outcome) = latest_run(board, today, dancer, part) else return to_learn
  span = board.show.fresh_days
  wait = (board.show.date else today).day_number() - today.day_number()
  age = today.day_number() - date.day_number() + if 0 <= wait <= span { wait } else { 0 }
  is_fresh = (outcome == :sharp and age <= span) or (outcome == :shaky and 2 * age <= span)
  if is_fresh { 0 } else { to_brush_up }
}

data Option { dancer: DancerId, drill: Int }

// For each part, the dancers in the show who may take it.
fn options(board: Board, today: Date, routine: Routine) -> List<List<Option>> {
  in_show = board.dancers.map(it => it.id).filter(id => board.lineup.available.has(id))
  pins = routine.parts.map(part => in_show.first_where(id => board.lineup.pins.get(part.id) == id))
  List.filled_by(routine.parts.size, at => {
    in_show
      .filter(id => if pins[at] is some(holder) { id == holder } else { not pins.has(id) })
      .map(dancer => Option { dancer, drill: drill(board, today, dancer, routine.parts[at].id) })
  })
}

// The least drilling that any whole cast needs, or none if there's no such cast.
fn least_drill(parts: [List<Option>], taken: [DancerId] = []) -> Int? {
  choices = parts.first() else return 0
  var least: Int? = none
  for choice in choices {
    if taken.has(choice.dancer) or (least is some(best) and choice.drill >= best) { continue }
    rest = least_drill(parts[1..], taken + [choice.dancer]) else continue
    least = min(choice.drill + rest, least else Int.max_value())
  }

  least
}

fn has_cast(parts: [List<Option>], most_drill: Int) -> Bool {
  least_drill(parts.map(choices => choices.filter(it => it.drill <= most_drill))) is not none
}

pub fn stage(board: Board, today: Date, routine: Routine) -> Stage {
  parts = options(board, today, routine)
  if routine.marked == :learning or not has_cast(parts, to_brush_up) { return :learning }
  if routine.marked == :ready and has_cast(parts, 0) { :ready } else { :cleaning }
}

pub fn total(board: Board, today: Date) -> Int {
  board.routines.filter(it => stage(board, today, it) == :ready).sum(it => Int(it.length))
}

// How the total would move if the dancer's tick were changed.
pub fn effect_of_tick(board: Board, today: Date, dancer: DancerId) -> Int {
  var ticked = copy board
  if board.lineup.available.has(dancer) {
    ticked.lineup.available.swap_remove(dancer)
  } else {
    ticked.lineup.available.add(dancer)
  }

  total(ticked, today) - total(board, today)
}

// For each part, those who may take it and can come, or who needn't.
fn tonights_options(board: Board, today: Date, routine: Routine) -> List<List<Option>> {
  options(board, today, routine).map(choices => choices.filter(it => {
    not board.evening.absent.has(it.dancer) or (routine.marked == :ready and it.drill == 0)
  }))
}

// How long the quickest practice of a routine takes, or none if it's ready or can't be got there.
fn practice_minutes(board: Board, today: Date, routine: Routine) -> Int? {
  if stage(board, today, routine) == :ready { return none }
  parts = tonights_options(board, today, routine)
  seconds = routine.length * match routine.marked {
    :ready => 2
    :cleaning => 5
    :learning => 10
  }

  var running = 0
  while running * 60 < seconds { running += 5 }
  (try least_drill(parts)) + running
}

// Whether a part has gone to one dancer, though another of its options ran it on a later day, needs
// no more drilling, and has no part.
fn passes_over(
  board: Board,
  today: Date,
  routine: Routine,
  parts: [List<Option>],
  cast: [DancerId?],
) -> Bool {
  for at, part in routine.parts {
    holder = cast[at] else continue
    for other in parts[at] {
      if cast.has(other.dancer) or other.drill > drill(board, today, holder, part.id) { continue }
      (theirs, _) = latest_run(board, today, other.dancer, part.id) else continue
      (holders, _) = latest_run(board, today, holder, part.id) else return true
      if theirs > holders { return true }
    }
  }

  false
}

fn card_cast(board: Board, today: Date, routine: Routine) -> List<DancerId?> {
  cards.card(board, board.memory(today), routine).spots.map(spot => spot.dancer?.id)
}

// A practice doesn't list those who needn't come, so this has every cast that it could stand for.
fn casts_of(board: Board, practice: Practice, parts: [List<Option>]) -> List<List<DancerId?>> {
  var casts: List<List<DancerId?>> = [[]]
  for at, part in practice.routine.parts {
    called = practice.calls.first_where(it => it.part == part)?.dancer
    dancers = parts[at]
      .map(it => it.dancer)
      .filter(it => if called is none { board.evening.absent.has(it) } else { it == called })
    casts =
      casts.flat_map(cast => dancers.filter(it => not cast.has(it)).map(it => cast + [some(it)]))
  }

  casts
}

// The card's own cast is checked apart, so this takes it as the page gives it.
fn expect_ties_settled(board: Board, today: Date, practice: Practice) {
  routine = practice.routine
  parts = tonights_options(board, today, routine)
  casts = casts_of(board, practice, parts)
  expect casts.any(cast => not passes_over(board, today, routine, parts, cast))

  shown = card_cast(board, today, routine)
  only_shown = List.filled_by(parts.size, at => parts[at].filter(it => it.dancer == shown[at]))
  if least_drill(only_shown) == least_drill(parts) { expect casts.has(shown) }
}

fn can_practice_with(comers: [DancerId], board: Board, today: Date, routine: Routine) -> Bool {
  var fuller = copy board
  for dancer in comers { fuller.evening.absent.swap_remove(dancer) }
  practice_minutes(fuller, today, routine) is not none
}

pub fn minutes_with_everyone(take board: Board, today: Date, routine: Routine) -> Int? {
  board.evening.absent.clear()
  practice_minutes(board, today, routine)
}

// How long that many minutes of drills and run-throughs keep the crew in the hall.
fn with_break(board: Board, minutes: Int) -> Int {
  if minutes <= 60 { minutes } else { minutes + board.show.break_minutes }
}

fn fits(board: Board, minutes: Int) -> Bool { with_break(board, minutes) <= board.evening.minutes }

fn most_gain(board: Board, practices: [(Int, Int)], used: Int) -> Int {
  (minutes, gain) = practices.first() else return 0
  without = most_gain(board, practices[1..], used)
  if not fits(board, used + minutes) { return without }
  max(without, gain + most_gain(board, practices[1..], used + minutes))
}

pub fn best_gain(board: Board, today: Date) -> Int {
  practices = board.routines.filter_map(routine => {
    practice_minutes(board, today, routine).map(minutes => (minutes, Int(routine.length)))
  })

  most_gain(board, practices, 0)
}

pub fn planned_evening(board: Board, day: Date) -> Evening? {
  if day > (try board.show.date) { none } else { board.bookings.evenings.get(day) }
}

fn log_sharp(edit board: Board, day: Date, calls: [Call]) {
  runs = calls.map(call => Run { dancer: call.dancer, part: call.part.id, outcome: :sharp })
  id = RehearsalId(board.new_id())
  board.record(Rehearsal { id, date: day, attended: runs.map(it => it.dancer), runs })
}

// A start moves no mark.
pub fn go_sharp(edit board: Board, day: Date, plan: Plan) {
  log_sharp(
    edit board,
    day,
    plan.chosen.flat_map(it => it.calls) + plan.starts.flat_map(it => it.drills),
  )
  for practice in plan.chosen { board.mark(practice.routine.id, :ready) }
}

fn start_for(board: Board, day: Date, practice: Practice, edit used: Int) -> List<Start> {
  var drills = List<Call>()
  for minutes in [to_learn, to_brush_up] {
    for part in practice.routine.parts {
      call = practice.calls.first_where(it => it.part == part) else continue
      if drill(board, day, call.dancer, part.id) != minutes or not fits(board, used + minutes) {
        continue
      }

      var drilled = copy board
      log_sharp(edit drilled, day, drills + [call])
      if stage(drilled, day, practice.routine) == :ready { continue }
      drills.push(call)
      used += minutes
    }
  }

  if drills.is_empty() { [] } else { [Start { practice, drills }] }
}

// Checks the plan for a booked evening, and returns what it adds. Where the rules leave a tie
// between casts or choices of routines, it goes along with the plan's.
pub fn checked_gain(take board: Board, day: Date, plan: Plan) -> Int {
  board.evening = planned_evening(board, day) else panic("no evening is planned")
  offered = plan.chosen + plan.starts.map(it => it.practice) + plan.waiting
  for routine in board.routines {
    listed = offered.filter(it => it.routine == routine).map(it => Int(it.minutes))
    expect listed.size <= 1 and listed.first() == practice_minutes(board, day, routine)
  }

  for practice in offered { expect_ties_settled(board, day, practice) }
  for call in offered.flat_map(it => it.calls) {
    expect board.lineup.available.has(call.dancer) and not board.evening.absent.has(call.dancer)
    expect call.grip.drill_minutes == drill(board, day, call.dancer, call.part.id)
  }

  may_start =
    board.bookings.evenings.keys().any(it => it > day and planned_evening(board, it) is not none)
  var used = 0, gain = 0, starts = List<Start>()
  if offered.first_where(it => it.routine.id == board.first_routine) is some(first) {
    if fits(board, first.minutes) {
      expect plan.chosen[0] == first
      used += first.minutes
      gain += first.routine.length
    } else if may_start {
      starts += start_for(board, day, first, edit used)
    }
  }

  others = offered.filter(it => it.routine.id != board.first_routine)
  gain += most_gain(board, others.map(it => (Int(it.minutes), Int(it.routine.length))), used)
  used += others.filter(it => plan.chosen.has(it)).sum(it => Int(it.minutes))
  rest = others
    .filter(it => may_start and not plan.chosen.has(it))
    .sorted_by(it => it.routine.name.lower_ascii())
    .sorted_by(it => -it.routine.length)
    .sorted_by(it => it.minutes)
  for practice in rest { starts += start_for(board, day, practice, edit used) }
  expect plan.starts == starts and plan.gain() == gain
  expect fits(board, used) and plan.minutes() == with_break(board, used)
  gain
}

// The minutes of each step of a plan as it's shown, and whether that step is the water break.
pub fn steps(board: Board, plan: Plan) -> List<(Int, Bool)> {
  var minutes = List<Int>()
  for practice in plan.chosen {
    drills = practice.calls.map(it => Int(it.grip.drill_minutes)).filter(it => it > 0)
    minutes += drills + [practice.minutes - drills.sum()]
  }

  for start in plan.starts {
    drills = start.drills.map(it => Int(it.grip.drill_minutes))
    minutes = if start.practice.routine.id == board.first_routine {
      drills + minutes
    } else {
      minutes + drills
    }
  }

  var listed = minutes.map(it => (it, false))
  pause = with_break(board, minutes.sum()) - minutes.sum()
  if pause == 0 { return listed }

  // It moves on by a step for as long as that takes it nearer the middle.
  off_middle =
    List.filled_by(minutes.size, at => (F64(minutes[..at].sum()) - F64(minutes.sum()) / 2.0).abs())
  var gap = 1
  while gap + 1 < minutes.size and off_middle[gap + 1] < off_middle[gap] { gap += 1 }
  listed.insert(gap, (pause, true))
  listed
}

test "a booked evening's plan agrees with trying every cast and every choice" (season: Season) {
  board = season.board()
  for day in board.bookings.evenings.keys() {
    if planned_evening(board, day) is none { continue }
    _ = checked_gain(board, day, next_plan(board, board.memory(day)))
  }
}

test "the cards, the total and the stakes agree with trying every cast" (
  story: ShortStory,
  later: DaysLater,
) {
  (board, today) = (story.board(), march(1 + later))
  memory = board.memory(today)
  expect readiness.ready_seconds(board.routines, board.lineup, memory) == total(board, today)
  for routine in board.routines {
    card = cards.card(board, memory, routine)
    expect card.stage == stage(board, today, routine)
    cast = card_cast(board, today, routine)
    expect not passes_over(board, today, routine, options(board, today, routine), cast)
    for spot in card.spots {
      dancer = spot.dancer else continue
      expect spot.grip.drill_minutes == drill(board, today, dancer.id, spot.part.id)
    }
  }

  for dancer in board.dancers {
    stake = readiness.stake(board.routines, board.lineup, memory, dancer.id)
    expect effect_of_tick(board, today, dancer.id)
      == if board.lineup.available.has(dancer.id) { -stake } else { stake }
  }
}

test "the plan agrees with trying every cast and every choice of routines" (
  story: ShortStory,
  minutes: Minutes,
  break_minutes: BreakMinutes,
  later: DaysLater,
) {
  var board = story.board()
  board.evening.minutes = minutes
  board.show.break_minutes = break_minutes
  today = march(1 + later)
  board.bookings.free(today)
  plan = next_plan(board, board.memory(today))
  expect plan.gain() == best_gain(board, today)
  used = plan.chosen.sum(it => Int(it.minutes))
  expect fits(board, used) and plan.minutes() == with_break(board, used)
  for practice in plan.chosen + plan.waiting { expect_ties_settled(board, today, practice) }

  for routine in board.routines {
    listed =
      (plan.chosen + plan.waiting).filter(it => it.routine == routine).map(it => Int(it.minutes))
    obstacles = plan.blocked.filter(it => it.routine == routine).map(it => it.obstacle)
    if practice_minutes(board, today, routine) is some(quickest) {
      expect listed == [quickest] and obstacles.is_empty()
    } else if stage(board, today, routine) == :ready {
      expect listed.is_empty() and obstacles.is_empty()
    } else if board.lineup.available.size < routine.parts.size {
      expect listed.is_empty() and obstacles == [:too_few_dancers]
    } else {
      expect listed.is_empty()
        and obstacles is [:absent(dancers)]
        and not dancers.is_empty()
        and dancers.all(it => board.evening.absent.has(it))
        and can_practice_with(dancers, board, today, routine)
        and dancers.all(
          one => not can_practice_with(dancers.filter(it => it != one), board, today, routine)
        )
    }
  }
}
