// The saved board, and what follows from it today.
import clock
import locale
import router
import storage
import time { Date }
import extra/undo { History }
import ./rules/board { Board, from_saved }
import ./rules/calendar { next_evening, planned_evening }
import ./rules/cards { card }
import ./rules/edition { Edition }
import ./rules/logbook { Rehearsal }
import ./rules/next_plan { next_plan }
import ./rules/readiness
import ./rules/rehearsal_draft { RehearsalDraft }
import ./sample
import ./unread { board_key }

pub var today = local_today()

// The sample is dated once, so that it ages as a real crew would.
var first_board = sample.crew(local_today())

// A board, and what was done last to make it.
data Version { board: Board, step: Text }

var history = History<Version>.new(max_steps: 100)
var last_step = ""

// Undo would erase another tab's work, so it can't go back past that.
live store =
  storage.slot(board_key, @first_board, from_text: from_saved, on.outside_change: @history.clear())

// The text of the latest saved board that couldn't be read, until it's discarded.
pub var unread_text = unread.latest()

live other_tabs = storage.watch(board_key, on.outside_change: @unread_text = unread.latest())

pub live board: Board = @store.value
pub live memory = @board.memory(@today)
pub live cards = @board.routines.map(routine => card(@board, @memory, routine))
pub live ready_seconds = readiness.ready_seconds(@board.routines, @board.lineup, @memory)
pub live evening = next_evening(@board, @today)
pub live is_tonight_booked = planned_evening(@board, @today) is not none
pub live plan = next_plan(@board, @memory)
pub live is_unsaved = @store.has_failed
pub live can_undo = @history.can_undo()
pub live can_redo = @history.can_redo()

fn local_today() -> Date { locale.local_date(Clock.now()) else time.date(Clock.now()) }

// Parts go rusty overnight, even on a page that's left open. Every time zone's midnight falls on a
// quarter of an hour.
task follow_the_date {
  loop {
    await sleep(15m - Duration.from_ms(Clock.now().ms().floor_mod(15m.ms())))
    @today = local_today()
  }
}

// Timers stop while a phone sleeps.
task catch_up_on_waking {
  loop {
    await Window.wait_for(["focus", "visibilitychange"])
    @today = local_today()
  }
}

// While the browser won't save the board, this tab has the only copy of its latest changes.
task guard_unsaved_board {
  run while @is_unsaved

  await router.ask_before_leaving("Leave without saving?")
}

fn save<R: Owned>(make_change: pure fn(edit Board) -> R) -> R {
  // The slot doesn't set the same text aside twice, so an older board could pass for the latest.
  if unread.set_aside() is not none and unread.in_place() is not none { unread.erase_set_aside() }
  outcome = @store.change(saved => keeping_the_count(edit saved, make_change))

  // After a save has failed, the slot stops looking at what others write.
  may_be_in_place = @store.is_unreadable or @store.has_failed
  @unread_text = if may_be_in_place { unread.latest() } else { unread.set_aside() }
  outcome
}

// An open form or question names things by their ids, so nothing that's saved may hand one back to
// be given out again. Another edition is another board, with ids of its own.
fn keeping_the_count<R: Owned>(edit saved: Board, make_change: pure fn(edit Board) -> R) -> R {
  claim saved.last_id >= old saved.last_id or saved.edition != old saved.edition

  make_change(edit saved)
}

// Every change that isn't about the log goes through here. `step` says what it is, for Undo and
// Redo to report. Returns false if it changed nothing.
pub fn change(step: Str, make_change: pure fn(edit Board)) -> ignorable Bool {
  remember(step, save(saved => keeping_the_log(edit saved, make_change)))
}

// The edition is checked as the board is saved, since this tab may not have heard of a new one.
pub fn change_unless_replaced(
  edition: Edition,
  step: Str,
  make_change: pure fn(edit Board),
) -> Bool {
  change(step, saved => edition.apply(edit saved, make_change))
}

// Returns the board as it was. The claims are proved of each change that any handler passes.
fn keeping_the_log(edit saved: Board, make_change: pure fn(edit Board)) -> Board {
  claim identical(saved.log, old saved.log)
  claim if old saved.has_sound_ids() { saved.has_sound_ids() }
  claim if old saved.has_only_crew_in_lineup() { saved.has_only_crew_in_lineup() }
  claim identical(result, old saved)

  was = copy saved
  make_change(edit saved)
  was
}

fn remember(step: Str, before: Board) -> Bool {
  if before == @store.value { return false }
  @history.record(Version { board: before, step: @last_step })
  @last_step = step
  true
}

// This can change the log. app.stet says which controls lead to the three functions that call it.
fn rewrite(step: Str, make_change: pure fn(edit Board)) -> ignorable Bool {
  remember(step, save(saved => {
    was = copy saved
    make_change(edit saved)
    was
  }))
}

pub fn save_rehearsal(draft: RehearsalDraft) {
  date = @today
  step = if draft.original is none { "logging a rehearsal" } else { "correcting a rehearsal" }
  rewrite(step, saved => draft.save(edit saved, date))
}

pub fn delete_rehearsal(edition: Edition, rehearsal: Rehearsal) -> Bool {
  rewrite("deleting a rehearsal", saved => edition.apply(edit saved, it => it.erase(rehearsal)))
}

pub fn replace_board(edition: Edition, next: Board) -> Bool {
  proved require next.has_sound_ids() and next.has_only_crew_in_lineup()

  // At least one bit is flipped, so the new edition is never the old one.
  flipped = max(1, clock.random_id(1 << 48))
  rewrite("replacing the board", saved => edition.apply(edit saved, it => {
    it = copy next
    it.edition = edition.number ^ flipped
  }))
}

// Saves an earlier or later board, unless another tab has saved one that this tab hadn't heard of.
fn step_to(next: Board) -> Bool {
  shown = copy @board
  was_current = save(saved => {
    if saved != shown { return false }
    saved = next.as_successor_of(saved)
    true
  })

  if not was_current { @history.clear() }
  was_current
}

// Returns the step that was undone, if one could be.
pub fn undo_step() -> Text? {
  var version = Version { board: @board, step: @last_step }
  if not (@history.undo(edit version) and step_to(version.board)) { return none }
  replace(edit @last_step, version.step)
}

pub fn redo_step() -> Text? {
  var version = Version { board: @board, step: @last_step }
  if not (@history.redo(edit version) and step_to(version.board)) { return none }
  @last_step = version.step
  version.step
}

// Returns false, and discards nothing, if `text` is no longer the latest unreadable board.
pub fn discard_unread(text: Str) -> Bool {
  is_latest = unread.latest() == text
  if is_latest {
    unread.erase_set_aside()
    if unread.in_place() is not none {
      // The board on show takes its place, since this tab may have the only copy of that.
      shown = copy @board
      _ = Storage.set(:local, board_key, none)
      @store.set(shown)
    }
  }

  @unread_text = unread.latest()
  is_latest
}
