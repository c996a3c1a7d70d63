// The saved board, and what follows from it today.
import locale
import storage
import time { Date }
import ./rules/board { Board }
import ./rules/cards { card }
import ./rules/lineup { Lineup }
import ./rules/readiness
import ./sample

pub var today = local_today()

// The sample is dated once, so that it ages as a real crew would.
var first_board = sample.crew(local_today())

live store = storage.slot("readiness-board", @first_board)

pub live board: Board = @store.value
pub live memory = @board.memory(@today)
pub live cards = @board.routines.map(routine => card(@board, @memory, routine))
pub live ready_seconds = readiness.ready_seconds(@board.routines, @board.lineup, @memory)

fn local_today() -> Date { locale.local_date(Clock.now()) else time.date(Clock.now()) }

// Parts go rusty overnight, even on a page that's left open. Every time zone's midnight falls on a
// quarter of an hour.
task follow_the_date {
  loop {
    await sleep(15m - Duration.from_ms(Clock.now().ms().floor_mod(15m.ms())))
    @today = local_today()
  }
}

// Timers stop while a phone sleeps.
task catch_up_on_waking {
  loop {
    await Window.wait_for(["focus", "visibilitychange"])
    @today = local_today()
  }
}

// This is only handed the lineup, so trying one out can't reach the log.
pub fn change_lineup(make_change: pure fn(edit Lineup)) {
  @store.change(board => make_change(edit board.lineup))
}
