// Reads and writes the browser's storage, for the page tests.
import json
import test_tabs { BrowserTab, open_tab }
import ../rules/board { Board }
import ../rules/logbook { Rehearsal }

// This isn't taken from the page, since a change to its key would lose every saved board.
pub const storage_key = "readiness-board"

pub fn saved_text(tab: BrowserTab) -> Text { tab.stored(:local, storage_key) else "" }

pub fn has_saved(tab: BrowserTab) -> Bool { tab.stored(:local, storage_key) is not none }

pub fn saved_board(tab: BrowserTab) -> Board {
  board.from_backup(saved_text(tab)) else panic("no board is saved")
}

pub fn saved_log(tab: BrowserTab) -> List<Rehearsal> { saved_board(tab).log }

// The page takes this as another tab's save, which it doesn't hear of if it's asleep.
pub fn store(tab: BrowserTab, text: Str, is_heard: Bool = true) {
  tab.store(:local, storage_key, text, is_heard: is_heard)
}

pub fn open_with_text(text: Str) -> BrowserTab {
  tab = open_tab("/")
  store(tab, text)
  tab.reload()
  tab
}

pub fn open_with(saved: Board) -> BrowserTab { open_with_text(json.encode(saved)) }
