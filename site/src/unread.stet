// The saved boards that couldn't be read. One stays under the board's key until the next save, when
// the slot sets it aside under the first free key of "KEY.unread", "KEY.unread.2" and so on.
import ./rules/board { from_saved }

pub const board_key = "readiness-board"

// Oldest first.
fn aside_keys() -> List<Text> {
  keys = Storage.keys(:local).filter(key => key.starts_with("{board_key}.unread"))
  keys.sorted_by(key => (key.size, key[..]))
}

// This decodes the whole board, so an ordinary save doesn't call it.
pub fn in_place() -> Text? {
  text = try Storage.get(:local, board_key)
  if from_saved(text) is none { text } else { none }
}

pub fn set_aside() -> Text? { Storage.get(:local, try aside_keys().last()) }

pub fn latest() -> Text? { in_place() else set_aside() }

pub fn erase_set_aside() {
  for key in aside_keys() { _ = Storage.set(:local, key, none) }
}
