// Tells whether a board is still the one that a form or a question was opened on. Every board
// counts its ids from 1, so whatever keeps an id through a wait has to keep its edition too.
import ./board { Board }

pub const changed_elsewhere =
  "The board has changed in another tab, so this can no longer be saved."

pub type Edition { pub readonly number: Int }

pub fn Edition.new(board: Board) -> Edition { Edition { number: board.edition } }

// False once the board has been replaced, even from its own backup.
pub fn Edition.matches(self, board: Board) -> Bool { @number == board.edition }

// Makes a change to this edition, and leaves any other board alone.
pub fn Edition.apply(self, edit board: Board, make_change: pure fn(edit Board)) {
  if @matches(board) { make_change(edit board) }
}
