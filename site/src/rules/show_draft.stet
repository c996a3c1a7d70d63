// The show while it's being edited.
import unicode
import ./board { Board }
import ./edition { Edition, changed_elsewhere }
import ./names { name_key }
import ./show { Show }

// `original` is the show as it was when the form was opened, on the board with this edition.
pub data ShowDraft { edition: Edition, original: Show, show: Show }

pub fn from_board(board: Board) -> ShowDraft {
  ShowDraft { edition: Edition(board), original: board.show, show: board.show }
}

fn ShowDraft.is_up_to_date(self, board: Board) -> Bool {
  @edition.matches(board) and @original == board.show
}

// Says what has to be put right before this can be saved.
pub fn ShowDraft.problem(self, board: Board) -> Text? {
  if not @is_up_to_date(board) { return changed_elsewhere }
  if name_key(@show.name).is_empty() { "Give the show a name." } else { none }
}

pub fn ShowDraft.save(self, edit board: Board) {
  require @is_up_to_date(board)

  board.show = Show { ..@show, name: unicode.trim(@show.name) }
}
