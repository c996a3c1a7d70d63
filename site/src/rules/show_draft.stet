// The show while it's being edited.
import unicode
import ./board { Board, Show, changed_elsewhere }
import ./names { name_key }

// `original` is the show as it was when the form was opened.
pub data ShowDraft { original: Show, show: Show }

// Says what has to be put right before this can be saved.
pub fn ShowDraft.problem(self, board: Board) -> Text? {
  if board.show != @original { return changed_elsewhere }
  if name_key(@show.name).is_empty() { "Give the show a name." } else { none }
}

pub fn ShowDraft.save(self, edit board: Board) {
  require board.show == @original

  board.show = Show { ..@show, name: unicode.trim(@show.name) }
}
