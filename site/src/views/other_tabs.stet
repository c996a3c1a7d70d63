// Asks before a removal or a replacement, and warns when another tab has got in a step's way.
import widgets/dialog
import widgets/toasts
import ../rules/edition { Edition }
import ../state

// `verb` ends the warning, as in "so nothing was removed".
pub data Question { title: Text, detail: Text, accept: Text, verb: Text = "removed" }

// While a question is open, another tab may change what it's about. So on a yes, `act` gets the
// edition that was asked about, and returns whether it could still do anything.
pub fn ask_first(question: Question, act: fn(Edition) -> Bool) {
  asked_of = Edition(state.board)
  is_yes = await dialog.confirm(
    question.title,
    question.detail,
    accept: question.accept,
    is_destructive: true,
  )
  if is_yes and not act(asked_of) { warn_nothing_was(question.verb) }
}

pub fn warn_nothing_was(verb: Str) {
  toasts.show("The board has changed in another tab, so nothing was {verb}.", kind: :warning)
}
