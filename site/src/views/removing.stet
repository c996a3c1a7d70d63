import widgets/toasts

// While a question is open, another tab may change or remove what it's about.
pub fn warn_unless(was_done: Bool, verb: Str = "removed") {
  if not was_done {
    toasts.show("The board has changed in another tab, so nothing was {verb}.", kind: :warning)
  }
}
