import widgets/toasts

// While a question is open, another tab may change or remove what it's about.
pub fn warn_unless(was_removed: Bool) {
  if not was_removed {
    toasts.show("The board has changed in another tab, so nothing was removed.", kind: :warning)
  }
}
