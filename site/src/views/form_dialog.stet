import router
import widgets/dialog

// A form in a dialog. It says what's wrong when someone tries to save it, and asks before it
// throws away what they've entered.
pub view FormDialog(
  title: Str,
  save_label: Str,
  problem: Text?,
  is_changed: Bool,
  children: view(),
  on.save,
  on.close,
) {
  var has_tried = false

  task guard_changes {
    run while is_changed

    await router.ask_before_leaving("Leave without saving?")
  }

  action leave() {
    skip if running

    if is_changed
        and not await dialog.confirm(
          "Discard your changes?",
          accept: "Discard",
          decline: "Keep editing",
          is_destructive: true,
        ) {
      return
    }

    await on.close()
  }

  <dialog.Dialog class="form-dialog" aria-label={title} on.close={leave()}>
    <form on.submit={if problem is none { on.save() } else { @has_tried = true }}>
      <h2>{title}</h2>
      children()
      <footer>
        if @has_tried and problem is some(text) { <p class="danger" role="alert">{text}</p> }
        <button type="button" on.click={leave()}>"Cancel"</button>
        <button class="primary">{save_label}</button>
      </footer>
    </form>
  </dialog.Dialog>
}
