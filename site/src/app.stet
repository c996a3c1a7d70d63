import widgets/dialog
import widgets/shortcuts
import widgets/toasts
import widgets/tooltips
import ./views/columns { Columns }
import ./views/marquee { Marquee }
import ./views/proposal { Proposal }
import ./views/rehearsal_form { RehearsalDialog }
import ./views/roll_call { RollCall }
import ./views/undoing { UndoButtons }

view Page() {
  var listener = shortcuts.Listener()

  <div
    on.keydown={
      if @listener.press(event, undoing.commands) is some(command) { undoing.run(command) }
    }
  >
    <header class="masthead dark">
      <div class="bar">
        <span class="logo poster">
          <img src="/hat.svg" alt="" width="28" height="28"/>"Sharp Sharp"
        </span>
        <div class="tools"><UndoButtons/></div>
      </div>
      <div class="billing">
        <Marquee/>
        <RollCall/>
      </div>
    </header>
    <main><div class="workspace"><Columns/><Proposal/></div></main>
    <RehearsalDialog/>
    <dialog.ConfirmDialog/>
    <toasts.ToastList/>
    <tooltips.Tooltips/>
  </div>
}
