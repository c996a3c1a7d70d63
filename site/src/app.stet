import icons { Icon }
import widgets/dialog
import widgets/shortcuts
import widgets/tabs
import widgets/toasts
import widgets/tooltips
import ./state
import ./views/backups { Backups, SampleNotice, UnreadWarning }
import ./views/booking_form { BookingDialog }
import ./views/columns { Columns }
import ./views/first_steps { FirstSteps }
import ./views/history { History }
import ./views/marquee { Marquee }
import ./views/proposal { Proposal }
import ./views/rehearsal_form { RehearsalDialog }
import ./views/roll_call { RollCall }
import ./views/roster { Roster }
import ./views/routine_form { RoutineDialog }
import ./views/routine_sheet { RoutineSheet }
import ./views/run_up_tab { RunUpTab }
import ./views/show_form { ShowDialog }
import ./views/skills { SkillGrid }
import ./views/undoing { UndoButtons }

// Nothing is saved but through these. The first is proved to leave the log as it was.
claim never uses Storage.set except [
  state.change,
  state.save_rehearsal,
  state.delete_rehearsal,
  state.replace_board,
  state.undo_step,
  state.redo_step,
  state.discard_unread,
]

// The others can change the log or erase a board, so only their own controls lead to them, and
// three ask first.
claim never uses state.rewrite except [
  state.save_rehearsal,
  state.delete_rehearsal,
  state.replace_board,
]

claim never uses state.save_rehearsal except [RehearsalDialog]
claim never uses state.delete_rehearsal except [History]
claim never uses state.replace_board except [Backups, SampleNotice]
claim never uses state.undo_step except [UndoButtons, run_shortcut]
claim never uses state.redo_step except [UndoButtons, run_shortcut]
claim never uses state.discard_unread except [UnreadWarning]
claim before state.delete_rehearsal(_, _) { dialog.confirm returned true }
claim before state.replace_board(_, _) { dialog.confirm returned true }
claim before state.discard_unread(_) { dialog.confirm returned true }

table Screen | label: Str {
  board      | "Board"
  run_up     | "Run-up"
  crew       | "Crew"
  logbook    | "Logbook"
}

var screen = Screen.board

fn run_shortcut(pressed: undoing.Direction?) {
  if pressed is some(direction) { undoing.run(direction) }
}

view Page() {
  var listener = shortcuts.Listener()

  <div on.keydown={run_shortcut(@listener.press(event, undoing.commands))}>
    <Masthead/>
    <main>
      <UnreadWarning/>
      <Toolbar/>
      <tabs.Panel id="screens">
        match @screen {
          :board => {
            <FirstSteps on.add_dancers={@screen = :crew}/>
            <a class="jump" href="#next-rehearsal">
              "See the next rehearsal"<Icon name={icons.arrow_down}/>
            </a>
            <div class="workspace"><Columns/><Proposal/></div>
          }
          :run_up => <RunUpTab/>
          :crew => <div class="stack"><Roster/><SkillGrid/></div>
          :logbook => <History/>
        }
      </tabs.Panel>
    </main>
    <RoutineSheet/>
    <RoutineDialog/>
    <RehearsalDialog/>
    <ShowDialog/>
    <BookingDialog/>
    <dialog.ConfirmDialog/>
    <toasts.ToastList/>
    <tooltips.Tooltips/>
  </div>
}

view Masthead() {
  <header class="masthead dark">
    <div class="bar">
      <span class="logo poster">
        <img src="/hat.svg" alt="" width="28" height="28"/>"Sharp Sharp"
      </span>
      <SampleNotice/>
      <div class="tools"><UndoButtons/><Backups/></div>
    </div>
    <div class="billing">
      <Marquee/>
      <RollCall/>
    </div>
  </header>
}

view Toolbar() {
  <div class="toolbar">
    <tabs.Tabs
      id="screens"
      aria-label="Screens"
      items={Screen.all}
      selected={@screen}
      on.select={@screen = value}
    >
      view label(item) { <span class="poster">{item.label}</span> }
    </tabs.Tabs>
    <div class="row">
      <button on.click={routine_form.open_new()}><Icon name={icons.plus}/>"New routine"</button>
      <button on.click={rehearsal_form.open_new()}>
        <Icon name={icons.notebook_pen}/>"Log a rehearsal"
      </button>
    </div>
  </div>
}
