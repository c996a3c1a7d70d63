import icons { Icon }
import widgets/dialog
import widgets/shortcuts
import widgets/tabs
import widgets/toasts
import widgets/tooltips
import ./state
import ./views/backups { Backups, SampleNotice }
import ./views/columns { Columns }
import ./views/first_steps { FirstSteps }
import ./views/history { History }
import ./views/marquee { Marquee }
import ./views/proposal { Proposal }
import ./views/rehearsal_form { RehearsalDialog }
import ./views/roll_call { RollCall }
import ./views/roster { Roster }
import ./views/routine_form { RoutineDialog }
import ./views/routine_sheet { RoutineSheet }
import ./views/show_form { ShowDialog }
import ./views/skills { SkillGrid }
import ./views/undoing { UndoButtons }

table Screen | label: Str {
  board      | "Board"
  crew       | "Crew"
  logbook    | "Logbook"
}

var screen = Screen.board

view Page() {
  var listener = shortcuts.Listener()

  <div
    on.keydown={
      if @listener.press(event, undoing.commands) is some(command) { undoing.run(command) }
    }
  >
    <Masthead/>
    <main>
      if state.is_unreadable {
        <p class="alert danger">
          "The board that was saved here can’t be read, so this is the sample. Restore a backup if you have one."
        </p>
      }
      <Toolbar/>
      <tabs.Panel id="screens">
        match @screen {
          :board => {
            <FirstSteps on.add_dancers={@screen = :crew}/>
            <a class="jump" href="#next-rehearsal">
              "See the next rehearsal"<Icon name={icons.arrow_down}/>
            </a>
            <div class="workspace"><Columns/><Proposal/></div>
          }
          :crew => <div class="stack"><Roster/><SkillGrid/></div>
          :logbook => <History/>
        }
      </tabs.Panel>
    </main>
    <RoutineSheet/>
    <RoutineDialog/>
    <RehearsalDialog/>
    <ShowDialog/>
    <dialog.ConfirmDialog/>
    <toasts.ToastList/>
    <tooltips.Tooltips/>
  </div>
}

view Masthead() {
  <header class="masthead dark">
    <div class="bar">
      <span class="logo poster">
        <img src="/hat.svg" alt="" width="28" height="28"/>"Sharp Sharp"
      </span>
      <SampleNotice/>
      <div class="tools"><UndoButtons/><Backups/></div>
    </div>
    <div class="billing">
      <Marquee/>
      <RollCall/>
    </div>
  </header>
}

view Toolbar() {
  <div class="toolbar">
    <tabs.Tabs
      id="screens"
      aria-label="Screens"
      items={Screen.all}
      selected={@screen}
      on.select={@screen = value}
    >
      view label(item) { <span class="poster">{item.label}</span> }
    </tabs.Tabs>
    <div class="row">
      <button on.click={routine_form.open_new()}><Icon name={icons.plus}/>"New routine"</button>
      <button on.click={rehearsal_form.open_new([])}>
        <Icon name={icons.notebook_pen}/>"Log a rehearsal"
      </button>
    </div>
  </div>
}
