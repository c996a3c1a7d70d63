import icons { Icon }
import ../rules/crew { Routine }
import ../rules/routine_draft { PartDraft, RoutineDraft }
import ../state
import ./form_dialog { FormDialog }

var opened: RoutineDraft? = none

pub fn open_new() { @opened = routine_draft.blank() }
pub fn open(routine: Routine) { @opened = routine_draft.from_routine(state.board, routine) }

fn save(draft: RoutineDraft) {
  step = if draft.original is none { "adding a routine" } else { "editing a routine" }
  state.change(step, board => draft.save(edit board))
  @opened = none
}

pub view RoutineDialog() {
  if @opened is some(start) { <RoutineForm start={start}/> }
}

view RoutineForm(start: RoutineDraft) {
  var draft = copy start

  fn add_part() {
    @draft.parts.push(PartDraft {})
    Window.focus("part-{@draft.parts.size}")
  }

  <FormDialog
    title={if start.original is none { "Add a routine" } else { "Edit the routine" }}
    save_label="Save routine"
    problem={@draft.problem(state.board)}
    is_changed={@draft != start}
    on.save={save(@draft)}
    on.close={@opened = none}
  >
    <div class="field-pair">
      <label>"Name" <input maxlength="60" value={edit @draft.name}/></label>
      <label>"Length (m:ss)" <input value={edit @draft.length}/></label>
    </div>
    <div class="parts" role="group" aria-label="Parts">
      <span>"Parts " <small class="muted">"One for each dancer, from left to right"</small></span>
      for at in 0..@draft.parts.size {
        <div class="part">
          <input
            id="part-{at + 1}"
            aria-label="Part {at + 1}"
            maxlength="30"
            value={edit @draft.parts[at].name}
          />
          <button
            type="button"
            class="ghost icon"
            aria-label="Remove part {at + 1}"
            on.click={_ = @draft.parts.remove(at)}
          >
            <Icon name={icons.x}/>
          </button>
        </div>
      }
      <button type="button" class="small add" on.click={add_part()}>
        <Icon name={icons.plus}/>"Add a part"
      </button>
      if start.original is not none {
        <small class="muted">
          "A part that you rename keeps its rehearsals. A new one has to be learned."
        </small>
      }
    </div>
  </FormDialog>
}
