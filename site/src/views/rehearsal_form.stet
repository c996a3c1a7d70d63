import icons { Icon }
import widgets/toasts
import ../rules/crew { DancerId, Stage, clock_text }
import ../rules/logbook { Outcome, Rehearsal }
import ../rules/planner { Plan }
import ../rules/rehearsal_draft { Line, RehearsalDraft, Section }
import ../state
import ./form_dialog { FormDialog }

var opened: RehearsalDraft? = none

pub fn open_new(plan: Plan = Plan {}) {
  @opened = rehearsal_draft.from_plan(state.board, plan, state.today)
}

pub fn open(rehearsal: Rehearsal) { @opened = rehearsal_draft.from_log(state.board, rehearsal) }

fn save(draft: RehearsalDraft) {
  before = state.ready_seconds
  state.save_rehearsal(draft)
  @opened = none
  if state.is_unsaved {
    return toasts.show("Not saved in this browser. Download a backup to keep it.", kind: :error)
  }

  effect = if state.ready_seconds == before {
    "stays at"
  } else {
    "goes from {clock_text(before)} to"
  }

  toasts.show("Saved. Ready time {effect} {clock_text(state.ready_seconds)}.", kind: :success)
}

pub view RehearsalDialog() {
  if @opened is some(start) { <RehearsalForm start={start}/> }
}

view RehearsalForm(start: RehearsalDraft) {
  var draft = copy start

  // An old rehearsal may have had dancers who have left since.
  live dancers = Set.of(state.board.dancers.map(it => it.id)).union(start.attended).keys()

  <FormDialog
    title={if start.original is none { "How did it go?" } else { "Correct a rehearsal" }}
    save_label="Save rehearsal"
    problem={@draft.problem(state.board, state.today)}
    is_changed={@draft != start}
    on.save={save(@draft)}
    on.close={@opened = none}
  >
    <div class="field-pair">
      <label>
        "Note"
        <input maxlength="200" placeholder="Anything worth remembering" value={edit @draft.note}/>
      </label>
      <label>"Date" <input type="date" value={edit @draft.date}/></label>
    </div>
    <div class="chips" role="group" aria-label="Who came">
      <span class="caption">"Who came"</span>
      for dancer in @dancers key dancer {
        name = state.board.name_of(dancer)
        <label>
          <input
            type="checkbox"
            aria-label="{name} came"
            checked={@draft.attended.has(dancer)}
            on.change={@draft.set_attended(dancer, checked)}
          />
          {name}
        </label>
      }
    </div>
    for at in 0..@draft.sections.size {
      <SectionFields
        section={edit @draft.sections[at]}
        standing_move={@draft.move_of(@draft.sections[at], state.board)}
        attended={@dancers.filter(it => @draft.attended.has(it))}
        on.remove={_ = @draft.sections.remove(at)}
      />
    }
    <div class="chips" role="group" aria-label="Add a routine">
      <span class="caption">"Add a routine that was run, once for each cast"</span>
      for card in state.cards key card.routine.id {
        <button
          type="button"
          class="small"
          aria-label="Add {card.routine.name}"
          on.click={@draft.add_routine(card)}
        >
          <Icon name={icons.plus}/>{card.routine.name}
        </button>
      }
    </div>
  </FormDialog>
}

view SectionFields(
  edit section: Section,
  standing_move: Stage?,
  attended: List<DancerId>,
  on.remove,
) {
  <div class="section" role="group" aria-label={@section.title}>
    <header>
      <h3>{@section.title}</h3>
      if @section.routine is some(id) and state.board.routine(id) is some(routine) {
        <select
          aria-label="Stage of {@section.title}"
          value={standing_move}
          on.change={@section.move = :chosen(value)}
        >
          <option value="">"Keep marked {routine.marked.label}"</option>
          for stage in Stage.all if stage != routine.marked {
            <option value={stage.name}>"Move to {stage.label}"</option>
          }
        </select>
      }
      <button
        type="button"
        class="ghost icon"
        aria-label="Leave out {@section.title}"
        on.click={on.remove()}
      >
        <Icon name={icons.x}/>
      </button>
    </header>
    for at in 0..@section.lines.size {
      <LineFields line={edit @section.lines[at]} routine={@section.title} attended={attended}/>
    }
  </div>
}

view LineFields(edit line: Line, routine: Str, attended: List<DancerId>) {
  live part = state.board.part_name(@line.part)?.part else ""
  live does_count = @line.dancer is some(dancer) and attended.has(dancer)

  <div class="line">
    <span class="part">{@part}</span>
    <select aria-label="Who ran {@part} in {routine}" value={edit @line.dancer}>
      <option value="">"Nobody"</option>
      for dancer in attended key dancer {
        <option value="{Int(dancer)}">{state.board.name_of(dancer)}</option>
      }
      if @line.dancer is some(dancer) and not @does_count {
        <option value="{Int(dancer)}">"{state.board.name_of(dancer)} (didn’t come)"</option>
      }
    </select>
    if @does_count {
      <div class="segmented toned" role="group" aria-label="How {@part} went">
        for outcome in Outcome.all {
          <button
            type="button"
            class="tone-{outcome.name}"
            aria-label="{outcome.label}: {@part} in {routine}"
            aria-pressed={@line.outcome == outcome}
            on.click={@line.outcome = outcome}
          >
            {outcome.label}
          </button>
        }
      </div>
    } else {
      <small class="muted">"Not logged"</small>
    }
  </div>
}
