import icons { Icon }
import ../state
import ./rehearsal_form
import ./routine_form

// Shows a new crew the way, until it has dancers, a routine and a rehearsal.
pub view FirstSteps(on.add_dancers) {
  live has_dancers = not state.board.dancers.is_empty()
  live has_routines = not state.board.routines.is_empty()
  live has_rehearsed = not state.board.log.is_empty()

  if @has_dancers and @has_routines and @has_rehearsed { return }
  <ol class="first-steps bare">
    <Step number={1} label="Add your dancers" is_done={@has_dancers} on.start={on.add_dancers()}>
      "Then tick those who can make the show."
    </Step>
    <Step
      number={2}
      label="Add your routines"
      is_done={@has_routines}
      on.start={routine_form.open_new()}
    >
      "Give each one a length, and name its parts."
    </Step>
    <Step
      number={3}
      label="Log your last rehearsal"
      is_done={@has_rehearsed}
      on.start={rehearsal_form.open_new()}
    >
      "That’s how the board learns who knows what."
    </Step>
  </ol>
}

view Step(number: Int, label: Str, is_done: Bool, children: view(), on.start) {
  <li class.done={is_done}>
    <span class="count poster">
      if is_done {
        <Icon name={icons.check}/><span class="sr-only">"Done"</span>
      } else {
        "{number}"
      }
    </span>
    <div>
      <button class="link" on.click={on.start()}>{label}</button>
      <p class="muted">children()</p>
    </div>
  </li>
}
