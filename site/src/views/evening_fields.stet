// The slider and the ticks of an evening, in "Next rehearsal" and in the booking's form.
import ../rules/crew { DancerId }
import ../rules/evening { Evening, Minutes }
import ../state

// It goes to the evening that's on show, even if another tab has just booked or removed tonight's.
fn change_evening(make_change: pure fn(edit Evening)) {
  (is_booked, today) = (state.is_tonight_booked, state.today)
  state.change("changing the evening", board => {
    if is_booked {
      board.bookings.change(today, make_change)
    } else {
      make_change(edit board.evening)
    }
  })
}

fn set_minutes(minutes: Minutes) { change_evening(evening => evening.minutes = minutes) }

fn set_coming(dancer: DancerId, is_coming: Bool) {
  change_evening(evening => evening.set_coming(dancer, is_coming))
}

pub view EveningControls() {
  <EveningFields
    evening={state.evening}
    on.minutes={set_minutes(value)}
    on.coming={set_coming(value.0, value.1)}
  />
}

// How long an evening is, and who of the lineup can come to it.
pub view EveningFields(evening: Evening, on.minutes: Minutes, on.coming: (DancerId, Bool)) {
  // While the slider is held, its number follows it. The whole drag is saved as one step.
  var dragged_to: Minutes? = none
  var remakes = 0

  live minutes: Minutes = @dragged_to else evening.minutes

  // A browser sends no change for a drag that ends where it began. Its change also comes after the
  // release, so just forgetting the drag here would put the thumb back before it was saved.
  fn let_go() {
    if @dragged_to is some(held) and held != evening.minutes { on.minutes(held) }
    @dragged_to = none
  }

  // A finger that slants can move the thumb after its pointer has been canceled. With no pointerup
  // or change, the field would keep that value as if it were still being edited, so it's made anew.
  fn lift_finger() {
    if @dragged_to is not none { @remakes += 1 }
    let_go()
  }

  <label>
    <span class="reading">"Time in the hall" <b id="hall-minutes">"{@minutes} min"</b></span>
    <input
      type="range"
      key={@remakes}
      aria-label="Minutes in the hall"
      min="15"
      max="240"
      step="5"
      value={@minutes}
      on.input={@dragged_to = value}
      on.change={
        on.minutes(value)
        @dragged_to = none
      }
      on.pointerup={let_go()}
      on.touchend={lift_finger()}
      on.touchcancel={lift_finger()}
      on.blur={@dragged_to = none}
    />
  </label>
  if state.board.lineup.available.is_empty() { return }
  <div class="chips" role="group" aria-label="Who can come">
    <span class="caption">"Who can come"</span>
    for dancer in state.board.dancers {
      if not state.board.lineup.available.has(dancer.id) { continue }
      <label>
        <input
          type="checkbox"
          aria-label="{dancer.name} can come"
          checked={not evening.absent.has(dancer.id)}
          on.change={on.coming((dancer.id, checked))}
        />
        {dancer.name}
      </label>
    }
  </div>
}
