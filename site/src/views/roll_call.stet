import ../rules/crew { Dancer, clock_text }
import ../rules/readiness
import ../state
import ./figure { Figure }

pub view RollCall() {
  <fieldset class="roll-call" class.crowded={state.board.dancers.size > 7}>
    <legend>
      <span class="poster">"Who’s in the show?"</span>
      <small>
        if state.board.dancers.is_empty() {
          "Nobody yet. Add your dancers under Crew."
        } else {
          "{state.board.lineup.available.size} of {state.board.dancers.size} · tick a dancer to recast"
        }
      </small>
    </legend>
    <div class="dancers">
      for dancer in state.board.dancers { <Toggle dancer={dancer}/> }
      if state.board.dancers.is_empty() {
        for _ in 0..4 { <Figure dancer={none}/> }
      }
    </div>
  </fieldset>
}

// What would happen to the ready time if this dancer's tick were changed.
fn effect_text(stake: Int, is_in: Bool) -> Text {
  if stake == 0 {
    return if is_in { "covered" } else { "no gain" }
  }

  sign = if (stake > 0) == is_in { "−" } else { "+" }
  "{sign}{clock_text(stake.abs())} if {if is_in { "out" } else { "in" }}"
}

view Toggle(dancer: Dancer) {
  live is_in = state.board.lineup.available.has(dancer.id)
  live stake = readiness.stake(state.board.routines, state.board.lineup, state.memory, dancer.id)

  <label class.away={not @is_in}>
    <Figure dancer={dancer.id}/>
    <span class="name">
      <input
        type="checkbox"
        aria-label="{dancer.name} is in the show"
        checked={@is_in}
        on.change={state.change("changing the lineup", board => board.tick(dancer.id, checked))}
      />
      <b>{dancer.name}</b>
    </span>
    <small class="effect" class.matters={@stake != 0}>{effect_text(@stake, @is_in)}</small>
  </label>
}
