import icons { Icon }
import widgets/dialog
import ../rules/cards { Card, Spot }
import ../rules/crew { Dancer, DancerId, PartId, Routine, RoutineId, Stage, clock_text }
import ../rules/edition { Edition }
import ../state
import ./floor { Floor, Problems }
import ./other_tabs { Question, ask_first }
import ./routine_form
import ./skills { Skill }

var opened: (Edition, RoutineId)? = none

live shown = state.cards.first_where(it => @opened == some((Edition(state.board), it.routine.id)))

pub fn open(id: RoutineId) { @opened = (Edition(state.board), id) }

// The routine may come back, and that shouldn't open the sheet again.
task close_once_gone {
  run while @opened is not none and @shown is none

  @opened = none
}

fn toggle_pin(part: PartId, dancer: DancerId) {
  state.change("changing the lineup", board => {
    if board.lineup.pinned(part) == dancer {
      board.lineup.unpin(part)
    } else {
      board.pin(part, dancer)
    }
  })
}

action ask_to_drop(routine: Routine) {
  skip if running

  question = Question {
    title: "Drop {routine.name}?",
    detail: "It will leave the board. The logbook will keep its rehearsals.",
    accept: "Drop it",
  }

  await ask_first(question, edition => {
    @opened = none
    state.change_unless_replaced(
      edition,
      "dropping a routine",
      board => board.remove_routine(routine),
    )
  })
}

// One routine up close, where the captain can try other dancers in its parts.
pub view RoutineSheet() {
  card = @shown else return

  <dialog.Sheet
    side={:right}
    class="routine-sheet"
    aria-label={card.routine.name}
    on.close={@opened = none}
  >
    <div class="content tone-{card.stage.name}">
      <header>
        <h2>{card.routine.name}</h2>
        <span class="muted">{clock_text(card.routine.length)}</span>
        <span class="tag" role="status">
          if card.has_slid() { "Slid back to " } {card.stage.label}
        </span>
        <button class="ghost icon end" aria-label="Close" on.click={@opened = none}>
          <Icon name={icons.x}/>
        </button>
      </header>
      <Floor card={card}/>
      <Problems card={card}/>
      <Controls card={card}/>
      <hgroup>
        <h3>"Try a different cast"</h3>
        <p>
          "Pick a dancer to pin them to a part, and the rest are recast around them. Pick them again to let go."
        </p>
      </hgroup>
      for spot in card.spots key spot.part.id { <Choices spot={spot}/> }
    </div>
  </dialog.Sheet>
}

view Controls(card: Card) {
  <div class="row">
    <span>"Marked as"</span>
    <div class="segmented toned" role="group" aria-label="Marked as">
      for stage in Stage.all {
        <button
          class="tone-{stage.name}"
          aria-label="Mark as {stage.label}"
          aria-pressed={card.routine.marked == stage}
          on.click={state.change("moving a routine", board => board.mark(card.routine.id, stage))}
        >
          {stage.label}
        </button>
      }
    </div>
    <button class="ghost end" on.click={routine_form.open(card.routine)}>
      <Icon name={icons.pencil}/>"Edit"
    </button>
    <button class="ghost" on.click={ask_to_drop(card.routine)}>
      <Icon name={icons.trash_2}/>"Drop"
    </button>
  </div>
}

view Choices(spot: Spot) {
  <div class="choices" role="group" aria-label={spot.part.name}>
    <b class="part">{spot.part.name}</b>
    for dancer in state.board.dancers if state.board.lineup.available.has(dancer.id) {
      <Choice spot={spot} dancer={dancer}/>
    }
  </div>
}

view Choice(spot: Spot, dancer: Dancer) {
  live is_cast = spot.dancer == dancer
  live is_pinned = @is_cast and spot.is_pinned

  <button
    class="plain choice"
    class.cast={@is_cast}
    aria-label="Pin {dancer.name} to {spot.part.name}"
    aria-pressed={@is_pinned}
    on.click={toggle_pin(spot.part.id, dancer.id)}
  >
    <span>
      if @is_pinned { <Icon name={icons.pin}/> } {dancer.name}
    </span>
    if state.memory.grip(dancer.id, spot.part.id) != :unknown {
      <Skill dancer={dancer.id} part={spot.part.id}/>
    }
  </button>
}
