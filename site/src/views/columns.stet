import icons { Icon }
import extra/sortable
import widgets/toasts
import ../rules/cards { Card }
import ../rules/crew { RoutineId, Stage, clock_text }
import ../state
import ./floor { Floor, Problems }
import ./routine_sheet

table empty_text(stage: Stage) -> Str {
  :learning => "Nothing is being learned."
  :cleaning => "Nothing needs cleaning."
  :ready    => "Nothing is ready with this lineup."
}

// The captain can mark a routine as anything, but it only gets as far as its cast allows.
fn warn_if_slid(id: RoutineId) {
  card = state.cards.first_where(it => it.routine.id == id and it.has_slid()) else return
  outcome = "{card.routine.name} is marked {card.routine.marked.label}, but slides back to {card.stage.label}."
  toasts.show("{outcome} {card.problems.first() else ""}", duration: 8s)
}

fn mark(id: RoutineId, stage: Stage) {
  state.change("moving a routine", board => board.mark(id, stage))
  warn_if_slid(id)
}

// A move within a column keeps the mark, or else tidying up would demote whatever had slid there.
fn drop(move: sortable.Move<RoutineId>) {
  is_new_stage = move.to.list != move.from.list
  state.change("moving a routine", board => {
    board.reorder(move.id, move.before)
    if is_new_stage { board.mark(move.id, Stage.all[move.to.list]) }
  })

  if is_new_stage { warn_if_slid(move.id) }
}

pub view Columns() {
  live lists = Stage.all.map(stage => state.cards.filter(card => card.stage == stage))
  live board =
    sortable.board(@lists, card => card.routine.id, card => card.routine.name, on.move: drop(value))

  <div class="stages">
    for at, stage in Stage.all key stage {
      <section class="stage tone-{stage.name}" id="stage-{stage.name}">
        <header>
          <h2>{stage.label}</h2>
          <span class="sum">
            "{@lists[at].size} · {clock_text(@lists[at].sum(it => Int(it.routine.length)))}"
          </span>
        </header>
        if @lists[at].is_empty() { <p class="nothing">{empty_text(stage)}</p> }
        <sortable.Column board={@board} index={at} label={stage.label} class="cards">
          view row(card) { <RoutineCard card={card}/> }
        </sortable.Column>
      </section>
    }
  </div>
}

view RoutineCard(card: Card) {
  <article class="routine">
    <header>
      <h3>
        <button
          class="plain title"
          aria-label="Open {card.routine.name}"
          on.click={routine_sheet.open(card.routine.id)}
        >
          {card.routine.name}<Icon name={icons.chevron_right}/>
        </button>
      </h3>
      <span class="length">{clock_text(card.routine.length)}</span>
    </header>
    <Floor card={card}/>
    if card.has_slid() {
      <span class="tag">
        <Icon name={icons.corner_down_left}/>"Slid back from {card.routine.marked.label}"
      </span>
    }
    <Problems card={card}/>
    if not card.has_slid() and Stage.all.get(Int(card.stage) + 1) is some(next) {
      <button
        class="small ghost advance"
        aria-label="Move to {next.label}: {card.routine.name}"
        on.click={mark(card.routine.id, next)}
      >
        "Move to {next.label}"<Icon name={icons.arrow_right}/>
      </button>
    }
  </article>
}
