import icons { Icon }
import ../rules/cards { Card }
import ../rules/crew { Stage, clock_text }
import ../state
import ./floor { Floor, Problems }

table empty_text(stage: Stage) -> Str {
  :learning => "Nothing is being learned."
  :cleaning => "Nothing needs cleaning."
  :ready    => "Nothing is ready with this lineup."
}

pub view Columns() {
  live lists = Stage.all.map(stage => state.cards.filter(card => card.stage == stage))

  <div class="stages">
    for at, stage in Stage.all key stage {
      <section class="stage tone-{stage.name}" id="stage-{stage.name}">
        <header>
          <h2>{stage.label}</h2>
          <span class="sum">
            "{@lists[at].size} · {clock_text(@lists[at].sum(it => Int(it.routine.length)))}"
          </span>
        </header>
        if @lists[at].is_empty() { <p class="nothing">{empty_text(stage)}</p> }
        <ul class="cards bare">
          for card in @lists[at] key card.routine.id { <li><RoutineCard card={card}/></li> }
        </ul>
      </section>
    }
  </div>
}

view RoutineCard(card: Card) {
  <article class="routine">
    <header>
      <h3>{card.routine.name}</h3>
      <span class="length">{clock_text(card.routine.length)}</span>
    </header>
    <Floor card={card}/>
    if card.has_slid() {
      <span class="tag">
        <Icon name={icons.corner_down_left}/>"Slid back from {card.routine.marked.label}"
      </span>
    }
    <Problems card={card}/>
  </article>
}
