import icons { Icon }
import ../rules/cards { Card, Spot }
import ./figure { Figure, Pose }

fn pose(card: Card, spot: Spot) -> Pose {
  if card.stage == :ready { :dancing } else if spot.grip == :rusty { :slumped } else { :standing }
}

// A routine's cast, standing in a V with its middle part at the front, or else in even rows.
pub view Floor(card: Card) {
  live size = card.spots.size
  live rows = if @size <= 5 { 1 } else { @size.ceil_div(4) }

  // A new cast gets new figures, so that they all start dancing together.
  <ul
    class="floor bare"
    class.single-row={@rows == 1}
    aria-label="Cast of {card.routine.name}"
    key={card.spots.map(it => it.dancer?.id)}
  >
    for at, spot in card.spots key spot.part.id {
      steps_back = if @rows == 1 { (2 * at + 1 - @size).abs() } else { 0 }
      <li
        class="tone-{spot.grip.name}"
        style.flex-basis="{100 / @size.ceil_div(@rows)}%"
        style.margin-bottom="{steps_back * 3}px"
      >
        <Figure dancer={spot.dancer?.id} pose={pose(card, spot)}/>
        <b class="who" class.weak={spot.grip != :fresh}>{spot.dancer?.name else "Nobody"}</b>
        <small>
          if spot.is_pinned {
            <Icon name={icons.pin}/><span class="sr-only">"Pinned to "</span>
          }
          {spot.part.name}
        </small>
      </li>
    }
  </ul>
}

pub view Problems(card: Card) {
  if not card.problems.is_empty() {
    <ul class="problems bare">
      for at, problem in card.problems key at { <li>{problem}</li> }
    </ul>
  }
}
