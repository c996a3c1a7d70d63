import icons { Icon }
import locale
import time { Date }
import ../rules/crew { Routine, clock_text }
import ../rules/memory { days_between }
import ../rules/show { Show }
import ../state
import ./show_form

fn when_text(show: Show, today: Date) -> Text {
  date = show.date else return "No date yet, so parts are judged as of today"
  days = days_between(today, date)
  countdown = if days < 0 {
    "over, so parts are judged as of today"
  } else if days == 0 {
    "today"
  } else if show.is_far_off(today) {
    "in {days} days, so parts are judged as of today"
  } else {
    "in {days.with_noun("day", "days")}"
  }

  "{locale.date(date, :weekday)}, {locale.date(date, :month_and_day)} · {countdown}"
}

pub fn gap_text(ready: Int, slot: Int) -> Text {
  if ready < slot { return "{clock_text(slot - ready)} short of" }
  if ready > slot { return "{clock_text(ready - slot)} more than" }
  "exactly"
}

// The show, and how much of its slot the crew can fill.
pub view Marquee() {
  live show = state.board.show

  <div class="marquee">
    <div>
      <header>
        <h1>{@show.name}</h1>
        <button class="small" on.click={show_form.open()}>
          <Icon name={icons.pencil}/>"Edit show"
        </button>
      </header>
      <p class="when">{when_text(@show, state.today)}</p>
    </div>
    <p class="total" role="status">
      <strong class="poster" id="ready-total">{clock_text(state.ready_seconds)}</strong>
      <span>
        <b>"minutes ready {if @show.is_far_off(state.today) { "today" } else { "to perform" }}"</b>
        <span id="gap">
          "{gap_text(state.ready_seconds, @show.slot_minutes * 60)} the {@show.slot_minutes}-minute slot"
        </span>
      </span>
    </p>
    <SetBar slot={@show.slot_minutes * 60}/>
    <small class="key">
      <span><i class="ready"></i>"Ready"</span>
      <span><i class="planned"></i>"After the next rehearsal"</span>
      if state.ready_seconds + state.plan.gain() > @show.slot_minutes * 60 {
        <span><i class="limit"></i>"End of the slot"</span>
      }
    </small>
  </div>
}

fn percent(seconds: Int, whole: Int) -> F64 { F64(seconds) * 100.0 / F64(whole) }

// What's ready is solid, and what the next rehearsal would add is striped.
view SetBar(slot: Int) {
  live whole = max(slot, state.ready_seconds + state.plan.gain())

  <ol class="set bare" aria-label="The set">
    for card in state.cards key card.routine.id {
      if card.stage == :ready { <Segment routine={card.routine} whole={@whole}/> }
    }
    for practice in state.plan.chosen key practice.routine.id {
      <Segment routine={practice.routine} whole={@whole} is_planned/>
    }
    if @whole > slot {
      <li class="slot-end" style.left="{percent(slot, @whole)}%" aria-hidden="true"></li>
    }
  </ol>
}

view Segment(routine: Routine, whole: Int, is_planned: Bool = false) {
  <li
    class={if is_planned { "planned" } else { "ready" }}
    style.width="{percent(routine.length, whole)}%"
    data-tip="{routine.name}, {clock_text(routine.length)}, {if is_planned { "after the next rehearsal" } else { "ready" }}"
  >
    <span>{routine.name}</span>
  </li>
}
