// What the booked evenings would have ready on the day of the show.
import locale
import ../rules/crew { RoutineId, clock_text }
import ../rules/run_up { RunUp }
import ../state
import ./marquee { gap_text }
import ./plan_text { need_text }
import ./show_form

fn put_first(id: RoutineId?) {
  state.change("changing which routine goes first", board => board.put_first(id))
}

pub view Outlook(planned: RunUp) {
  live slot = state.board.show.slot_minutes

  <div class="outlook">
    <div class="stack">
      <p class="promise" role="status">
        <strong class="poster" id="promise">{clock_text(planned.promise)}</strong>
        <span>
          <b>"ready on the day if it all goes sharp"</b>
          <span id="promise-gap">
            "{gap_text(planned.promise, @slot * 60)} the {@slot}-minute slot"
          </span>
        </span>
      </p>
      <label>
        "Put first on every evening"
        <select value={state.board.first_routine} on.change={put_first(value)}>
          <option value="">"No routine"</option>
          for routine in state.board.routines {
            <option value="{Int(routine.id)}">{routine.name}</option>
          }
        </select>
      </label>
    </div>
    if not planned.left_out.is_empty() {
      <div class="left-out">
        <h3>"Not ready on the day"</h3>
        for item in planned.left_out key item.routine.id {
          <p>
            <b>{item.routine.name}</b>" (+{clock_text(item.routine.length)}) {need_text(item.need)}"
          </p>
        }
        <small class="muted">"Minutes are for a practice on that day, if everyone came."</small>
      </div>
    }
  </div>
}

pub view DateWanted() {
  <div class="outlook">
    <p>
      if state.board.show.date is some(date) {
        "The show on {locale.date(date)} is over. Give the next one a date, and your evenings will be planned."
      } else {
        "Give the show a date, and your evenings will be planned."
      }
    </p>
    <button on.click={show_form.open()}>"Set the show’s date"</button>
  </div>
}
