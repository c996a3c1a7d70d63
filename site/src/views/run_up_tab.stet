// The Run-up tab, which has every booked evening and its plan.
import icons { Icon }
import locale
import time { Date }
import ../rules/board { Board }
import ../rules/bookings { Booking }
import ../rules/cards { join }
import ../rules/evening { Evening }
import ../rules/planner { Plan }
import ../rules/run_up
import ../state
import ./booking_form
import ./other_tabs { Question, ask_first }
import ./outlook { DateWanted, Outlook }
import ./plan_steps { PlanSteps }
import ./plan_text { idle_text, time_used_text }

fn day_text(date: Date, today: Date) -> Text {
  day = locale.date(date, if date.year == today.year { :month_and_day } else { :medium })
  "{locale.date(date, :short_weekday)}, {day}"
}

fn who_text(board: Board, evening: Evening) -> Text {
  missing = board.lineup.dancers().filter(id => evening.absent.has(id)).map(id => board.name_of(id))
  if missing.is_empty() { "everyone can come" } else { "without {join(missing, "and")}" }
}

action ask_to_remove(booking: Booking) {
  skip if running

  question = Question {
    title: "Remove the evening of {locale.date(booking.date)}?",
    detail: "The other evenings will be planned without it.",
    accept: "Remove",
  }

  await ask_first(question, edition => {
    state.change_unless_replaced(
      edition,
      "removing a booking",
      board => board.bookings.cancel(booking),
    )
  })
}

pub view RunUpTab() {
  live bookings = state.board.bookings.upcoming(state.today)

  // It's here and not in state.stet, so that no other screen waits for it.
  live planned = run_up.plan(state.board, state.today)

  <section class="run-up">
    if @planned is some(planned) { <Outlook planned={planned}/> } else { <DateWanted/> }
    <header>
      <h2>"Evenings"</h2>
      <button class="primary" on.click={booking_form.open_new()}>
        <Icon name={icons.calendar_plus}/>"Book an evening"
      </button>
    </header>
    if @bookings.is_empty() {
      <p class="muted">"No evenings are booked. Book those that you have before the show."</p>
    }
    <ol class="evenings bare" tabindex="-1">
      for booking in @bookings {
        plan = @planned?.evenings.first_where(it => it.booking == booking)?.plan
        <EveningCard booking={booking} plan={plan}/>
      }
    </ol>
  </section>
}

view EveningCard(booking: Booking, plan: Plan?) {
  live date = locale.date(booking.date)
  live is_after_show = state.board.show.date is some(show) and booking.date > show

  <li class="evening" data-date="{booking.date}">
    <header>
      <h3>{day_text(booking.date, state.today)}</h3>
      if @is_after_show { <span class="tag tone-learning">"after the show"</span> }
      <button
        class="ghost icon end"
        aria-label="Change {@date}"
        on.click={booking_form.open(booking)}
      >
        <Icon name={icons.pencil}/>
      </button>
      <button class="ghost icon" aria-label="Remove {@date}" on.click={ask_to_remove(booking)}>
        <Icon name={icons.trash_2}/>
      </button>
    </header>
    <p class="terms muted">
      "{booking.evening.minutes} min, {who_text(state.board, booking.evening)}"
    </p>
    if plan is some(planned) {
      <EveningPlan booking={booking} plan={planned}/>
    } else if @is_after_show {
      <p class="outcome">"Not planned. Move it, or move the show."</p>
    } else {
      <p class="outcome">"Not planned until the show has a date."</p>
    }
  </li>
}

view EveningPlan(booking: Booking, plan: Plan) {
  if plan.is_empty() {
    <p class="outcome">{idle_text(state.board, plan, booking.evening)}</p>
    return
  }

  <PlanSteps plan={plan}/>
  <p class="outcome">
    <b>{time_used_text(plan, booking.evening)}</b>
    if state.board.show.is_far_off(booking.date) {
      <small>"These runs will be rusty again by the show."</small>
    }
  </p>
}
