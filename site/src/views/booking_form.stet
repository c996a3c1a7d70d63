import ../rules/booking_draft { BookingDraft }
import ../rules/bookings { Booking }
import ../state
import ./evening_fields { EveningFields }
import ./form_dialog { FormDialog }

var opened: BookingDraft? = none

pub fn open_new() { @opened = booking_draft.blank(state.board) }
pub fn open(booking: Booking) { @opened = booking_draft.from_booking(state.board, booking) }

fn save(draft: BookingDraft) {
  today = state.today
  step = if draft.original is none { "booking an evening" } else { "changing a booking" }
  state.change(step, board => draft.save(edit board, today))
  @opened = none
}

pub view BookingDialog() {
  if @opened is some(start) { <BookingForm start={start}/> }
}

view BookingForm(start: BookingDraft) {
  var draft = copy start

  <FormDialog
    title={if start.original is none { "Book an evening" } else { "Change the evening" }}
    save_label="Save evening"
    problem={@draft.problem(state.board, state.today)}
    is_changed={@draft != start}
    on.save={save(@draft)}
    on.close={@opened = none}
  >
    <label>"Date" <input type="date" value={edit @draft.date}/></label>
    <EveningFields
      evening={@draft.evening}
      on.minutes={@draft.evening.minutes = value}
      on.coming={@draft.evening.set_coming(value.0, value.1)}
    />
  </FormDialog>
}
