import ../rules/show_draft { ShowDraft }
import ../state
import ./form_dialog { FormDialog }

var opened: ShowDraft? = none

pub fn open() { @opened = show_draft.from_board(state.board) }

fn save(draft: ShowDraft) {
  state.change("editing the show", board => draft.save(edit board))
  @opened = none
}

pub view ShowDialog() {
  if @opened is some(start) { <ShowForm start={start}/> }
}

view ShowForm(start: ShowDraft) {
  var show = copy start.show

  live draft = ShowDraft { ..start, show: @show }
  live judged_day = if @show.is_judged_on_its_day(state.today) {
    "on the day of the show"
  } else {
    "today"
  }

  <FormDialog
    title="The show"
    save_label="Save show"
    problem={@draft.problem(state.board)}
    is_changed={@draft != start}
    on.save={save(@draft)}
    on.close={@opened = none}
  >
    <div class="field-pair">
      <label>"Name" <input maxlength="60" value={edit @show.name}/></label>
      <label>"Date" <input type="date" value={edit @show.date}/></label>
    </div>
    <label>
      "Minutes on stage" <input inputmode="numeric" required value={edit @show.slot_minutes}/>
    </label>
    <label>
      "Days that a sharp run stays fresh"
      <input id="fresh-days" inputmode="numeric" required value={edit @show.fresh_days}/>
      <small>"A shaky run lasts half as long. A part has to be fresh {@judged_day}."</small>
    </label>
    <label>
      "Water break"
      <input
        aria-label="Water break"
        aria-describedby="break-hint"
        inputmode="numeric"
        required
        value={edit @show.break_minutes}
      />
      <small id="break-hint">
        "From 0 to 30 minutes in fives, for a plan of over an hour. 0 means none."
      </small>
    </label>
  </FormDialog>
}
