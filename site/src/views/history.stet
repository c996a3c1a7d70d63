import fields
import icons { Icon }
import locale
import time { Date }
import extra/data_table { DataTable }
import ../rules/board { Board }
import ../rules/logbook { Rehearsal }
import ../rules/rehearsal_draft { sections_of }
import ../state
import ./other_tabs { Question, ask_first }
import ./rehearsal_form

// A rehearsal as text, for the table to search and sort.
data Entry { id: Int, date: Date, came: Text, runs: Text, note: Text }
pub Entry is fields.Fields

fn entry_for(board: Board, rehearsal: Rehearsal) -> Entry {
  names = rehearsal.runs.filter_map(run => board.part_name(run.part))
  parts = names.map(name => "{name.routine} {name.part}")
  outcomes: List<Text> = rehearsal.runs.map(run => run.outcome.name)
  Entry {
    id: Int(rehearsal.id),
    date: rehearsal.date,
    came: rehearsal.attended.map(id => board.name_of(id)).join(", "),
    runs: (parts + outcomes).join(" "),
    note: rehearsal.note,
  }
}

action ask_to_delete(rehearsal: Rehearsal, date: Text) {
  skip if running

  question = Question {
    title: "Delete the rehearsal of {date}?",
    detail: "Its runs will stop counting, so routines may slide back.",
    accept: "Delete",
  }

  await ask_first(question, edition => state.delete_rehearsal(edition, rehearsal))
}

pub view History() {
  live entries = state.board.log.reversed().map(rehearsal => entry_for(state.board, rehearsal))
  live columns = [
    data_table.column("date", "Date", width: 190, cell_class: "wrap", also_shows: ["note"]),
    data_table.column("came", "Who came", sortable: false, width: 200, cell_class: "wrap"),
    data_table.column("runs", "What they ran", sortable: false, cell_class: "wrap"),
    data_table.actions_column("Actions", width: 96),
  ]
  live table = data_table.table(@entries, entry => "{entry.id}", @columns, default_sort: "-date")

  <section class="panel" id="logbook">
    <hgroup>
      <h2>"Past rehearsals"</h2>
      <p>"This is what happened. Trying a different lineup never changes it."</p>
    </hgroup>
    <DataTable table={@table} label="Rehearsals" empty="No rehearsals have been logged yet.">
      view cell(entry, field) {
        if state.board.log.first_where(it => Int(it.id) == entry.id) is some(rehearsal) {
          match field {
            "date" => <div>
              <b class="day">{locale.date(entry.date)}</b><p class="muted">{entry.note}</p>
            </div>
            "came" => <span class="came">{entry.came}</span>
            "runs" => <Runs rehearsal={rehearsal}/>
            else => <Actions rehearsal={rehearsal}/>
          }
        }
      }
    </DataTable>
  </section>
}

view Runs(rehearsal: Rehearsal) {
  <div class="runs">
    for at, section in sections_of(state.board, rehearsal.runs) key at {
      <p>
        <b>{section.title}</b>
        for line in section.lines key line.part {
          dancer = line.dancer else continue
          <span class="tag tone-{line.outcome.name}">
            "{state.board.name_of(dancer)}: {state.board.part_name(line.part)?.part else ""}, {line.outcome.name}"
          </span>
        }
      </p>
    }
  </div>
}

view Actions(rehearsal: Rehearsal) {
  live date = locale.date(rehearsal.date)

  <button
    class="ghost icon"
    aria-label="Correct {@date}"
    data-tip="Correct"
    on.click={rehearsal_form.open(rehearsal)}
  >
    <Icon name={icons.pencil}/>
  </button>
  <button
    class="ghost icon"
    aria-label="Delete {@date}"
    data-tip="Delete"
    on.click={ask_to_delete(rehearsal, @date)}
  >
    <Icon name={icons.trash_2}/>
  </button>
}
