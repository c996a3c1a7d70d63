import fields
import extra/data_table
import ../rules/crew { DancerId, PartId }
import ../rules/memory { days_between }
import ../state

data PartRow { id: Int, routine: Text, part: Text }
pub PartRow is fields.Fields

fn ago_text(days: Int) -> Text {
  if days == 0 { "today" } else { "{days.with_noun("day", "days")} ago" }
}

// How well a dancer knows a part on the day that it's judged, and the run that this goes by.
pub view Skill(dancer: DancerId, part: PartId) {
  live grip = state.memory.grip(dancer, part)

  if state.memory.last_run(dancer, part) is some(last) {
    <span class="skill tone-{@grip.name}">
      <b>
        if @grip == :fresh { "Fresh " } else { "Rusty " }
      </b>
      <small>"{last.outcome.name} {ago_text(days_between(last.date, state.today))}"</small>
    </span>
  } else {
    <span class="skill never" role="img" aria-label="Never run">"–"</span>
  }
}

// A row for each part, and a column for each dancer, which is named by the dancer's id.
pub view SkillGrid() {
  live rows = state.board.routines.flat_map(routine => {
    routine.parts.map(part => PartRow { id: Int(part.id), routine: routine.name, part: part.name })
  })

  live columns = [
    data_table.column("routine", "Routine", hidden: true),
    data_table.column("part", "Part", sortable: false),
  ]
    + state.board.dancers.map(
      dancer => data_table.column("{Int(dancer.id)}", dancer.name, has_data: false)
    )
  live table = data_table.table(@rows, row => "{row.id}", @columns, is_paged: false)
  live days = state.board.show.fresh_days
  live judged_day = if state.board.show.is_judged_on_its_day(state.today) {
    "the show"
  } else {
    "today"
  }

  <section class="panel" id="skills">
    <hgroup>
      <h2>"Who knows what"</h2>
      <p>
        "Only a dancer’s latest run of a part counts. To be fresh, it has to be sharp and within {@days} days of {@judged_day}, or shaky and within {@days / 2}."
      </p>
    </hgroup>
    <data_table.GroupedTable
      table={@table}
      label="Who knows what"
      group_by="routine"
      empty="There are no routines yet."
      cards={false}
      class="pin-first"
    >
      view cell(row, field) {
        if field.to_int() is some(dancer) {
          <Skill dancer={DancerId(dancer)} part={PartId(row.id)}/>
        } else {
          {row.part}
        }
      }
    </data_table.GroupedTable>
  </section>
}
