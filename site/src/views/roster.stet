import icons { Icon }
import unicode
import widgets/toasts
import ../rules/crew { Dancer, DancerId }
import ../state
import ./figure { Figure }
import ./other_tabs { Question, ask_first }

fn rename(id: DancerId, typed: Str) {
  name = unicode.trim(typed)
  if state.board.name_problem(name, id) is some(problem) {
    return toasts.show(problem, kind: :warning)
  }

  state.change("renaming a dancer", board => board.rename_dancer(id, name))
}

action ask_to_remove(dancer: Dancer) {
  skip if running

  question = Question {
    title: "Has {dancer.name} left the crew?",
    detail: "The logbook will keep their rehearsals. If they’re only missing this show, untick them instead.",
    accept: "Remove",
  }

  await ask_first(question, edition => {
    state.change_unless_replaced(edition, "removing a dancer", board => board.remove_dancer(dancer))
  })
}

pub view Roster() {
  <section class="panel">
    <header>
      <h2>"Dancers"</h2>
      <NewDancer/>
    </header>
    if state.board.dancers.is_empty() {
      <p class="muted">"Add everyone who dances with the crew."</p>
    }
    // The key drops a half-typed name, whose dancer's id another edition has for someone else.
    <ul class="roster bare" tabindex="-1" key={state.board.edition}>
      for dancer in state.board.dancers { <Member dancer={dancer}/> }
    </ul>
  </section>
}

view NewDancer() {
  var typed = ""

  fn add() {
    name: Text = unicode.trim(@typed)
    if state.board.name_problem(name, none) is some(problem) {
      return toasts.show(problem, kind: :warning)
    }

    state.change("adding a dancer", board => board.add_dancer(name))
    @typed = ""
  }

  <form on.submit={add()}>
    <input
      aria-label="New dancer’s name"
      placeholder="New dancer’s name"
      maxlength="40"
      value={edit @typed}
    />
    <button class="primary">"Add dancer"</button>
  </form>
}

view Member(dancer: Dancer) {
  <li>
    <Figure dancer={dancer.id}/>
    <input
      aria-label="Rename {dancer.name}"
      maxlength="40"
      value={dancer.name}
      on.change={rename(dancer.id, value)}
    />
    <button class="ghost icon" aria-label="Remove {dancer.name}" on.click={ask_to_remove(dancer)}>
      <Icon name={icons.x}/>
    </button>
  </li>
}
