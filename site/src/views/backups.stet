// The ways to copy the whole board, or replace it, and to rescue one that can't be read.
import browser
import icons { Icon }
import json
import uploads
import widgets/menus
import widgets/toasts
import ../rules/board { Board }
import ../sample
import ../state
import ./other_tabs { Question, ask_first }

fn download() {
  Files.download(File([json.encode(state.board)], "sharp-sharp-{state.today}.json"))
  menus.close_popover()
}

action ask_to_replace(title: Text, next: Board) {
  skip if running

  proved require next.has_sound_ids() and next.has_only_crew_in_lineup()

  menus.close_popover()
  question = Question {
    title,
    detail: "This replaces the dancers, routines and rehearsals that are here now.",
    accept: "Replace",
    verb: "replaced",
  }

  await ask_first(question, edition => state.replace_board(edition, next))
}

fn start_empty() { ask_to_replace("Start an empty board?", Board()) }

action restore(file: File) {
  skip if running

  text = (await Files.read_text(file)) else ""
  if board.from_backup(text) is some(backup) {
    ask_to_replace("Restore this backup?", backup)
  } else {
    toasts.show("That file isn’t a backup of a board, so nothing was changed.", kind: :error)
  }
}

pub view Backups() {
  <menus.Popover class="ghost" aria-label="Backup" popup_label="Backup">
    view label() {
      <Icon name={icons.archive}/><span class="wide-only">"Backup"</span>
    }
    <div class="options">
      <p class="muted">
        "The board is only saved in this browser. A backup also moves it to another."
      </p>
      <button on.click={download()}>"Download a backup"</button>
      <uploads.FileButton
        accept=".json"
        multiple={false}
        on.files={for file in value { restore(file) }}
      >
        "Restore a backup"
      </uploads.FileButton>
      <button class="ghost" on.click={start_empty()}>"Start an empty board"</button>
      <button
        class="ghost"
        on.click={ask_to_replace("Load the sample crew?", sample.crew(state.today))}
      >
        "Load the sample crew"
      </button>
    </div>
  </menus.Popover>
}

pub view SampleNotice() {
  if sample.is_sample(state.board) {
    <p class="sample">
      "This is a sample crew. "
      <button class="link" on.click={start_empty()}>"Start your own"</button>
    </p>
  }
}

action ask_to_discard(text: Text) {
  skip if running

  question = Question {
    title: "Discard the board that can’t be read?",
    detail: "Undo won’t bring it back, so download it first if you may need it. The board on show stays as it is.",
    accept: "Discard",
  }

  // This isn't about the board on show, so that one's edition doesn't matter.
  await ask_first(question, _ => state.discard_unread(text))
}

pub view UnreadWarning() {
  text = state.unread_text else return

  <div class="alert danger unread">
    <p>
      "A board that was saved here can’t be read. It’s kept until you discard it. If work is missing, restore a backup."
    </p>
    <div class="row">
      <button on.click={Files.download(File([text], "sharp-sharp-unreadable-{state.today}.json"))}>
        "Download it"
      </button>
      <button on.click={ask_to_discard(text)}>"Discard it"</button>
    </div>
  </div>
}
