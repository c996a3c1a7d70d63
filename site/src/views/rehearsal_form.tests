import test_tabs { BrowserTab, css, open_tab }
import ../helpers/acting { click_each }
import ../helpers/reading { cast, column, problems, ready_total, refusal }
import ../helpers/storing { saved_board }

with test_tabs

fn logging_the_plan() -> BrowserTab {
  tab = open_tab("/")
  tab.click("Log this rehearsal")
  tab
}

test "logging the plan as it stands reaches the total that it promised" {
  tab = logging_the_plan()
  tab.click("Save rehearsal")
  expect tab.is_visible("Saved. Ready time goes from 8:05 to 18:35.")
  expect ready_total(tab) == "18:35" and column(tab, "learning") == ["All Stars Finale"]
  expect cast(tab, "Taxi Rank") == ["Zanele", "Sipho", "Thabo", "Lerato"]
}

test "a dancer who didn't come stays rusty, though the plan had them down" {
  tab = logging_the_plan()
  tab.click("Naledi came")
  expect tab.count(css(".line small", text: "Not logged")) == 2
  tab.click("Save rehearsal")
  expect problems(tab, "cleaning") == ["Naledi is rusty on Heel."]
  expect ready_total(tab) == "11:25"
}

test "a rough run slides a ready routine back" {
  tab = logging_the_plan()
  for routine in ["Taxi Rank", "S’parapara", "Kwaito Sunday"] { tab.click("Leave out {routine}") }
  tab.click("Add Two Hats")
  tab.click("Rough: Call in Two Hats")
  tab.click("Save rehearsal")
  expect ready_total(tab) == "6:15" and problems(tab, "cleaning")[0] == "Thabo was rough on Call."
}

test "the captain can swap a dancer, and hold a routine in Cleaning" {
  tab = logging_the_plan()
  tab.type("Who ran Driver in Taxi Rank", "Kagiso")
  tab.type("Stage of Kwaito Sunday", "Keep marked Cleaning")
  tab.click("Save rehearsal")
  expect cast(tab, "Taxi Rank")[1] == "Kagiso" and column(tab, "cleaning") == ["Kwaito Sunday"]
}

test "a rehearsal needs a date that has come, and a part that was run" {
  tab = logging_the_plan()
  tab.type("Date", "2099-01-01")
  tab.click("Save rehearsal")
  expect tab.is_visible("That date is still to come. Log a rehearsal once it has happened.")
  tab.type("Date", "")
  expect tab.is_visible("Give the date of the rehearsal.")
  tab.type("Date", "2027-02-28")
  for name in ["Thabo", "Lerato", "Sipho", "Naledi", "Kagiso", "Zanele"] {
    tab.click("{name} came")
  }

  expect tab.is_visible("Tick the dancers who came.")
  tab.click("Bongani came")
  tab.click("Save rehearsal")
  expect tab.is_visible("Add a routine, and say who ran at least one part.")
}

test "a half-written rehearsal isn't lost to a stray Escape, or saved by Cancel" {
  tab = logging_the_plan()
  tab.type("Note", "Rained out")
  tab.press("escape")
  tab.click("Keep editing")
  expect tab.value("Note") == "Rained out"
  tab.click("Cancel")
  tab.click("Discard")
  expect ready_total(tab) == "8:05" and tab.is_disabled("Undo")
  tab.click("Log this rehearsal")
  expect tab.value("Note") == ""
}

test "a rehearsal isn't saved into a board that another tab has replaced" {
  tab = logging_the_plan()
  other = open_tab("/")
  other.click("Start your own")
  other.click("Replace")
  tab.click("Save rehearsal")
  expect tab.is_visible(refusal)
}

test "a lineup that's changed in another tab doesn't change what's being logged" {
  tab = logging_the_plan()
  other = open_tab("/")
  other.click("Naledi is in the show")
  tab.click("Save rehearsal")
  other.click("Naledi is in the show")
  expect ready_total(tab) == "18:35"
}

test "the browser asks before a reload loses a half-written rehearsal, and only then" {
  tab = logging_the_plan()
  tab.reload()
  tab.click("Log this rehearsal")
  tab.type("Note", "Rained out")
  tab.click("Save rehearsal")
  tab.reload()
  expect tab.browser_messages().is_empty()

  tab.click("Log a rehearsal")
  tab.click("Add Two Hats")
  tab.reload()
  expect tab.browser_messages() == ["Leave site?"]
}

test "a rehearsal that the browser has no room for isn't called saved, or dropped unasked" {
  tab = logging_the_plan()
  tab.set_storage_full(true)
  tab.click("Save rehearsal")
  expect tab.has_text(css(".toasts"), "Not saved")
  expect not tab.has_text(css(".toasts"), "Saved.") and ready_total(tab) == "18:35"
  tab.click("Undo")
  expect ready_total(tab) == "8:05"
  tab.click("Redo")
  tab.reload()
  expect tab.browser_messages() == ["Leave site?"]
}

// Kwaito Sunday's cast are all fresh, so only its mark keeps it out of the total.
fn logging_kwaito_again() -> BrowserTab {
  tab = open_tab("/")
  click_each(tab, ["Log a rehearsal", "Add Kwaito Sunday", "Save rehearsal", "Log this rehearsal"])

  expect shown_move(tab) == "Move to Ready"
  tab
}

fn shown_move(tab: BrowserTab) -> Text {
  chosen = tab.value("Stage of Kwaito Sunday")
  tab.texts(css("[aria-label='Stage of Kwaito Sunday'] [value='{chosen}']")).join("")
}

test "a routine doesn't move to Ready when its cast didn't come" {
  (missing, total): (List<Text>, Text) =
    each((["Naledi", "Lerato", "Kagiso"], "11:25"), (["Kagiso"], "15:35"))
  tab = logging_kwaito_again()
  for name in missing { tab.click("{name} came") }
  expect shown_move(tab) == "Keep marked Cleaning"
  tab.click("Save rehearsal")
  expect ready_total(tab) == total and column(tab, "cleaning").has("Kwaito Sunday")
}

test "the move comes back with the cast, or when the captain chooses it" {
  tab = logging_kwaito_again()
  tab.click("Kagiso came")
  if each(true, false) {
    tab.click("Kagiso came")
  } else {
    tab.type("Stage of Kwaito Sunday", "Move to Ready")
  }

  expect shown_move(tab) == "Move to Ready"
  tab.click("Save rehearsal")
  expect ready_total(tab) == "18:35"
}

test "a stand-in makes the cast whole again" {
  has_stand_in = each(false, true)
  tab = logging_the_plan()
  tab.click("Naledi came")
  if has_stand_in { tab.type("Who ran Echo in Kwaito Sunday", "Zanele") }
  tab.click("Save rehearsal")
  expect ready_total(tab) == if has_stand_in { "14:25" } else { "11:25" }
}

test "the captain's own Keep stands when the cast is whole again" {
  tab = logging_kwaito_again()
  tab.type("Stage of Kwaito Sunday", "Keep marked Cleaning")
  for _ in 0..2 { tab.click("Kagiso came") }
  expect shown_move(tab) == "Keep marked Cleaning"
  tab.click("Save rehearsal")
  expect ready_total(tab) == "15:35"
}

test "of two stages that are chosen for one routine, the later in the form counts" {
  (first, second, marked, total) =
    each(("Learning", "Ready", Stage.ready, "11:05"), ("Ready", "Learning", Stage.learning, "8:05"))
  tab = open_tab("/")
  click_each(tab, ["Log a rehearsal", "Add Kwaito Sunday", "Add Kwaito Sunday"])
  tab.type(css(".chips + .section header select"), "Move to {first}")
  tab.type(css(".section + .section header select"), "Move to {second}")
  tab.click("Save rehearsal")
  expect saved_board(tab).routines[5].marked == marked and ready_total(tab) == total
  expect column(tab, marked.name).has("Kwaito Sunday")
}
