// One tab has a form or a question open, while another puts something else in the place of what it
// names.
import test_tabs { BrowserTab, open_tab }
import ./reading { column, ready_total, saved_board, saved_log }

with test_tabs

const refusal = "The board has changed in another tab, so this can no longer be saved."

fn click_each(tab: BrowserTab, targets: [Str]) {
  for target in targets { tab.click(target) }
}

fn add_routine(tab: BrowserTab, name: Str) {
  tab.click("New routine")
  tab.type("Name", name)
  tab.click("Save routine")
}

fn add_dancer(tab: BrowserTab, name: Str) {
  tab.click("Crew")
  tab.type("New dancer’s name", name)
  tab.click("Add dancer")
}

test "a rehearsal of a routine that was undone isn't saved for the next one that's added" {
  (is_correction, is_reloaded) = (each(false, true), each(false, true))
  (first, second) = (open_tab("/"), open_tab("/"))
  add_routine(first, "Gumboot")
  log = saved_log(first)
  click_each(
    second,
    if is_correction { ["Logbook", "Correct Feb 27, 2027"] } else { ["Board", "Log a rehearsal"] },
  )
  second.click("Add Gumboot")
  for (part, name) in [("Left", "Thabo"), ("Lead", "Lerato"), ("Right", "Sipho")] {
    second.type("Who ran {part} in Gumboot", name)
  }

  second.type("Stage of Gumboot", "Move to Ready")
  first.click("Undo")
  if is_reloaded { first.reload() }
  add_routine(first, "Train Surfer")

  second.click("Save rehearsal")
  expect ready_total(first) == "8:05" and column(first, "learning").has("Train Surfer")
  expect saved_log(first) == log and log.size == 4 and second.is_visible(refusal)
}

// Returns the first tab, and the second with its form open.
fn undo_mpho() -> (BrowserTab, BrowserTab) {
  (first, second) = (open_tab("/"), open_tab("/"))
  add_dancer(first, "Mpho")
  click_each(second, ["Log a rehearsal", "Add Taxi Rank"])
  second.type("Who ran Driver in Taxi Rank", "Mpho")
  first.click("Undo")
  (first, second)
}

test "a run by a dancer who was undone isn't saved for the next one who is added" {
  (first, second) = undo_mpho()
  add_dancer(first, "Lindiwe")
  second.click("Save rehearsal")
  expect ready_total(first) == "8:05" and second.is_visible(refusal)
}

test "a run by a dancer who was undone and redone is saved" {
  (first, second) = undo_mpho()
  first.click("Redo")
  second.click("Save rehearsal")
  saved = saved_board(first)
  driver = saved.log[4].runs[1]
  expect saved.name_of(driver.dancer) == "Mpho" and saved.part_name(driver.part)?.part == "Driver"
  expect ready_total(first) == "11:25"
}
