import json
import test_tabs { BrowserTab, open_tab }
import ./helpers/acting { click_each }
import ./helpers/reading { cast, offered, ready_total }
import ./helpers/storing { has_saved, open_with_text, saved_log, saved_text, store }
import ./rules/fixtures { march }

with test_tabs

// Another tab, with the same board, makes these clicks. This one hasn't heard yet, as when it has
// just been woken.
fn miss(tab: BrowserTab, targets: [Text]) {
  other = open_tab("/", browser: "elsewhere")
  if has_saved(tab) { store(other, saved_text(tab)) }
  click_each(other, targets)
  store(tab, saved_text(other), is_heard: false)
}

test "a dancer who has just left the crew can't be ticked into the show" {
  tab = open_tab("/")
  miss(tab, ["Crew", "Remove Bongani", "Remove"])
  tab.click("Bongani is in the show")
  expect cast(tab, "Taxi Rank")[1] == "Nobody" and ready_total(tab) == "8:05"
  expect board.from_backup(saved_text(tab)) is not none
}

test "a pin lets go of the dancer's other pin, even on a part that has just been added" {
  tab = open_tab("/")
  tab.click("Open Two Hats")
  other = open_tab("/", browser: "elsewhere")
  click_each(other, ["Open Two Hats", "Edit", "Add a part"])
  other.type("Part 3", "Echo")
  click_each(other, ["Save routine", "Pin Thabo to Echo"])
  store(tab, saved_text(other), is_heard: false)

  tab.click("Pin Thabo to Call")
  expect board.from_backup(saved_text(tab)) is not none
  expect json.decode<board.Board>(saved_text(tab)).lineup.pins.size == 1
}

test "Undo doesn't erase a rehearsal that another tab has just logged" {
  tab = open_tab("/")
  tab.click("Thabo is in the show")
  miss(tab, ["Log this rehearsal", "Save rehearsal"])
  theirs = saved_text(tab)

  tab.click("Undo")
  expect saved_text(tab) == theirs and tab.is_disabled("Undo")
  expect tab.is_visible("The board has changed in another tab, so nothing was undone.")
}

test "no control that doesn't ask about the log loses a rehearsal that it hasn't heard of" {
  set_time_limit(120s)
  targets: List<Text> = each(
    ["Undo"],
    ["Redo"],
    ["Sipho is in the show", "Undo"],
    ["Lerato can come"],
    ["Move to Cleaning: All Stars Finale"],
    ["Open Two Hats", "Pin Sipho to Call"],
    ["Log a rehearsal", "Add Two Hats", "Save rehearsal"],
  )

  tab = open_tab("/")
  click_each(tab, ["Bongani is in the show", "Zanele can come", "Undo"])
  miss(tab, ["Log a rehearsal", "Add Dice Game", "Save rehearsal"])
  theirs = saved_log(tab)
  click_each(tab, targets)
  expect theirs.size == 5 and saved_log(tab).starts_with(theirs)
}

fn open_damaged(good: Str, bad: Str) -> BrowserTab {
  text = json.encode(sample.crew(march(1)))
  expect text.contains(good)
  open_with_text(text.replace(good, bad))
}

test "a new rehearsal replaces no old one, even if the saved board has lost count of its ids" {
  tab = open_damaged(`"last_id":44`, `"last_id":43`)
  click_each(tab, ["Log this rehearsal", "Save rehearsal"])
  expect saved_log(tab).size == 5
}

test "a saved lineup that has someone from outside the crew still gives a backup that restores" {
  tab = open_damaged(`"available":[1,`, `"available":[99,1,`)
  expect tab.is_visible("6 of 7 · tick a dancer to recast")
  tab.click("Thabo is in the show")
  expect board.from_backup(saved_text(tab)) is not none
}

test "a saved board in which two rehearsals share an id is offered as unreadable" {
  tab = open_damaged(`"id":44,`, `"id":43,`)
  expect ready_total(tab) == "8:05" and offered(tab) == saved_text(tab)
  click_each(tab, ["Discard it", "Discard"])
  tab.reload()
  expect offered(tab) is none and ready_total(tab) == "8:05"
}
