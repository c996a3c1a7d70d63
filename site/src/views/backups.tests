import test_tabs { BrowserTab, css, open_tab }
import ../helpers/acting { backup_menu, choose_file, click_each, download_from, set_break }
import ../helpers/reading { cast, column, ready_total, refusal }
import ../helpers/storing { open_with_text, saved_text, store }
import ../rules/fixtures { march }
import ../rules/routine_draft { PartDraft, RoutineDraft }

with test_tabs

test "a backup carries the board to another browser" {
  laptop = open_tab("/")
  laptop.click("Bongani is in the show")
  phone = open_tab("/", browser: "phone")
  choose_file(phone, download_from(laptop))
  expect ready_total(phone) == "8:05"
  phone.click("Replace")
  expect ready_total(phone) == "15:35"
}

test "a file that isn't a backup changes nothing" {
  tab = open_tab("/")
  choose_file(tab, `{"name": "something else"}`)
  expect tab.is_visible("That file isn’t a backup of a board, so nothing was changed.")
  expect ready_total(tab) == "8:05"
}

test "a backup with a water break of 7 or 35 minutes is refused" {
  tab = open_tab("/")
  choose_file(tab, another_crew().replace(`"break_minutes":0`, "\"break_minutes\":{each(7, 35)}"))
  expect tab.is_visible("That file isn’t a backup of a board, so nothing was changed.")
  expect ready_total(tab) == "8:05"
}

test "a backup from before the water break opens with a break of 0" {
  tab = open_tab("/")
  set_break(tab, 10)
  choose_file(tab, another_crew().replace(`,"break_minutes":0`, ""))
  tab.click("Replace")
  tab.click("Edit show")
  expect tab.value("Water break") == "0"
}

test "starting over asks first, and can be undone" {
  tab = open_tab("/")
  tab.click("Start your own")
  tab.click("Cancel")
  expect ready_total(tab) == "8:05"
  tab.click("Start your own")
  tab.click("Replace")
  expect ready_total(tab) == "0:00" and not tab.is_visible("Start your own")
  tab.click("Undo")
  expect ready_total(tab) == "8:05"
}

test "the page says so if what was saved can't be read" {
  tab = open_with_text("not a board")
  expect tab.has_text(css("main > .alert"), "can’t be read")
}

test "a dancer who is pinned twice, in the saved board or a backup, keeps the first part" {
  var pinned = sample.crew(march(1))
  for part in pinned.routines[2].parts.reversed() {
    pinned.lineup.pins[part.id] = pinned.dancers[0].id
  }

  tab = open_tab("/")
  if each(true, false) {
    store(tab, json.encode(pinned))
    tab.reload()
  } else {
    choose_file(tab, json.encode(pinned))
    tab.click("Replace")
  }

  expect column(tab, "ready").has("Two Hats") and cast(tab, "Two Hats") == ["Thabo", "Naledi"]
  expect ready_total(tab) == "8:05"
  tab.click("Open Two Hats")
  expect tab.attribute(css(".choice[aria-pressed=true]"), "aria-label") == "Pin Thabo to Call"
}

// Its dancers and parts have the same ids as the sample's, since every board counts from 1.
fn another_crew() -> Text {
  var other = Board()
  for name in ["Ayanda", "Busi", "Tumi", "Palesa", "Neo", "Vusi"] { other.add_dancer(name) }
  parts = ["Brush", "Cloth", "Box", "Stool"].map(name => PartDraft { name })
  RoutineDraft { name: "Shoeshine", parts }.save(edit other)
  other.lineup.pin(other.routines[0], other.routines[0].parts[0].id, other.dancers[0].id)
  json.encode(other)
}

test "a rehearsal isn't logged for the dancers of a backup that another tab has restored" {
  (tab, other) = (open_tab("/"), open_tab("/"))
  click_each(tab, ["Log a rehearsal", "Add Staff Rider"])
  choose_file(other, another_crew())
  other.click("Replace")

  tab.click("Save rehearsal")
  other.click("Logbook")
  expect other.is_visible("No rehearsals have been logged yet.")
  expect tab.is_visible(refusal)
}

// Each case has what the other tab does first, the routine that's then run, and what it does next.
test "however the board is swapped, a rehearsal is only saved into the one that it was begun on" {
  (first, routine, next, is_same_board): (List<Text>, Text, List<Text>, Bool) = each(
    ([], "Shoeshine", ["Undo"], false),
    ([], "Shoeshine", [backup_menu(), "Load the sample crew", "Replace"], false),
    (["Undo"], "Staff Rider", ["Redo"], false),
    ([], "Shoeshine", ["Undo", backup_menu(), "Load the sample crew", "Replace"], false),
    ([], "Shoeshine", ["Undo", "Redo"], true),
    (["Busi is in the show"], "Shoeshine", ["Undo"], true),
  )

  (tab, other) = (open_tab("/"), open_tab("/"))
  choose_file(other, another_crew())
  other.click("Replace")
  click_each(other, first)
  click_each(tab, ["Log a rehearsal", "Add {routine}"])
  click_each(other, next)

  before = saved_text(tab)
  tab.click("Save rehearsal")
  expect (saved_text(tab) != before) == is_same_board
}
