// One tab has a form or a question open, while another puts something else in the place of what it
// names.
import test_tabs { BrowserTab, css, open_tab }
import ../helpers/acting { add_dancer, add_routine, book, choose_file, click_each, run_up_of }
import ../helpers/reading { column, ready_total, refusal }
import ../helpers/storing { open_with, saved_board, saved_log, saved_text, store }
import ../rules/fixtures { booked }

with test_tabs

test "a rehearsal of a routine that was undone isn't saved for the next one that's added" {
  set_time_limit(120s)
  (is_correction, is_reloaded) = (each(false, true), each(false, true))
  (first, second) = (open_tab("/"), open_tab("/"))
  add_routine(first, "Gumboot")
  log = saved_log(first)
  click_each(
    second,
    if is_correction { ["Logbook", "Correct Feb 27, 2027"] } else { ["Board", "Log a rehearsal"] },
  )
  second.click("Add Gumboot")
  for (part, name) in [("Left", "Thabo"), ("Lead", "Lerato"), ("Right", "Sipho")] {
    second.type("Who ran {part} in Gumboot", name)
  }

  second.type("Stage of Gumboot", "Move to Ready")
  first.click("Undo")
  if is_reloaded { first.reload() }
  add_routine(first, "Train Surfer")

  second.click("Save rehearsal")
  expect ready_total(first) == "8:05" and column(first, "learning").has("Train Surfer")
  expect saved_log(first) == log and log.size == 4 and second.is_visible(refusal)
}

// Returns the first tab, and the second with its form open.
fn undo_mpho() -> (BrowserTab, BrowserTab) {
  (first, second) = (open_tab("/"), open_tab("/"))
  add_dancer(first, "Mpho")
  click_each(second, ["Log a rehearsal", "Add Taxi Rank"])
  second.type("Who ran Driver in Taxi Rank", "Mpho")
  first.click("Undo")
  (first, second)
}

test "a run by a dancer who was undone isn't saved for the next one who is added" {
  (first, second) = undo_mpho()
  add_dancer(first, "Lindiwe")
  second.click("Save rehearsal")
  expect ready_total(first) == "8:05" and second.is_visible(refusal)
}

test "a dancer who was undone stays gone when the board is replaced and brought back" {
  (first, second) = undo_mpho()
  click_each(first, ["Start your own", "Replace", "Undo", "Redo", "Undo"])
  add_dancer(first, "Lindiwe")
  second.click("Save rehearsal")
  expect ready_total(first) == "8:05" and second.is_visible(refusal)
}

test "a run by a dancer who was undone and redone is saved" {
  (first, second) = undo_mpho()
  first.click("Redo")
  second.click("Save rehearsal")
  saved = saved_board(first)
  driver = saved.log[4].runs[1]
  expect saved.name_of(driver.dancer) == "Mpho" and saved.part_name(driver.part)?.part == "Driver"
  expect ready_total(first) == "11:25"
}

type Thing = routine | part | dancer | rehearsal

// It makes the very same thing each time, so that nothing on the page tells the two apart.
fn make(tab: BrowserTab, thing: Thing) {
  match thing {
    :routine => add_routine(tab, "Gumboot")
    :dancer => add_dancer(tab, "Mpho")
    :rehearsal => click_each(tab, ["Log a rehearsal", "Add Two Hats", "Save rehearsal"])
    :part => {
      click_each(tab, ["Open Two Hats", "Edit", "Add a part"])
      tab.type("Part 3", "Echo")
      click_each(tab, ["Save routine", "Pin Sipho to Echo", "Close"])
    }
  }
}

// Each has what it names, the clicks that open it, and the one that would act on that.
const openings: List<(Thing, List<Text>, Text)> = [
  (:routine, ["Open Gumboot", "Edit", "Remove part 3"], "Save routine"),
  (:routine, ["Open Gumboot", "Drop"], "Drop it"),
  (:part, ["Log a rehearsal", "Add Two Hats"], "Save rehearsal"),
  (:part, ["Open Two Hats", "Edit", "Remove part 3"], "Save routine"),
  (:dancer, ["Log a rehearsal", "Add Two Hats"], "Save rehearsal"),
  (:dancer, ["Crew", "Remove Mpho"], "Remove"),
  (:rehearsal, ["Logbook", "Correct Mar 1, 2027", "Thabo came"], "Save rehearsal"),
  (:rehearsal, ["Logbook", "Delete Mar 1, 2027"], "Delete"),
]

test "after an Undo, a form or a question acts on what was redone, and not on its double" {
  set_time_limit(240s)
  ((thing, clicks, yes), is_redone) = (each(openings), each(false, true))
  (first, second) = (open_tab("/"), open_tab("/"))
  make(first, thing)
  click_each(second, clicks)
  steps = if thing == :part { 2 } else { 1 }
  for _ in 0..steps { first.click("Undo") }
  if is_redone {
    for _ in 0..steps { first.click("Redo") }
  } else {
    make(first, thing)
  }

  before = saved_text(first)
  second.click(yes)
  expect (saved_text(first) != before) == is_redone
}

// Another crew's board may have the same ids, names and dates, since every board counts from 1.
test "no form or question acts on a board that has replaced its own, however alike they are" {
  set_time_limit(240s)
  (clicks, yes): (List<Text>, Text) = each(
    (["Open Two Hats", "Edit", "Remove part 2"], "Save routine"),
    (["Open Two Hats", "Drop"], "Drop it"),
    (["Crew", "Remove Thabo"], "Remove"),
    (["Log this rehearsal"], "Save rehearsal"),
    (["Logbook", "Correct Feb 27, 2027", "Thabo came"], "Save rehearsal"),
    (["Logbook", "Delete Feb 27, 2027"], "Delete"),
    (["Run-up", "Change Mar 3, 2027", "Thabo can come"], "Save evening"),
    (["Run-up", "Remove Mar 3, 2027"], "Remove"),
    (["Edit show"], "Save show"),
    (["Start your own"], "Replace"),
  )

  (first, second) = (open_with(booked([3])), open_tab("/"))
  click_each(second, clicks)
  if yes == "Save show" { second.type("Name", "Youth Day") }
  choose_file(first, saved_text(first))
  first.click("Replace")

  before = saved_text(first)
  second.click(yes)
  expect saved_text(first) == before
  expect second.has_text(css("body"), "The board has changed in another tab")
}

test "a routine's sheet closes when its board is replaced, even by one with that routine" {
  (first, second) = (open_with(booked([])), open_tab("/"))
  second.click("Open Two Hats")
  expect second.is_visible(css(".routine-sheet"))
  choose_file(first, saved_text(first))
  first.click("Replace")
  expect not second.is_visible(css(".routine-sheet"))
}

test "a half-typed name isn't given to a dancer of the board that has replaced its own" {
  (first, second) = (open_with(booked([])), open_tab("/"))
  second.click("Crew")
  second.type("Rename Thabo", "Bra T")
  store(second, saved_text(first).replace(`"edition":0`, `"edition":7`))
  second.press("tab")
  expect saved_board(first).edition == 7 and saved_board(first).dancers[0].name == "Thabo"
}

test "a new routine's form still saves once its board has been replaced" {
  (first, second) = (open_tab("/"), open_tab("/"))
  first.click("New routine")
  first.type("Name", "Gumboot")
  click_each(second, ["Start your own", "Replace"])
  first.click("Save routine")
  expect saved_board(first).routines.map(it => it.name) == ["Gumboot"]
  expect column(second, "learning") == ["Gumboot"]
}

test "an evening that's removed and booked again just as it was counts as the same" {
  (first, second) = (run_up_of([]), open_tab("/"))
  book(first, "2027-03-03", minutes: 90)
  click_each(second, ["Run-up", "Change Mar 3, 2027", "Sipho can come"])
  click_each(first, ["Remove Mar 3, 2027", "Remove"])
  book(first, "2027-03-03", minutes: 90)
  second.click("Save evening")
  for tab in [first, second] { expect tab.texts(css(".terms")) == ["90 min, without Sipho"] }
}
