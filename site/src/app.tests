import test_tabs { css, open_tab }
import ./rules/board
import ./views/reading { column, ready_total }

with test_tabs

test "a captain takes a new crew from an empty board to a ready routine" {
  tab = open_tab("/")
  tab.click("Start your own")
  tab.click("Replace")
  expect tab.is_visible("Add a routine, and a plan will appear here.")
  tab.click("Logbook")
  expect tab.is_visible("No rehearsals have been logged yet.")
  tab.click("Board")

  tab.click("Add your dancers")
  for name in ["Ayanda", "Busi", "Tumi"] {
    tab.type("New dancer’s name", name)
    tab.press("enter")
  }

  tab.click("Board")
  tab.click("Add your routines")
  tab.type("Name", "Shoeshine")
  tab.click("Save routine")
  expect tab.count(css(".first-steps .done")) == 2

  // That's three parts to learn, and ten runs of three minutes.
  expect tab.is_visible("Nothing fits. The shortest practice takes 105 minutes.")
  tab.type("Minutes in the hall", "105")
  tab.press("tab")
  tab.click("Log this rehearsal")
  tab.click("Save rehearsal")
  tab.reload()
  expect column(tab, "ready") == ["Shoeshine"] and ready_total(tab) == "3:00"
  expect tab.is_visible("Every routine is ready. Sharp sharp!")
    and not tab.is_visible("Add your dancers")
}

test "every screen fits a small phone" {
  tab = open_tab("/")
  tab.resize(340, 700)
  for name in ["Board", "Crew", "Logbook"] {
    tab.click(name)
    expect not tab.overflows_horizontally(css("html"))
  }

  tab.click("Correct Feb 27, 2027")
  expect not tab.overflows_horizontally(css("dialog"))
}

test "random use never panics, and leaves a board that a backup could restore" {
  set_time_limit(120s)
  tab = open_tab("/")
  tab.click("Thabo is in the show")
  tab.run_random_steps(120)
  expect board.from_backup(tab.stored(:local, "readiness-board") else "") is not none
}
