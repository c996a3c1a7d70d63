import test_tabs { open_tab }
import ../helpers/reading { ready_total }

with test_tabs

test "Undo and Redo go a step at a time, and say what they did" {
  tab = open_tab("/")
  expect tab.is_disabled("Undo")
  tab.click("Bongani is in the show")
  tab.click("Move to Ready: Kwaito Sunday")
  tab.click("Undo")
  expect tab.is_visible("Undid moving a routine.") and ready_total(tab) == "15:35"
  tab.press("ctrl+z")
  expect tab.is_visible("Undid changing the lineup.") and ready_total(tab) == "8:05"
  tab.click("Redo")
  expect tab.is_visible("Redid changing the lineup.") and ready_total(tab) == "15:35"
}

test "Undo can't erase what another tab has done" {
  (first, second) = (open_tab("/"), open_tab("/"))
  first.click("Bongani is in the show")
  expect first.is_enabled("Undo")
  second.click("Thabo is in the show")
  expect first.is_disabled("Undo")
}

test "the keys undo and redo" {
  tab = open_tab("/")
  tab.click("Bongani is in the show")
  tab.press("ctrl+z")
  expect ready_total(tab) == "8:05"
  tab.press("ctrl+shift+z")
  expect ready_total(tab) == "15:35" and tab.is_visible("Redid changing the lineup.")
}
