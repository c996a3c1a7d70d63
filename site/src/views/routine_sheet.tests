import test_tabs { BrowserTab, css, open_tab }
import ../helpers/acting { add_routine, click_each }
import ../helpers/reading { cast, column, ready_total }

with test_tabs

test "a pin recasts the others around it" {
  tab = open_tab("/")
  tab.click("Open Staff Rider")
  tab.click("Pin Lerato to Whistle")
  expect tab.texts(css(".choice[aria-pressed=true] > :first-child")) == ["Lerato"]
  tab.click("Close")
  expect cast(tab, "Staff Rider") == ["Zanele", "Lerato", "Sipho", "Naledi"]
  expect ready_total(tab) == "8:05"
}

test "pinning a dancer who isn't fresh slides the routine back until they're let go" {
  tab = open_tab("/")
  tab.click("Open Dice Game")
  tab.click("Pin Thabo to Banker")
  expect tab.is_visible("Slid back to Cleaning") and ready_total(tab) == "5:20"
  tab.click("Pin Thabo to Lookout")
  expect tab.is_visible("Slid back to Learning")
  expect tab.texts(css("dialog .problems li")) == ["Thabo has never run Lookout."]
  tab.click("Pin Thabo to Lookout")
  expect ready_total(tab) == "8:05"
}

test "a routine that the captain marks down stays down when its dancers return" {
  tab = open_tab("/")
  tab.click("Open S’parapara")
  tab.click("Mark as Cleaning")
  tab.press("escape")
  tab.click("Bongani is in the show")
  expect column(tab, "cleaning") == ["S’parapara", "Kwaito Sunday"] and ready_total(tab) == "11:25"
}

test "a yes doesn't drop a routine that another tab has changed meanwhile" {
  (tab, other) = (open_tab("/"), open_tab("/"))
  click_each(tab, ["Open Two Hats", "Drop"])
  click_each(other, ["Open Two Hats", "Edit"])
  other.type("Name", "Shoeshine")
  other.click("Save routine")

  tab.click("Drop it")
  expect column(tab, "ready").has("Shoeshine")
  expect tab.is_visible("The board has changed in another tab, so nothing was removed.")
}

test "a sheet stays closed when another tab drops its routine and undoes that" {
  (tab, other) = (open_tab("/"), open_tab("/"))
  tab.click("Open Two Hats")
  expect tab.is_visible(css(".routine-sheet"))
  is_hidden = each(false, true)
  if is_hidden { tab.hide() }
  click_each(other, ["Open Two Hats", "Drop", "Drop it", "Undo"])
  if is_hidden { tab.show() }
  expect column(tab, "ready").has("Two Hats") and not tab.is_visible(css(".routine-sheet"))
}

fn act(tab: BrowserTab, steps: [Text]) {
  for step in steps {
    if step == "New routine" { add_routine(tab, "Shoeshine") } else { tab.click(step) }
  }
}

test "however its routine goes and comes back, a sheet is only open once it's been opened" {
  set_time_limit(120s)
  (going, returning): (List<Text>, List<Text>) = each(
    (["Undo"], ["Redo"]),
    (["Undo"], ["New routine"]),
    (["Open Shoeshine", "Drop", "Drop it"], ["Undo"]),
    (["Start your own", "Replace"], ["Undo"]),
  )

  (tab, other) = (open_tab("/"), open_tab("/"))
  act(other, ["New routine"])
  tab.click("Open Shoeshine")
  act(other, going)
  expect not tab.is_visible(css(".routine-sheet"))
  act(other, returning)
  expect not tab.is_visible(css(".routine-sheet"))
  tab.click("Open Shoeshine")
  expect tab.is_visible(css(".routine-sheet"))
}
