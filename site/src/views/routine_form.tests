import test_tabs { css, open_tab }
import ../helpers/acting { click_each }
import ../helpers/reading { cast, column, problems, ready_total, refusal }

with test_tabs

test "a new routine starts in Learning, with nobody in its parts" {
  tab = open_tab("/")
  tab.click("New routine")
  tab.type("Name", " Shoeshine ")
  tab.click("Add a part")
  expect tab.is_focused("Part 4")
  tab.type("Part 4", "Brush")
  tab.click("Save routine")
  expect cast(tab, "Shoeshine") == ["Nobody", "Nobody", "Nobody", "Nobody"]
  expect problems(tab, "learning").has("Nobody available knows Left, Lead, Right or Brush.")
}

test "the form says what's wrong, one thing at a time" {
  tab = open_tab("/")
  tab.click("New routine")
  tab.type("Name", "  ")
  tab.click("Save routine")
  expect tab.is_visible("Give the routine a name.")
  tab.type("Name", "dice game ")
  expect tab.is_visible("Another routine has that name.")
  tab.type("Name", "Shoeshine")
  tab.type("Length (m:ss)", "3.5")
  expect tab.has_text(css("dialog footer"), "Write the length as minutes and seconds")
  tab.type("Length (m:ss)", "3:30")
  tab.type("Part 1", "lead")
  expect tab.is_visible("Give each part a different name.")
  tab.type("Part 1", "")
  expect tab.is_visible("Give each part a name.")
  for _ in 0..3 { tab.click("Remove part 1") }
  tab.click("Save routine")
  expect tab.is_visible("A routine needs at least one part.")
}

test "a renamed part keeps its rehearsals, and an added one slides the routine back" {
  tab = open_tab("/")
  tab.click("Open Dice Game")
  tab.click("Edit")
  tab.click("Remove part 1")
  tab.type("Part 1", "Shooter")
  tab.type("Length (m:ss)", "3")
  tab.click("Save routine")
  tab.click("Close")
  expect cast(tab, "Dice Game") == ["Sipho", "Zanele"] and ready_total(tab) == "8:20"

  tab.click("Open Dice Game")
  tab.click("Edit")
  tab.click("Add a part")
  tab.type("Part 3", "Police")
  tab.click("Save routine")
  expect column(tab, "learning").has("Dice Game") and ready_total(tab) == "5:20"
}

test "a routine that's dropped stays in the logbook" {
  tab = open_tab("/")
  tab.click("Open Two Hats")
  tab.click("Drop")
  tab.click("Drop it")
  expect ready_total(tab) == "6:15"
  tab.click("Logbook")
  expect tab.is_visible("Naledi: Answer, sharp")
}

test "an edit doesn't bring back a routine that another tab has dropped" {
  (tab, other) = (open_tab("/"), open_tab("/"))
  click_each(tab, ["Open Two Hats", "Edit"])
  click_each(other, ["Open Two Hats", "Drop", "Drop it"])
  tab.click("Save routine")
  expect tab.is_visible(refusal)
}

test "an edit doesn't bring back a part that another tab has dropped, with its old pin" {
  (tab, other) = (open_tab("/"), open_tab("/"))
  click_each(tab, ["Open Two Hats", "Pin Thabo to Call", "Edit"])
  click_each(other, [
    "Open Two Hats",
    "Edit",
    "Remove part 1",
    "Save routine",
    "Pin Thabo to Answer",
  ])

  tab.click("Save routine")
  expect cast(other, "Two Hats") == ["Thabo"]
  expect tab.is_visible(refusal)
}

test "an edit doesn't drop a part that another tab has added" {
  (tab, other) = (open_tab("/"), open_tab("/"))
  click_each(tab, ["Open Two Hats", "Edit"])
  click_each(other, ["Open Two Hats", "Edit", "Add a part"])
  other.type("Part 3", "Echo")
  other.click("Save routine")

  tab.type("Length (m:ss)", "2:00")
  tab.click("Save routine")
  expect cast(other, "Two Hats") == ["Thabo", "Naledi", "Nobody"]
  expect tab.is_visible(refusal)
}

test "a second space doesn't make another routine's name, or another part's" {
  tab = open_tab("/")
  tab.click("New routine")
  tab.type("Name", "Two  Hats")
  tab.click("Save routine")
  expect tab.is_visible("Another routine has that name.")
  tab.type("Name", "Shoeshine")
  tab.type("Part 1", "Far left")
  tab.type("Part 2", "Far  left")
  tab.click("Save routine")
  expect tab.is_visible("Give each part a different name.")
}
