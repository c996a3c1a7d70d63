import test_tabs { css, open_tab, wait }
import ../helpers/reading { cast, column, problems, ready_total }

with test_tabs

test "each routine is in the column that its cast has earned" {
  tab = open_tab("/")
  expect column(tab, "learning") == ["Taxi Rank", "All Stars Finale"]
  expect column(tab, "cleaning") == ["S’parapara", "Kwaito Sunday"]
  expect column(tab, "ready") == ["Staff Rider", "Dice Game", "Two Hats"]
  expect tab.texts(css(".sum")) == ["2 · 8:20", "2 · 7:10", "3 · 8:05"]
  expect tab.texts(css(".routine .tag")) == ["Slid back from Ready", "Slid back from Ready"]
}

test "a card shows its cast, and what's holding it back" {
  tab = open_tab("/")
  expect cast(tab, "Staff Rider") == ["Lerato", "Thabo", "Sipho", "Naledi"]
  expect cast(tab, "Taxi Rank") == ["Zanele", "Nobody", "Thabo", "Lerato"]
  expect problems(tab, "cleaning")
    == ["Naledi is rusty on Heel.", "Kagiso will be rusty on Anchor by the show."]
  expect problems(tab, "learning")[0] == "Nobody available knows Driver."
  expect problems(tab, "learning").has("Sipho was rough on Left.")
  expect problems(tab, "ready").is_empty()
  expect tab.texts(css("#stage-cleaning .weak")) == ["Naledi", "Kagiso"]
  expect tab.texts(css("#stage-cleaning .pose-slumped + .who")) == ["Naledi", "Kagiso"]
  expect tab.count(css(".pose-dancing + .who")) == 4 + 3 + 2
}

test "routines go rusty on a page that's left open" {
  tab = open_tab("/")

  // Dice Game was last run five days ago.
  wait(24h * 9)
  expect column(tab, "ready") == ["Staff Rider", "Dice Game", "Two Hats"]
  wait(25h)
  expect column(tab, "ready") == ["Staff Rider", "Two Hats"]
}

test "a routine that's moved too far slides back, and the page says why" {
  tab = open_tab("/")
  tab.click("Move to Ready: Kwaito Sunday")
  expect column(tab, "cleaning") == ["S’parapara", "Kwaito Sunday"]
  expect tab.has_text(
    css(".toasts"),
    "is marked Ready, but slides back to Cleaning. Kagiso will be rusty on Anchor by the show.",
  )
}

test "dragging a routine out of Ready takes it off the total" {
  tab = open_tab("/")
  tab.drag("Move Staff Rider", "Move S’parapara")
  expect column(tab, "cleaning").has("Staff Rider") and ready_total(tab) == "4:35"
}

test "a move that's canceled changes nothing" {
  tab = open_tab("/")
  tab.focus("Move Staff Rider")
  for key in ["enter", "left", "escape"] { tab.press(key) }
  expect column(tab, "ready")[0] == "Staff Rider" and tab.is_disabled("Undo")
}

test "reordering a column doesn't demote a routine that has slid there" {
  tab = open_tab("/")
  tab.focus("Move Taxi Rank")
  for key in ["enter", "down", "enter"] { tab.press(key) }
  expect column(tab, "learning") == ["All Stars Finale", "Taxi Rank"]
  tab.click("Bongani is in the show")
  expect column(tab, "ready").has("Taxi Rank")
}
