import test_tabs { css, open_tab, wait }
import ./reading { cast, column, problems }

with test_tabs

test "each routine is in the column that its cast has earned" {
  tab = open_tab("/")
  expect column(tab, "learning") == ["Taxi Rank", "All Stars Finale"]
  expect column(tab, "cleaning") == ["S’parapara", "Kwaito Sunday"]
  expect column(tab, "ready") == ["Staff Rider", "Dice Game", "Two Hats"]
  expect tab.texts(css(".sum")) == ["2 · 8:20", "2 · 7:10", "3 · 8:05"]
  expect tab.texts(css(".routine .tag")) == ["Slid back from Ready", "Slid back from Ready"]
}

test "a card shows its cast, and what's holding it back" {
  tab = open_tab("/")
  expect cast(tab, "Staff Rider") == ["Lerato", "Thabo", "Sipho", "Naledi"]
  expect cast(tab, "Taxi Rank") == ["Zanele", "Nobody", "Thabo", "Lerato"]
  expect problems(tab, "cleaning") == ["Naledi is rusty on Heel.", "Kagiso is rusty on Anchor."]
  expect problems(tab, "learning")[0] == "Nobody available knows Driver."
  expect problems(tab, "ready").is_empty()
}

test "routines go rusty on a page that's left open" {
  tab = open_tab("/")

  // Dice Game was last run five days ago.
  wait(24h * 9)
  expect column(tab, "ready") == ["Staff Rider", "Dice Game", "Two Hats"]
  wait(25h)
  expect column(tab, "ready") == ["Staff Rider", "Two Hats"]
}
