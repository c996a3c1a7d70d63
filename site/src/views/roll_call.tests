import test_tabs { css, open_tab }
import ../helpers/reading { cast, column, ready_total }

with test_tabs

test "ticking a dancer in recasts the routines, and brings back those that had slid" {
  tab = open_tab("/")
  expect ready_total(tab) == "8:05"
  tab.click("Bongani is in the show")
  expect cast(tab, "S’parapara") == ["Sipho", "Bongani", "Thabo", "Lerato", "Kagiso"]
  expect column(tab, "ready") == ["Staff Rider", "Dice Game", "Two Hats", "S’parapara", "Taxi Rank"]
  expect ready_total(tab) == "15:35"
}

test "ticking a dancer out moves others over, and slides back what they can't cover" {
  tab = open_tab("/")
  tab.click("Thabo is in the show")
  expect cast(tab, "Staff Rider") == ["Zanele", "Lerato", "Sipho", "Naledi"]
  expect column(tab, "ready") == ["Staff Rider", "Dice Game"]
  expect tab.is_visible("5 of 7 · tick a dancer to recast")
  expect ready_total(tab) == "6:15"

  tab.reload()
  expect not tab.is_checked("Thabo is in the show") and ready_total(tab) == "6:15"
}

test "ticking a dancer out and in again leaves the page as it was" {
  tab = open_tab("/")
  tab.click("Bongani is in the show")
  before = tab.screen()
  tab.click("Lerato is in the show")
  expect tab.screen() != before
  tab.click("Lerato is in the show")
  expect tab.screen() == before
}

test "each dancer shows what hangs on them" {
  tab = open_tab("/")
  expect tab.texts(css(".effect")) == [
    "−1:50 if out", "covered", "−2:45 if out", "−5:20 if out", "−2:45 if out", "−2:45 if out",
    "+7:30 if in",
  ]
}

test "two tabs can tick dancers without losing each other's changes" {
  (first, second) = (open_tab("/"), open_tab("/"))
  first.click("Bongani is in the show")
  second.click("Naledi is in the show")
  expect ready_total(first) == "13:45" and ready_total(second) == "13:45"
}
