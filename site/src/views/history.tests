import test_tabs { BrowserTab, css, open_tab }
import unicode
import ../helpers/acting { click_each }
import ../helpers/reading { ready_total, refusal }
import ../helpers/storing { saved_log }

with test_tabs

fn open_logbook() -> BrowserTab {
  tab = open_tab("/")
  tab.click("Logbook")
  tab
}

fn dates(tab: BrowserTab) -> List<Text> { tab.texts(css("#logbook .day")) }

test "a late entry takes its place by date, with who came and how each part went" {
  tab = open_logbook()
  tab.click("Log a rehearsal")
  tab.type("Date", "2027-02-01")
  tab.click("Sipho came")
  tab.click("Add Dice Game")
  tab.click("Rough: Lookout in Dice Game")
  tab.click("Save rehearsal")
  expect dates(tab)
    == ["Feb 27, 2027", "Feb 24, 2027", "Feb 20, 2027", "Feb 10, 2027", "Feb 1, 2027"]
  expect tab.texts(css(".came"))[4] == "Thabo, Lerato, Naledi, Kagiso, Zanele"
  expect tab.texts(css("tbody tr:last-child .tag"))
    == ["Kagiso: Banker, sharp", "Zanele: Lookout, rough"]

  // Zanele has been sharp on Lookout since then.
  expect tab.is_visible("Saved. Ready time stays at 8:05.")
}

test "trying lineups leaves the logbook as it was" {
  tab = open_logbook()
  before = tab.texts(css("tbody tr"))
  for name in ["Thabo", "Bongani", "Sipho", "Naledi"] { tab.click("{name} is in the show") }
  expect ready_total(tab) == "3:30"
  expect before.size == 4 and tab.texts(css("tbody tr")) == before
}

test "no control that tries a lineup changes the saved log, and nor does undoing it" {
  tab = open_tab("/")
  tab.click("Log this rehearsal")
  tab.click("Save rehearsal")
  before = saved_log(tab)
  for target in [
    "Thabo is in the show", "Lerato can come", "Open Two Hats", "Pin Sipho to Call",
    "Pin Sipho to Call", "Mark as Cleaning", "Close",
  ] {
    tab.click(target)
    expect saved_log(tab) == before
  }

  for target in List.filled(5, "Undo") + List.filled(5, "Redo") {
    tab.click(target)
    expect saved_log(tab) == before
  }

  expect before.size == 5
}

test "a correction replaces the rehearsal" {
  tab = open_logbook()
  tab.click("Correct Feb 27, 2027")
  tab.click("Naledi came")
  tab.click("Save rehearsal")
  expect dates(tab).size == 4 and tab.texts(css(".came"))[0] == "Thabo, Lerato, Sipho"
  expect ready_total(tab) == "2:45"
}

test "a rehearsal is only deleted after asking, and Undo brings it back" {
  tab = open_logbook()
  tab.click("Delete Feb 24, 2027")
  tab.click("Cancel")
  expect dates(tab).size == 4
  tab.click("Delete Feb 24, 2027")
  tab.click("Delete")
  expect dates(tab).size == 3 and ready_total(tab) == "5:20"
  tab.click("Undo")
  expect dates(tab).size == 4 and ready_total(tab) == "8:05"
}

test "the search finds the rehearsals of a routine" {
  tab = open_logbook()
  tab.type(css("#logbook input[type=search]"), "two hats")
  expect dates(tab) == ["Feb 27, 2027", "Feb 10, 2027"]
}

test "the search finds the rehearsals that have a rough, shaky or sharp run" {
  tab = open_logbook()
  all = dates(tab)
  for (word, found) in [("rough", all[..1]), ("shaky", all[1..2]), ("sharp", all[..])] {
    tab.type(css("#logbook input[type=search]"), word)
    expect dates(tab) == found
  }

  expect all == ["Feb 27, 2027", "Feb 24, 2027", "Feb 20, 2027", "Feb 10, 2027"]
}

test "each word that the logbook shows finds just the rehearsals that show it" {
  set_time_limit(120s)
  tab = open_logbook()
  var rows = List<(Text, Text)>()
  for at, date in dates(tab) {
    shown = tab.texts(css("tbody tr:nth-child({at + 1}) td :not(:has(*))"))
    rows.push((date, unicode.lower(shown.join(" "))))
  }

  words = Set.of(rows.flat_map(row => unicode.split_where(row.1, c => not unicode.is_letter(c))))
  expect words.has("whistles") and words.has("rough")
  for word in words {
    tab.type(css("#logbook input[type=search]"), word)
    expected = rows.filter(row => row.1.contains(word)).map(row => row.0)
    expect dates(tab) == expected
  }
}

test "a correction doesn't bring back a dancer whom another tab has marked as absent" {
  (tab, other) = (open_logbook(), open_logbook())
  tab.click("Correct Feb 27, 2027")
  click_each(other, ["Correct Feb 27, 2027", "Naledi came", "Save rehearsal"])

  tab.type("Note", "Short night")
  tab.click("Save rehearsal")
  expect other.texts(css(".came"))[0] == "Thabo, Lerato, Sipho" and ready_total(other) == "2:45"
  expect tab.is_visible(refusal)
}

test "a yes doesn't delete a different rehearsal, which another tab has logged meanwhile" {
  (tab, other) = (open_logbook(), open_tab("/"))
  click_each(other, ["Log this rehearsal", "Save rehearsal"])
  tab.click("Delete Mar 1, 2027")
  click_each(other, ["Undo", "Log this rehearsal"])
  other.type("Date", "2027-02-28")
  other.click("Save rehearsal")

  tab.click("Delete")
  expect dates(tab)[0] == "Feb 28, 2027"
  expect tab.is_visible("The board has changed in another tab, so nothing was removed.")
}
