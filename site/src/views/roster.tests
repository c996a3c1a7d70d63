import test_tabs { BrowserTab, css, open_tab }
import ../helpers/acting { add_dancer }
import ../helpers/reading { ready_total }

with test_tabs

fn open_crew() -> BrowserTab {
  tab = open_tab("/")
  tab.click("Crew")
  tab
}

test "a new dancer joins the lineup, and only once" {
  tab = open_crew()
  for name in [" Palesa ", "palesa", "  "] {
    tab.type("New dancer’s name", name)
    tab.click("Add dancer")
  }

  expect tab.is_checked("Palesa is in the show") and tab.count(css(".roster li")) == 8
  expect tab.is_visible("Palesa is already in the crew. Add an initial or a nickname.")
  expect tab.is_visible("A dancer needs a name.")
}

test "a dancer keeps their parts under a new name, but can't take someone else's" {
  tab = open_crew()
  tab.type("Rename Thabo", "Sipho")
  tab.press("tab")
  expect tab.value("Rename Thabo") == "Thabo"
  tab.type("Rename Thabo", "Bra T")
  tab.press("tab")
  expect tab.is_checked("Bra T is in the show") and ready_total(tab) == "8:05"
}

test "an invisible character doesn't make a name, or a different one" {
  tab = open_crew()
  for name in ["\u{200b}", "Thabo\u{200b}"] {
    tab.type("New dancer’s name", name)
    tab.click("Add dancer")
  }

  expect tab.count(css(".roster li")) == 7 and tab.is_visible("A dancer needs a name.")
  expect tab.is_visible("Thabo is already in the crew. Add an initial or a nickname.")
}

test "a dancer who leaves is out of every cast, and still in the logbook" {
  tab = open_crew()
  tab.click("Remove Naledi")
  tab.click("Remove")
  expect ready_total(tab) == "2:45"
  tab.click("Logbook")
  expect tab.texts(css(".came"))[0] == "Thabo, Lerato, Sipho, Naledi"
}

test "a yes doesn't remove a different dancer, whom another tab has added meanwhile" {
  (tab, other) = (open_crew(), open_crew())
  add_dancer(other, "Palesa")
  tab.click("Remove Palesa")
  other.click("Undo")
  add_dancer(other, "Ayanda")

  tab.click("Remove")
  expect tab.count(css(".roster li")) == 8 and tab.is_checked("Ayanda is in the show")
  expect tab.is_visible("The board has changed in another tab, so nothing was removed.")
}

test "a name is taken however its words are spaced, but not once they're joined" {
  tab = open_crew()
  for name in ["Thabo M", each("Thabo  M", "Thabo\u{a0}M", "Thabo \u{200b} M"), "ThaboM"] {
    tab.type("New dancer’s name", name)
    tab.click("Add dancer")
  }

  expect tab.count(css(".roster li")) == 9 and tab.is_checked("ThaboM is in the show")
  expect tab.is_visible("Thabo M is already in the crew. Add an initial or a nickname.")
}
