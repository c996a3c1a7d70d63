// Of two casts that are as good, the page keeps to the one that the crew has been running.
import test_tabs { BrowserTab, css, open_tab }
import ../helpers/acting { click_each, edit_show, set_minutes }
import ../helpers/reading { cast, planned, planned_total, ready_total }
import ../helpers/storing { saved_board }
import ../rules/crew { DancerId }

with test_tabs

// Who the plan's form has on these parts of a routine.
fn filled_in(tab: BrowserTab, routine: Str, parts: [Str]) -> List<Text> {
  tab.click("Log this rehearsal")
  ids = parts.map(part => tab.value("Who ran {part} in {routine}"))
  tab.click("Cancel")
  ids.map(id => saved_board(tab).name_of(DancerId(id.to_int() else 0)))
}

fn runners(tab: BrowserTab, routine: Str) -> Text? {
  tab.texts(css(".proposal .runners")).get(try planned(tab).find(routine))
}

test "the plan has the card's cast and names it, unless one of them can't come" {
  tab = open_tab("/")
  click_each(tab, ["Log a rehearsal", "Add Kwaito Sunday"])
  tab.type("Who ran Echo in Kwaito Sunday", "Zanele")
  tab.click("Save rehearsal")
  for echo in ["Zanele", "Naledi"] {
    if echo == "Naledi" { tab.click("Zanele can come") }
    expect cast(tab, "Kwaito Sunday") == ["Zanele", "Lerato", "Kagiso"]
    expect filled_in(tab, "Kwaito Sunday", ["Echo", "Lead", "Anchor"]) == [echo, "Lerato", "Kagiso"]
    expect runners(tab, "Kwaito Sunday") == "with {echo}, Lerato and Kagiso"
    expect tab.is_visible("Uses 70 of your 90 minutes")
    expect planned_total(tab) == "18:35"
  }
}

test "when everyone is rusty, each part goes to whoever ran it last" {
  tab = open_tab("/")
  edit_show(tab, "Date", "2027-03-15")
  set_minutes(tab, 240)
  expect cast(tab, "Dice Game") == ["Kagiso", "Sipho", "Zanele"]
  expect cast(tab, "Two Hats") == ["Thabo", "Naledi"]
  expect runners(tab, "Dice Game") == "with Kagiso, Sipho and Zanele"
  expect runners(tab, "Two Hats") == "with Thabo and Naledi"
  expect ready_total(tab) == "0:00" and tab.is_visible("Uses 240 of your 240 minutes")
  expect planned_total(tab) == "15:35"
}

test "a fresh dancer who can't come misses the run-throughs, and keeps their part" {
  tab = open_tab("/")
  tab.click("Zanele can come")
  expect runners(tab, "Taxi Rank") == "with Sipho, Thabo and Lerato"
  tab.click("Log this rehearsal")
  hawker = "Who ran Hawker in Taxi Rank"
  expect tab.value(hawker) == ""
  expect tab.texts(css("[aria-label='{hawker}'] + small")) == ["Not logged"]
  tab.click("Save rehearsal")
  expect ready_total(tab) == "18:35"
  expect cast(tab, "Taxi Rank") == ["Zanele", "Sipho", "Thabo", "Lerato"]
}
