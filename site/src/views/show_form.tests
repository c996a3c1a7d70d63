import test_tabs { BrowserTab, css, open_tab }
import ./reading { column, planned, ready_total }

with test_tabs

fn edit_show(tab: BrowserTab, field: Str, text: Str) {
  tab.click("Edit show")
  tab.type(field, text)
  tab.click("Save show")
}

// Today is March 1. Dice Game was last run on February 24, and the other two on February 27.
test "parts are judged on the day of the show" {
  tab = open_tab("/")
  edit_show(tab, "Date", "2027-03-10")
  expect ready_total(tab) == "8:05"
  edit_show(tab, "Date", "2027-03-11")
  expect column(tab, "ready") == ["Staff Rider", "Two Hats"]
}

test "a show that's over doesn't make old runs fresh again" {
  tab = open_tab("/")
  edit_show(tab, "Date", "2027-02-11")
  expect tab.is_visible("Thursday, Feb 11 · over, so parts are judged as of today")
  expect ready_total(tab) == "8:05"
  edit_show(tab, "Date", "")
  expect tab.is_visible("No date yet, so parts are judged as of today")
}

test "the plan warns when a rehearsal today would wear off before the show" {
  tab = open_tab("/")
  edit_show(tab, "Date", "2027-03-15")
  expect tab.count(css(".proposal .alert")) == 0
  edit_show(tab, "Date", "2027-03-16")
  expect tab.texts(css(".proposal .alert"))
    == ["Runs before Mar 2 will be rusty again by the show."]
}

test "the captain decides how recent is recent enough" {
  tab = open_tab("/")

  // Naledi last ran Heel 23 days before the show.
  edit_show(tab, css("#fresh-days"), "22")
  expect ready_total(tab) == "8:05"
  edit_show(tab, css("#fresh-days"), "23")
  expect ready_total(tab) == "12:15"
}

test "a slot has to be a number of minutes" {
  tab = open_tab("/")
  edit_show(tab, "Minutes on stage", each("0", "", "ten"))
  expect tab.is_visible("Save show")
  tab.type("Minutes on stage", "8")
  tab.click("Save show")
  expect tab.is_visible("0:05 more than the 8-minute slot")
}

test "with a show three weeks off, logging the plan gives the total that it promised" {
  tab = open_tab("/")
  edit_show(tab, "Date", "2027-03-22")
  expect planned(tab) == ["S’parapara", "Taxi Rank", "Kwaito Sunday"]
  expect tab.is_visible("Uses 70 of your 90 minutes")
  expect tab.texts(css("#planned-total")) == ["18:35"]
  tab.click("Log this rehearsal")
  tab.click("Save rehearsal")
  expect ready_total(tab) == "18:35"
  expect tab.is_visible("Nothing fits. The shortest practice takes 130 minutes.")
}

test "with a show just in a sharp run's reach, the plan brushes up what would wear off" {
  tab = open_tab("/")
  edit_show(tab, "Date", "2027-03-15")
  expect ready_total(tab) == "0:00" and planned(tab) == ["Staff Rider", "Dice Game"]
  expect tab.texts(css("#planned-total")) == ["6:15"]
  tab.click("Log this rehearsal")
  tab.click("Save rehearsal")
  expect ready_total(tab) == "6:15"
}

test "a show that's far off is judged as of today, all over the board" {
  tab = open_tab("/")
  edit_show(tab, "Date", "2027-03-22")
  expect ready_total(tab) == "8:05"
  expect column(tab, "ready") == ["Staff Rider", "Dice Game", "Two Hats"]
  expect tab.texts(css(".set .ready")) == ["Staff Rider", "Dice Game", "Two Hats"]
  expect tab.texts(css("#stage-cleaning .weak")) == ["Naledi"]
  expect tab.texts(css("label:has([aria-label^=Naledi]) .effect")) == ["−5:20 if out"]
  expect tab.texts(css("label:has([aria-label^=Bongani]) .effect")) == ["+7:30 if in"]

  // These are the cells of Dice Game's Banker.
  tab.click("Crew")
  expect tab.texts(css("#skills .skill"))[35..42]
    == ["Rusty sharp 19 days ago", "–", "–", "–", "Fresh sharp 5 days ago", "–", "–"]
}
