import test_tabs { BrowserTab, css, open_tab, wait }
import ../helpers/acting { edit_show, set_break }
import ../helpers/reading { column, planned, planned_total, problems, ready_total, refusal }
import ../helpers/storing { has_saved, saved_board, saved_text }

with test_tabs

fn headline(tab: BrowserTab) -> Text { tab.texts(css("#ready-total, .total b")).join(" ") }

// Today is March 1. Dice Game was last run on February 24, and the other two on February 27.
test "parts are judged on the day of the show" {
  tab = open_tab("/")
  edit_show(tab, "Date", "2027-03-10")
  expect ready_total(tab) == "8:05"
  edit_show(tab, "Date", "2027-03-11")
  expect column(tab, "ready") == ["Staff Rider", "Two Hats"]
}

test "a show that's over doesn't make old runs fresh again" {
  tab = open_tab("/")
  edit_show(tab, "Date", "2027-02-11")
  expect tab.is_visible("Thursday, Feb 11 · over, so parts are judged as of today")
  expect ready_total(tab) == "8:05"
  edit_show(tab, "Date", "")
  expect tab.is_visible("No date yet, so parts are judged as of today")
}

test "the plan warns when a rehearsal today would wear off before the show" {
  tab = open_tab("/")
  edit_show(tab, "Date", "2027-03-15")
  expect tab.count(css(".proposal .alert")) == 0
  edit_show(tab, "Date", "2027-03-16")
  expect tab.texts(css(".proposal .alert")) == [
    "Runs before Mar 2 will be rusty again by the show. From Mar 2, parts are judged on the day of the show.",
  ]
}

test "the captain decides how recent is recent enough" {
  tab = open_tab("/")

  // Naledi last ran Heel 23 days before the show.
  edit_show(tab, css("#fresh-days"), "22")
  expect ready_total(tab) == "8:05"
  edit_show(tab, css("#fresh-days"), "23")
  expect ready_total(tab) == "12:15"
}

test "a slot has to be a number of minutes" {
  tab = open_tab("/")
  edit_show(tab, "Minutes on stage", each("0", "", "ten"))
  expect tab.is_visible("Save show")
  tab.type("Minutes on stage", "8")
  tab.click("Save show")
  expect tab.is_visible("0:05 more than the 8-minute slot")
}

test "a water break has to be from 0 to 30 minutes, in fives" {
  tab = open_tab("/")
  edit_show(tab, "Water break", each("7", "35", "-5", "", "ten"))
  expect tab.is_visible("Save show") and not has_saved(tab)
  tab.type("Water break", "30")
  tab.click("Save show")
  expect saved_board(tab).show.break_minutes == 30
}

test "the water break starts at 0, and is saved and undone" {
  tab = open_tab("/")
  tab.click("Edit show")
  expect tab.value("Water break") == "0"
  tab.click("Cancel")
  for minutes in [10, 15] { set_break(tab, minutes) }
  tab.click("Undo")
  tab.reload()
  tab.click("Edit show")
  expect tab.value("Water break") == "10"
}

test "with a show three weeks off, logging the plan gives the total that it promised" {
  tab = open_tab("/")
  edit_show(tab, "Date", "2027-03-22")
  expect planned(tab) == ["S’parapara", "Taxi Rank", "Kwaito Sunday"]
  expect tab.is_visible("Uses 70 of your 90 minutes")
  expect planned_total(tab) == "18:35"
  tab.click("Log this rehearsal")
  tab.click("Save rehearsal")
  expect ready_total(tab) == "18:35"
  expect tab.is_visible("Nothing fits. The shortest practice takes 130 minutes.")
}

test "with a show just in a sharp run's reach, the plan brushes up what would wear off" {
  tab = open_tab("/")
  edit_show(tab, "Date", "2027-03-15")
  expect headline(tab) == "0:00 minutes ready to perform"
  expect tab.is_visible("Monday, Mar 15 · in 14 days")
  expect planned(tab) == ["Staff Rider", "Dice Game"]
  expect planned_total(tab) == "6:15"
  tab.click("Log this rehearsal")
  tab.click("Save rehearsal")
  expect ready_total(tab) == "6:15"
}

test "a show that's far off is judged as of today, all over the board" {
  tab = open_tab("/")
  edit_show(tab, "Date", "2027-03-22")
  expect tab.is_visible("Monday, Mar 22 · in 21 days, so parts are judged as of today")
  expect headline(tab) == "8:05 minutes ready today"
  expect tab.texts(css(".proposal .alert")) == [
    "Runs before Mar 8 will be rusty again by the show. From Mar 8, parts are judged on the day of the show.",
  ]
  expect column(tab, "ready") == ["Staff Rider", "Dice Game", "Two Hats"]
  expect tab.texts(css(".set .ready")) == ["Staff Rider", "Dice Game", "Two Hats"]
  expect tab.texts(css("#stage-cleaning .weak")) == ["Naledi"]
  expect tab.texts(css("label:has([aria-label^=Naledi]) .effect")) == ["−5:20 if out"]
  expect tab.texts(css("label:has([aria-label^=Bongani]) .effect")) == ["+7:30 if in"]

  // These are the cells of Dice Game's Banker.
  tab.click("Crew")
  expect tab.texts(css("#skills .skill"))[35..42]
    == ["Rusty sharp 19 days ago", "–", "–", "–", "Fresh sharp 5 days ago", "–", "–"]
}

test "a page that's left open starts judging on the day of the show, and keeps its log" {
  tab = open_tab("/")
  edit_show(tab, "Date", "2027-03-16")
  expect headline(tab) == "8:05 minutes ready today"
  saved = saved_text(tab)
  wait(24h)
  expect headline(tab) == "0:00 minutes ready to perform"
  expect tab.count(css(".proposal .alert")) == 0
  expect has_saved(tab) and saved_text(tab) == saved
}

test "the fresh days decide whether a show is far off" {
  tab = open_tab("/")
  edit_show(tab, "Date", "2027-03-22")

  // Naledi last ran Heel 19 days ago.
  edit_show(tab, css("#fresh-days"), "20")
  expect headline(tab) == "12:15 minutes ready today"
  edit_show(tab, css("#fresh-days"), "21")
  expect headline(tab) == "0:00 minutes ready to perform"
}

test "the form, the total and the grid each name the day that parts are judged on" {
  tab = open_tab("/")
  tab.click("Crew")
  for (date, in_form, caption, in_grid) in [
    ("2027-03-01", "on the day of the show", "to perform", "the show"),
    ("2027-03-15", "on the day of the show", "to perform", "the show"),
    ("2027-03-16", "today", "today", "today"),
    ("2027-02-28", "today", "to perform", "today"),
    ("", "today", "to perform", "today"),
  ] {
    tab.click("Edit show")
    tab.type("Date", date)
    expect tab.is_visible("A shaky run lasts half as long. A part has to be fresh {in_form}.")
    tab.click("Save show")
    expect tab.is_visible("minutes ready {caption}")
    expect tab.has_text(css("#skills"), "within 14 days of {in_grid}, or shaky and within 7.")
  }
}

test "a card doesn't call a dancer rusty two days after a sharp run" {
  tab = open_tab("/")
  edit_show(tab, "Date", "2027-03-15")
  expect problems(tab, "cleaning")[0] == "Lerato will be rusty on Door by the show."
}

test "renaming the show doesn't put back a date that another tab has changed" {
  (tab, other) = (open_tab("/"), open_tab("/"))
  tab.click("Edit show")
  edit_show(other, "Date", "2027-03-12")

  tab.type("Name", "Street Jam")
  tab.click("Save show")
  expect other.is_visible("Friday, Mar 12 · in 11 days")
  expect tab.is_visible(refusal)
}
