// Does what a captain would, for the page tests.
import test_tabs { BrowserTab, css }
import ../rules/fixtures { booked }
import ./storing { open_with }

pub fn click_each(tab: BrowserTab, targets: [Text]) {
  for target in targets { tab.click(target) }
}

pub fn set_minutes(tab: BrowserTab, minutes: Int) {
  tab.type("Minutes in the hall", "{minutes}")
  tab.press("tab")
}

pub fn edit_show(tab: BrowserTab, field: Str, text: Str) {
  tab.click("Edit show")
  tab.type(field, text)
  tab.click("Save show")
}

pub fn set_break(tab: BrowserTab, minutes: Int) { edit_show(tab, "Water break", "{minutes}") }

pub fn add_routine(tab: BrowserTab, name: Str) {
  tab.click("New routine")
  tab.type("Name", name)
  tab.click("Save routine")
}

pub fn add_dancer(tab: BrowserTab, name: Str) {
  tab.click("Crew")
  tab.type("New dancer’s name", name)
  tab.click("Add dancer")
}

pub fn run_up_of(days: [Int], show: Int = 5) -> BrowserTab {
  tab = open_with(booked(days, show))
  tab.click("Run-up")
  tab
}

pub fn book(tab: BrowserTab, date: Str, minutes: Int? = none, without: Str? = none) {
  tab.click("Book an evening")
  tab.type("Date", date)
  if minutes is some(length) { tab.type("Minutes in the hall", "{length}") }
  if without is some(name) { tab.click("{name} can come") }
  tab.click("Save evening")
}

pub fn put_first(tab: BrowserTab, routine: Str) { tab.type(css(".outlook select"), routine) }

pub fn backup_menu() -> Text { css("button[aria-label=Backup]") }

pub fn download_from(tab: BrowserTab) -> Text {
  tab.click(backup_menu())
  tab.click("Download a backup")
  tab.downloads()[0].text()
}

pub fn choose_file(tab: BrowserTab, text: Str) {
  tab.add_file("backup.json", "application/json", text.bytes)
  tab.click(backup_menu())
  tab.type(css("input[type=file]"), "backup.json")
}
