// Reads the page back, for the page tests. They all start from the crew in sample.stet.
import test_tabs { BrowserTab, becomes_true, css }
import ../rules/fixtures { march }

pub const refusal = "The board has changed in another tab, so this can no longer be saved."

pub fn column(tab: BrowserTab, stage: Str) -> List<Text> { tab.texts(css("#stage-{stage} h3")) }

pub fn cast(tab: BrowserTab, routine: Str) -> List<Text> {
  tab.texts(css(".stages [aria-label='Cast of {routine}'] .who"))
}

pub fn problems(tab: BrowserTab, stage: Str) -> List<Text> {
  tab.texts(css("#stage-{stage} .problems li"))
}

pub fn planned(tab: BrowserTab) -> List<Text> { tab.texts(css(".practices h3")) }

pub fn ready_total(tab: BrowserTab) -> Text { tab.texts(css("#ready-total")).join("") }

// The routines and steps in "Next rehearsal", and the minutes that they use.
pub fn panel(tab: BrowserTab) -> List<Text> {
  tab.texts(css(".proposal :is(.practices h3, .step, .payoff small)"))
}

pub fn planned_total(tab: BrowserTab) -> Text { tab.texts(css("#planned-total")).join("") }

pub fn waiting(tab: BrowserTab) -> List<Text> { tab.texts(css(".waiting p")) }

// What the Run-up tab shows for that day of March, below its date and who can come.
pub fn evening(tab: BrowserTab, day: Int) -> List<Text> {
  tab.texts(css("[data-date='{march(day)}'] :is(.practices h3, .step, .outcome)"))
}

pub fn promise(tab: BrowserTab) -> Text { tab.texts(css("#promise")).join("") }

pub fn left_out(tab: BrowserTab) -> List<Text> { tab.texts(css(".left-out p")) }

// What the warning about an unreadable board downloads, or none if there's no warning.
pub fn offered(tab: BrowserTab) -> Text? {
  if tab.count(css("main > .alert")) == 0 { return none }
  before = tab.downloads().size
  tab.click("Download it")

  // A browser only starts so many downloads a second.
  expect becomes_true(2s, () => tab.downloads().size > before)
  tab.downloads()[before].text()
}
