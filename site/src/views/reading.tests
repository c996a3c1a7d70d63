// Reads the page back, for the page tests. They all start from the crew in sample.stet.
import test_tabs { BrowserTab, css }
import ../rules/board
import ../rules/logbook { Rehearsal }

pub fn column(tab: BrowserTab, stage: Str) -> List<Text> { tab.texts(css("#stage-{stage} h3")) }

pub fn cast(tab: BrowserTab, routine: Str) -> List<Text> {
  tab.texts(css(".stages [aria-label='Cast of {routine}'] .who"))
}

pub fn problems(tab: BrowserTab, stage: Str) -> List<Text> {
  tab.texts(css("#stage-{stage} .problems li"))
}

pub fn planned(tab: BrowserTab) -> List<Text> { tab.texts(css(".practices h3")) }

pub fn ready_total(tab: BrowserTab) -> Text { tab.texts(css("#ready-total")).join("") }

pub fn saved_log(tab: BrowserTab) -> List<Rehearsal> {
  saved = board.from_backup(tab.stored(:local, "readiness-board") else "")
  saved?.log else panic("no board is saved")
}
