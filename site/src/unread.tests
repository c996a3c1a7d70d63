import json
import random
import test_tabs { BrowserTab, css, open_tab }
import ./helpers/acting { backup_menu, click_each }
import ./helpers/reading { offered, ready_total }
import ./helpers/storing { open_with_text, storage_key, store }
import ./rules/fixtures { march }
import ./sample

with test_tabs

fn discard(tab: BrowserTab) { click_each(tab, ["Discard it", "Discard"]) }

test "a board that can't be read is offered through a change and a reload, until it's discarded" {
  whole = json.encode(sample.crew(march(1)))
  shortened = whole[..whole.size - 20]
  tab = open_with_text(shortened)
  expect ready_total(tab) == "8:05" and tab.has_text(css("main > .alert"), "can’t be read")
  tab.click("Bongani is in the show")
  tab.reload()
  expect ready_total(tab) == "15:35" and offered(tab) == shortened

  click_each(tab, ["Discard it", "Cancel"])
  expect offered(tab) == shortened
  discard(tab)
  expect offered(tab) is none and ready_total(tab) == "15:35"
  tab.reload()
  expect offered(tab) is none and ready_total(tab) == "15:35"
}

test "the warning outlasts a new board, and doesn't call that the sample" {
  tab = open_with_text("not a board")
  click_each(tab, ["Start your own", "Replace"])
  expect offered(tab) == "not a board" and not tab.has_text(css("main > .alert"), "sample")
}

// An earlier build kept every one, each under the next of these keys.
test "of the boards that were already set aside, the latest is offered, and one yes ends it" {
  count = each(1, 2, 11)
  tab = open_tab("/")
  tab.store(:local, "{storage_key}.unread", "board 1")
  for at in 2..=count { tab.store(:local, "{storage_key}.unread.{at}", "board {at}") }

  tab.reload()
  expect offered(tab) == "board {count}"
  discard(tab)
  tab.reload()
  expect offered(tab) is none
}

test "the latest is offered even if the same text has turned up before" {
  tab = open_tab("/")
  for text in ["first", "second", "first"] {
    store(tab, text)
    expect offered(tab) == text
    tab.click("Bongani is in the show")
    expect offered(tab) == text
  }
}

test "a board is still offered after a save that changes nothing, or that fails" {
  tab = open_tab("/")
  tab.click("Bongani is in the show")
  (is_heard, is_full, stage) = (each(true, false), each(true, false), each("Ready", "Cleaning"))
  store(tab, "not a board", is_heard: is_heard)
  tab.set_storage_full(is_full)
  click_each(tab, ["Open Two Hats", "Mark as {stage}", "Close"])
  expect offered(tab) == "not a board"
}

test "a yes doesn't discard a newer board than the one that it was asked about" {
  tab = open_with_text("first")
  tab.click("Discard it")
  store(tab, "second", is_heard: each(true, false))
  tab.click("Discard")
  expect offered(tab) == "second"
  expect tab.is_visible("The board has changed in another tab, so nothing was removed.")
}

test "a yes keeps what another tab has saved meanwhile, and ends the warning in both" {
  (tab, other) = (open_with_text("not a board"), open_tab("/"))
  tab.click("Discard it")
  other.click("Bongani is in the show")
  expect offered(other) == "not a board"
  tab.click("Discard")
  expect offered(tab) is none and offered(other) is none
  tab.reload()
  expect ready_total(tab) == "15:35"
}

// A browser has room for about 5 MB. Taking a measurement moves the test to a real one.
test "a board that's too large to set aside is kept, and discarding it saves the one on show" {
  large = "x".repeat(3_000_000)
  tab = open_with_text(large)
  tab.resize(340, 700)
  expect not tab.overflows_horizontally(css("html"))
  tab.click("Bongani is in the show")
  expect offered(tab) == large
  discard(tab)
  tab.reload()
  expect offered(tab) is none and ready_total(tab) == "15:35"
}

const damaged: List<Text> = ["", `{"dancers":[{"id":1,"name":"S’pho`, "\u{feff} \{\}\r\n"]

// The page hears of damage at once, or only finds it when it next saves or loads.
type Step =
  | damage_heard
  | damage_then_save
  | damage_then_load
  | tick
  | undo
  | replace
  | reload
  | fill_or_free_storage
  | no
  | yes

// A step takes too long for hundreds of generated sessions, so this draws a few long ones.
test "whatever is done, the latest unreadable board is offered exactly, until a yes" {
  set_time_limit(120s)
  var rng = random.new(each(0..6))
  tab = open_tab("/")
  var latest: Text? = none
  var is_full = false
  for _ in 0..40 {
    step = Step.all[rng.below(Step.all.size)]
    match step {
      :damage_heard | :damage_then_save | :damage_then_load => if not is_full {
        latest = rng.choice(damaged)
        tab.store(:local, storage_key, latest, is_heard: step == :damage_heard)
        if step == :damage_then_save { tab.click("Thabo is in the show") }
        if step == :damage_then_load { tab.reload() }
      }
      :tick => tab.click("Bongani is in the show")
      :undo => if tab.is_enabled("Undo") { tab.click("Undo") }
      :replace => click_each(tab, [backup_menu(), "Load the sample crew", "Replace"])
      :reload => tab.reload()
      :fill_or_free_storage => {
        is_full = not is_full
        tab.set_storage_full(is_full)
      }
      :no => if latest is not none { click_each(tab, ["Discard it", "Cancel"]) }
      :yes => if latest is not none {
        before = (tab.texts(css(".stages")), tab.is_enabled("Undo"))
        discard(tab)
        expect (tab.texts(css(".stages")), tab.is_enabled("Undo")) == before
        latest = none
      }
    }

    expect offered(tab) == latest
  }
}
