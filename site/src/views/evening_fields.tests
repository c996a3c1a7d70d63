import json
import test_tabs { BrowserTab, css, open_blank_tab, open_tab }
import ../helpers/acting { book, click_each }
import ../helpers/reading { planned, planned_total, ready_total }
import ../helpers/storing { saved_board, store }
import ../rules/evening { Minutes }

with test_tabs

const in_the_show: List<Text> = ["Thabo", "Lerato", "Sipho", "Naledi", "Kagiso", "Zanele"]

fn without_naledi() -> BrowserTab {
  tab = open_tab("/")
  tab.click("Naledi can come")
  tab
}

fn log_two_hats(tab: BrowserTab, date: Str) {
  click_each(tab, ["Log a rehearsal", "Add Two Hats"])
  tab.type("Date", date)
  tab.click("Save rehearsal")
}

test "logging the plan ticks everyone again, and one Undo takes back both" {
  tab = without_naledi()
  click_each(tab, ["Log this rehearsal", "Save rehearsal"])
  expect ready_total(tab) == "15:35" and in_the_show.all(name => tab.is_checked("{name} can come"))
  expect planned(tab) == ["Kwaito Sunday"] and planned_total(tab) == "18:35"
  expect tab.is_visible("Uses 25 of your 90 minutes")

  tab.click("Logbook")
  expect tab.texts(css(".day"))[0] == "Mar 1, 2027"
  expect tab.texts(css(".came"))[0] == "Thabo, Lerato, Sipho, Kagiso, Zanele"
  click_each(tab, ["Board", "Log a rehearsal"])
  expect in_the_show.all(name => tab.is_checked("{name} came"))

  click_each(tab, ["Cancel", "Undo"])
  expect ready_total(tab) == "8:05" and not tab.is_checked("Naledi can come")
  expect planned_total(tab) == "15:35"
  expect tab.is_visible("Uses 70 of your 90 minutes")
}

test "a late entry or a correction leaves the ticks, but a second one for the last day doesn't" {
  tab = without_naledi()
  tab.click("Log this rehearsal")
  tab.type("Date", "2027-02-26")
  tab.click("Save rehearsal")
  expect not tab.is_checked("Naledi can come")

  click_each(tab, ["Logbook", "Correct Feb 27, 2027"])
  tab.type("Note", "Short night")
  click_each(tab, ["Save rehearsal", "Board"])
  expect not tab.is_checked("Naledi can come")

  log_two_hats(tab, "2027-02-27")
  expect tab.is_checked("Naledi can come")
}

test "a dancer who is out of the show is ticked again too, and stays out of it" {
  tab = without_naledi()
  tab.click("Naledi is in the show")
  log_two_hats(tab, "2027-03-01")
  expect not tab.is_checked("Naledi is in the show")
  tab.click("Naledi is in the show")
  expect tab.is_checked("Naledi can come")
}

test "canceling the form or deleting a rehearsal leaves the ticks" {
  tab = without_naledi()
  click_each(tab, [
    "Log this rehearsal",
    "Cancel",
    "Logbook",
    "Delete Feb 27, 2027",
    "Delete",
    "Board",
  ])

  expect not tab.is_checked("Naledi can come")
}

const slider = "Minutes in the hall"

type Hand = finger | mouse

fn open_for(hand: Hand) -> BrowserTab {
  tab = open_blank_tab()
  if hand == :finger { tab.add_touch_screen() }
  tab.visit("/")
  tab
}

// The middle of the thumb when it's at this many minutes.
fn thumb_at(tab: BrowserTab, minutes: Int) -> (F64, F64) {
  (box, thumb) = (tab.bounding_box(slider), 16.0)
  (thumb / 2.0 + (box.width - thumb) * F64(minutes - 15) / 225.0, box.height / 2.0)
}

// What the slider and its number show.
fn shown(tab: BrowserTab) -> Int {
  expect tab.texts(css("#hall-minutes")) == ["{tab.value(slider)} min"]
  tab.value(slider).to_int() else panic("a slider holds a number")
}

// Takes the thumb through these minutes, and keeps hold of it.
fn hold(tab: BrowserTab, hand: Hand, stops: [Int]) {
  (x, y) = thumb_at(tab, shown(tab))
  if hand == :finger {
    tab.finger_down(slider, x, y)
  } else {
    tab.point_at(slider, x, y)
    tab.pointer_down()
  }

  for minutes in stops { slide(tab, hand, minutes) }
}

fn slide(tab: BrowserTab, hand: Hand, minutes: Int) {
  (x, y) = thumb_at(tab, minutes)
  if hand == :finger { tab.finger_move(slider, x, y) } else { tab.point_at(slider, x, y) }
  expect shown(tab) == minutes
}

fn let_go(tab: BrowserTab, hand: Hand) {
  if hand == :finger { tab.finger_up() } else { tab.pointer_up() }
}

fn drag(tab: BrowserTab, hand: Hand, stops: [Int]) {
  hold(tab, hand, stops)
  let_go(tab, hand)
}

test "once a booking is logged, a slider that was dragged away and back has the panel's time" {
  tab = open_for(:finger)
  tab.click("Run-up")
  book(tab, "2027-03-01", minutes: 150)
  tab.click("Board")
  drag(tab, :finger, [60, 150])
  for target in ["Log this rehearsal", "Save rehearsal"] { tab.tap(target) }
  expect ready_total(tab) == "18:35" and shown(tab) == 90
}

test "Undo moves a slider that was dragged away and back" {
  set_time_limit(120s)
  (hand, is_tapped) = each((Hand.finger, true), (Hand.finger, false), (Hand.mouse, false))
  tab = open_for(hand)
  drag(tab, hand, [200])
  drag(tab, hand, [100, 200])
  if is_tapped { tab.tap("Undo") } else { tab.press("ctrl+z") }
  expect shown(tab) == 90 and tab.is_visible("Uses 80 of your 90 minutes")
}

fn set_elsewhere(tab: BrowserTab, minutes: Minutes) {
  var changed = saved_board(tab)
  changed.evening.minutes = minutes
  store(tab, json.encode(changed))
}

test "however a drag ends, the slider then has the plan's minutes, and follows them" {
  set_time_limit(240s)
  (hand, is_cut_off) = each((Hand.mouse, false), (Hand.finger, false), (Hand.finger, true))
  (end, is_changed_meanwhile) = (each(90, 120, 200), each(false, true))
  tab = open_for(hand)
  tab.click("Zanele can come")
  hold(tab, hand, [160])
  if is_changed_meanwhile { set_elsewhere(tab, 120) }
  slide(tab, hand, end)
  if is_cut_off { tab.cancel_touch() } else { let_go(tab, hand) }
  expect shown(tab) == saved_board(tab).evening.minutes and shown(tab) == end
  expect tab.has_text(css(".payoff small"), "of your {end} minutes")

  set_elsewhere(tab, 45)
  expect shown(tab) == 45 and tab.has_text(css(".payoff small"), "of your 45 minutes")
}

test "a drag in the booking's form is saved with it" {
  hand = each(Hand.all)
  tab = open_for(hand)
  click_each(tab, ["Run-up", "Book an evening"])
  tab.type("Date", "2027-03-02")
  drag(tab, hand, [200, 150])
  tab.click("Save evening")
  expect tab.texts(css(".terms")) == ["150 min, everyone can come"]
}

test "a finger that slants off the slider and back leaves it following the evening" {
  set_time_limit(120s)
  tab = open_for(:finger)
  tab.click("Zanele can come")
  (x, y) = thumb_at(tab, 90)
  tab.finger_down(slider, x, y)
  tab.finger_move(slider, x + 80.0, y - each(70.0, 80.0, 200.0))
  tab.finger_move(slider, x, y)
  tab.finger_up()
  expect shown(tab) == saved_board(tab).evening.minutes
  set_elsewhere(tab, 45)
  expect shown(tab) == 45
}
