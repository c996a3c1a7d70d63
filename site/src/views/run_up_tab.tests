import random
import test_tabs { BrowserTab, css, open_tab, wait }
import ../helpers/acting {
  book, choose_file, click_each, download_from, edit_show, put_first, run_up_of, set_break,
}
import ../helpers/reading { evening, left_out, panel, promise, ready_total }
import ../helpers/storing { open_with, saved_board, saved_log }
import ../rules/crew { clock_text }
import ../rules/fixtures { march }
import ../rules/twists { Slot, Twist, twisted_sample }
import ../sample

with test_tabs

fn log_tonight(tab: BrowserTab) {
  click_each(tab, ["Board", "Log this rehearsal", "Save rehearsal", "Run-up"])
}

const first_night: List<Text> = [
  "S’parapara",
  "10 min Naledi brushes up Heel",
  "10 min 2 run-throughs",
  "Taxi Rank",
  "25 min Sipho learns Driver",
  "10 min 2 run-throughs",
  "Kwaito Sunday",
  "10 min Kagiso brushes up Anchor",
  "15 min 5 run-throughs, then on to Ready",
  "All Stars Finale",
  "10 min Sipho brushes up Left",
  "Uses 90 of your 90 minutes",
]

fn expect_finale_on_march_3_and_4(tab: BrowserTab) {
  expect evening(tab, 3) == [
    "All Stars Finale",
    "25 min Lerato learns Flip",
    "25 min Kagiso learns Right",
    "10 min Naledi brushes up Spin",
    "10 min Thabo brushes up Lead",
    "Uses 70 of your 90 minutes",
  ]
  expect evening(tab, 4) == [
    "All Stars Finale",
    "50 min 10 run-throughs, then on to Ready",
    "Uses 50 of your 90 minutes",
  ]
  expect promise(tab) == "23:35" and left_out(tab).is_empty()
}

fn expect_three_evenings(tab: BrowserTab) {
  expect evening(tab, 1) == first_night and ready_total(tab) == "8:05"
  expect_finale_on_march_3_and_4(tab)
}

test "three evenings get the finale ready, and are the same after a reload or a restore" {
  tab = open_tab("/")
  tab.click("Run-up")
  for date in ["2027-03-01", "2027-03-03", "2027-03-04"] { book(tab, date) }
  expect_three_evenings(tab)
  expect tab.is_visible("3:35 more than the 20-minute slot")
  expect tab.texts(css("[data-date='2027-03-04'] .runners"))
    == ["with Sipho, Naledi, Thabo, Lerato and Kagiso"]
  tab.reload()
  tab.click("Run-up")
  expect_three_evenings(tab)

  phone = open_tab("/", browser: "phone")
  choose_file(phone, download_from(tab))
  click_each(phone, ["Replace", "Run-up"])
  expect_three_evenings(phone)
}

test "logging each evening on its day leaves the rest as they were, and keeps the promise" {
  tab = run_up_of([1, 3, 4])
  log_tonight(tab)
  expect ready_total(tab) == "18:35" and evening(tab, 1).is_empty()
  expect_finale_on_march_3_and_4(tab)
  tab.click("Undo")
  expect_three_evenings(tab)
  tab.click("Redo")

  for days in [2, 1] {
    wait(24h * days)
    log_tonight(tab)
  }

  wait(24h)
  expect tab.is_visible("Friday, Mar 5 · today") and ready_total(tab) == "23:35"
  expect promise(tab) == "23:35" and tab.count(css(".evening")) == 0
}

test "putting the finale first gets it ready in two evenings" {
  tab = run_up_of([1, 3])
  expect evening(tab, 1) == first_night
  expect evening(tab, 3) == [
    "Nothing fits. The shortest practice takes 120 minutes, and the last evening has no starts.",
  ]
  expect promise(tab) == "18:35"
    and tab.texts(css("#promise-gap")) == ["1:25 short of the 20-minute slot"]
  expect left_out(tab) == ["All Stars Finale (+5:00) still needs 120 min"]

  put_first(tab, "All Stars Finale")
  tonight = evening(tab, 1)
  expect tonight == [
    "All Stars Finale",
    "25 min Lerato learns Flip",
    "25 min Kagiso learns Right",
    "10 min Sipho brushes up Left",
    "10 min Naledi brushes up Spin",
    "10 min Thabo brushes up Lead",
    "Kwaito Sunday",
    "10 min Kagiso brushes up Anchor",
    "Uses 90 of your 90 minutes",
  ]
  expect evening(tab, 3) == [
    "All Stars Finale",
    "50 min 10 run-throughs, then on to Ready",
    "S’parapara",
    "10 min Naledi brushes up Heel",
    "10 min 2 run-throughs",
    "Kwaito Sunday",
    "15 min 5 run-throughs, then on to Ready",
    "Uses 85 of your 90 minutes",
  ]
  expect promise(tab) == "20:15" and left_out(tab) == ["Taxi Rank (+3:20) still needs 35 min"]

  tab.click("Board")
  expect panel(tab) == tonight
  log_tonight(tab)
  expect ready_total(tab) == "8:05" and promise(tab) == "20:15"
}

test "each evening has its own time and ticks, and so has the panel" {
  tab = run_up_of([])
  book(tab, "2027-03-02", without: "Naledi")
  book(tab, "2027-03-04", minutes: 30)
  expect evening(tab, 2) == [
    "S’parapara",
    "25 min Zanele learns Heel",
    "10 min 2 run-throughs",
    "Taxi Rank",
    "25 min Sipho learns Driver",
    "10 min 2 run-throughs",
    "Kwaito Sunday",
    "10 min Zanele brushes up Echo",
    "10 min Kagiso brushes up Anchor",
    "Uses 90 of your 90 minutes",
  ]
  expect evening(tab, 4)
    == ["Kwaito Sunday", "15 min 5 run-throughs, then on to Ready", "Uses 15 of your 30 minutes"]
  expect promise(tab) == "18:35"

  tab.click("Board")
  expect tab.count(css(".proposal input:checked")) == 6
    and tab.is_visible("Uses 80 of your 90 minutes")
  log_tonight(tab)
  tab.click("Change Mar 2, 2027")
  expect not tab.is_checked("Naledi can come")
}

fn routines_on(tab: BrowserTab, day: Int) -> List<(Text, Int)> {
  var totals = List<(Text, Int)>()
  for line in evening(tab, day) {
    if line.cut(' ').0.to_int() is some(minutes) {
      totals[totals.size - 1].1 += minutes
    } else if not line.starts_with("Uses") {
      totals.push((line, 0))
    }
  }

  totals
}

test "the promise judges parts on the day of a far-off show" {
  tab = run_up_of([])
  edit_show(tab, "Date", "2027-03-22")
  expect promise(tab) == "0:00" and ready_total(tab) == "8:05"
  book(tab, "2027-03-07")
  expect routines_on(tab, 7) == [("S’parapara", 20), ("Taxi Rank", 65)] and promise(tab) == "0:00"
  expect tab.is_visible("These runs will be rusty again by the show.")

  tab.click("Change Mar 7, 2027")
  tab.type("Date", "2027-03-08")
  tab.click("Save evening")
  expect routines_on(tab, 8) == [("Staff Rider", 50), ("Dice Game", 40)] and promise(tab) == "6:15"
  expect not tab.is_visible("These runs will be rusty again by the show.")
}

test "over three weeks, the first routine is finished early and brushed up for the show" {
  days = [2, 4, 9, 11, 16, 18]
  tab = run_up_of(days, show: 22)
  put_first(tab, "All Stars Finale")
  expect days.map(day => routines_on(tab, day).sum(it => it.1)) == [80, 80, 85, 90, 90, 80]
  expect routines_on(tab, 4)[0] == ("All Stars Finale", 50)
  expect routines_on(tab, 9)[0] == ("All Stars Finale", 60) and promise(tab) == "23:35"

  put_first(tab, "No routine")
  expect promise(tab) == "18:35"
    and left_out(tab) == ["All Stars Finale (+5:00) still needs 100 min"]
}

test "the plan follows the show's date, and keeps the evenings that it can't use" {
  tab = run_up_of([1, 3, 4])
  edit_show(tab, "Date", "2027-03-03")
  expect tab.texts(css(".evening:has(> header .tag) > header :is(h3, .tag)"))
    == ["Thu, Mar 4", "after the show"]
  expect evening(tab, 4) == ["Not planned. Move it, or move the show."]
  expect evening(tab, 3) == [
    "Nothing fits. The shortest practice takes 110 minutes, and the last evening has no starts.",
  ]
  expect promise(tab) == "18:35"
    and left_out(tab) == ["All Stars Finale (+5:00) still needs 110 min"]

  edit_show(tab, "Date", "2027-02-28")
  expect tab.has_text(css(".outlook"), "The show on Feb 28, 2027 is over. Give the next one a date")
  expect tab.count(css("#promise, .step")) == 0 and tab.count(css(".evening .tag")) == 3

  edit_show(tab, "Date", "")
  expect tab.is_visible("Give the show a date, and your evenings will be planned.")
  expect evening(tab, 1) == ["Not planned until the show has a date."] and promise(tab) == ""

  tab.click("Set the show’s date")
  tab.type("Date", "2027-03-05")
  tab.click("Save show")
  expect_three_evenings(tab)
}

test "the plan follows the lineup, and leaves the log alone" {
  tab = run_up_of([1, 3])
  for name in ["Kagiso", "Zanele"] { tab.click("{name} is in the show") }
  expect routines_on(tab, 1) == [("Kwaito Sunday", 40), ("Dice Game", 45)]
  expect routines_on(tab, 3) == [("Taxi Rank", 60)] and promise(tab) == "14:25"
  expect left_out(tab)
    == ["S’parapara (+4:10) needs 5 in the show", "All Stars Finale (+5:00) needs 5 in the show"]
  expect saved_log(tab) == sample.crew(march(1)).log
}

test "the first routine is saved, goes when it's dropped, and comes back with Undo" {
  tab = run_up_of([1, 3])
  put_first(tab, "All Stars Finale")
  tab.reload()
  click_each(tab, ["Open All Stars Finale", "Drop", "Drop it", "Run-up"])
  expect saved_board(tab).first_routine is none and tab.value(css(".outlook select")) == ""
  expect evening(tab, 3) == ["Every routine is ready. Sharp sharp!"]
  tab.click("Undo")
  expect promise(tab) == "20:15"
}

// A day takes too long for hundreds of generated run-ups, so this draws a few. Sharp runs last
// four days, so the show is far off for the first evenings. The last three have a water break.
test "whatever is booked, each night's panel has the run-up's steps, and the promise is kept" {
  set_time_limit(120s)
  seed = each(0..9)
  var rng = random.new(seed)
  var changes: List<Twist> = [:stay_fresh(4), :move_show(6), :put_first(rng.below(7))]
  if seed >= 6 { changes.push(:set_break(10 * (seed - 5))) }
  for day in 0..7 {
    if rng.below(4) == 0 { continue }
    changes.push(:book(Slot { day, fives: 3 + rng.below(30), missing: rng.below(7) }))
  }

  tab = open_with(twisted_sample(changes))
  tab.click("Run-up")
  (promised, nights) = (promise(tab), List.filled_by(7, at => evening(tab, 1 + at)))
  expect promised != clock_text(0)
  for at, steps in nights {
    if at > 0 { wait(24h) }
    if steps.size < 2 { continue }
    tab.click("Board")
    shown = panel(tab)
    expect shown[..shown.size - 1] == steps[..steps.size - 1]
      and steps[steps.size - 1].starts_with(shown[shown.size - 1])
    log_tonight(tab)
    expect promise(tab) == promised
  }

  expect tab.is_visible("Sunday, Mar 7 · today") and ready_total(tab) == promised
}

test "a full run-up fits a small phone" {
  tab = run_up_of([1, 3, 4])
  tab.resize(340, 700)
  edit_show(tab, "Date", "2027-03-03")
  expect not tab.overflows_horizontally(css("html"))
  tab.click("Change Mar 3, 2027")
  expect not tab.overflows_horizontally(css("dialog"))
}

test "an evening's heading has its year only if that isn't this one" {
  tab = run_up_of([])
  edit_show(tab, "Date", "2028-01-08")
  for date in ["2027-12-30", "2028-01-04"] { book(tab, date) }
  expect tab.texts(css(".evening > header h3")) == ["Thu, Dec 30", "Tue, Jan 4, 2028"]
}
