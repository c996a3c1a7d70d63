import test_tabs { BrowserTab, css, open_tab }
import ../helpers/acting {
  book, choose_file, click_each, download_from, put_first, run_up_of, set_break, set_minutes,
}
import ../helpers/reading {
  evening, left_out, panel, planned, planned_total, promise, ready_total, waiting,
}
import ../helpers/storing { saved_log }

with test_tabs

fn sample_with(break_minutes: Int, hall_minutes: Int) -> BrowserTab {
  tab = open_tab("/")
  set_break(tab, break_minutes)
  set_minutes(tab, hall_minutes)
  tab
}

const three_routines: List<Text> = [
  "S’parapara",
  "10 min Naledi brushes up Heel",
  "10 min 2 run-throughs",
  "Taxi Rank",
  "25 min Sipho learns Driver",
  "10 min Water break",
  "10 min 2 run-throughs",
  "Kwaito Sunday",
  "10 min Kagiso brushes up Anchor",
  "15 min 5 run-throughs, then on to Ready",
  "Uses 90 of your 120 minutes",
]

fn expect_three_routines(tab: BrowserTab) {
  expect panel(tab) == three_routines and planned_total(tab) == "18:35"
  expect waiting(tab) == ["All Stars Finale (+5:00) needs 130 min"]
}

test "a long plan has a water break, through a reload, a restore and an Undo" {
  tab = sample_with(10, 120)
  expect_three_routines(tab)
  tab.reload()
  expect_three_routines(tab)

  phone = open_tab("/", browser: "phone")
  choose_file(phone, download_from(tab))
  phone.click("Replace")
  expect_three_routines(phone)

  set_break(tab, 0)
  expect panel(tab) == three_routines[..5] + three_routines[6..10] + ["Uses 80 of your 120 minutes"]
  tab.click("Undo")
  expect_three_routines(tab)
}

test "a plan of just 60 minutes has no break" {
  tab = sample_with(10, 75)
  for name in ["Kagiso", "Zanele"] { tab.click("{name} is in the show") }
  expect planned(tab) == ["Taxi Rank"] and tab.is_visible("Uses 60 of your 75 minutes")
  expect not tab.has_text(css(".proposal"), "Water break")
}

test "of two gaps that are as near the middle, the break takes the earlier" {
  tab = sample_with(15, 240)
  expect planned(tab) == ["All Stars Finale", "S’parapara", "Taxi Rank", "Kwaito Sunday"]
  expect panel(tab)[5..8] == [
    "25 min Kagiso learns Right",
    "15 min Water break",
    "50 min 10 run-throughs, then on to Ready",
  ]
  expect tab.is_visible("Uses 225 of your 240 minutes") and planned_total(tab) == "23:35"
  expect tab.count(css(".water-break")) == 1
}

test "a booked evening has its break in both places, and is logged without it" {
  tab = run_up_of([])
  set_break(tab, 10)
  book(tab, "2027-03-01", minutes: 120)
  expect evening(tab, 1) == three_routines and promise(tab) == "18:35"
  tab.click("Board")
  expect panel(tab) == three_routines

  tab.click("Log this rehearsal")
  expect not tab.texts(css("dialog")).join("").lower_ascii().contains("break")
  tab.click("Save rehearsal")
  expect ready_total(tab) == "18:35"
  expect saved_log(tab)[4].runs.size == 12 and saved_log(tab)[4].note == ""
  tab.click("Logbook")
  expect not tab.screen().lower_ascii().contains("break")
}

test "a start can have a break, and so can a plan of one step" {
  tab = sample_with(10, 120)
  click_each(tab, ["Log this rehearsal", "Save rehearsal", "Run-up"])
  book(tab, "2027-03-03", minutes: 120)
  book(tab, "2027-03-04", minutes: 90)
  expect evening(tab, 3) == [
    "All Stars Finale",
    "25 min Lerato learns Flip",
    "25 min Kagiso learns Right",
    "10 min Water break",
    "10 min Sipho brushes up Left",
    "10 min Naledi brushes up Spin",
    "10 min Thabo brushes up Lead",
    "Uses 90 of your 120 minutes",
  ]
  expect evening(tab, 4) == [
    "All Stars Finale",
    "50 min 10 run-throughs, then on to Ready",
    "Uses 50 of your 90 minutes",
  ]
  expect promise(tab) == "23:35"

  click_each(tab, ["Board", "Open All Stars Finale", "Edit"])
  tab.type("Length (m:ss)", "7:00")
  tab.click("Save routine")
  tab.press("escape")
  tab.click("Run-up")
  expect evening(tab, 4) == [
    "All Stars Finale",
    "70 min 10 run-throughs, then on to Ready",
    "10 min Water break",
    "Uses 80 of your 90 minutes",
  ]
  expect promise(tab) == "25:35"
}

test "the middle goes by the order shown, where the first routine's start leads" {
  tab = run_up_of([3])
  set_break(tab, 10)
  put_first(tab, "All Stars Finale")
  book(tab, "2027-03-01", minutes: 120)
  expect evening(tab, 1) == [
    "All Stars Finale",
    "25 min Lerato learns Flip",
    "25 min Kagiso learns Right",
    "10 min Water break",
    "10 min Sipho brushes up Left",
    "10 min Naledi brushes up Spin",
    "10 min Thabo brushes up Lead",
    "S’parapara",
    "10 min Naledi brushes up Heel",
    "10 min 2 run-throughs",
    "Kwaito Sunday",
    "10 min Kagiso brushes up Anchor",
    "Uses 120 of your 120 minutes",
  ]
}

test "a practice that would fit but for its break is left out, and the plan says why" {
  tab = sample_with(10, 125)
  click_each(tab, ["Log this rehearsal", "Save rehearsal"])
  expect tab.is_visible("Nothing fits. The shortest practice takes 130 minutes.")
  why = "Nothing fits. The shortest practice takes 130 minutes plus a 10-minute water break"
  set_minutes(tab, 130)
  expect tab.is_visible("{why}.")
  expect waiting(tab) == ["All Stars Finale (+5:00) needs 130 min"]
  set_minutes(tab, 140)
  expect tab.is_visible("Uses 140 of your 140 minutes")

  tab.click("Run-up")
  book(tab, "2027-03-03", minutes: 135)
  expect evening(tab, 3) == ["{why}, and the last evening has no starts."]
  expect left_out(tab) == ["All Stars Finale (+5:00) still needs 130 min"]
}
