import json
import test_tabs { BrowserTab, css, open_tab }
import ../helpers/acting { book, click_each, set_minutes }
import ../helpers/reading { planned, planned_total, ready_total, waiting }
import ../helpers/storing { open_with, saved_board, store }
import ../rules/fixtures { booked, march }

with test_tabs

test "the plan lists each step, and totals what would be ready" {
  tab = open_tab("/")
  expect planned(tab) == ["S’parapara", "Taxi Rank", "Kwaito Sunday"]
  expect tab.texts(css(".practices li:has(.tag) h3")) == ["S’parapara"]
  expect tab.texts(css(".gain")) == ["+4:10", "+3:20", "+3:00"]
  expect tab.texts(css(".step")) == [
    "10 min Naledi brushes up Heel",
    "10 min 2 run-throughs",
    "25 min Sipho learns Driver",
    "10 min 2 run-throughs",
    "10 min Kagiso brushes up Anchor",
    "15 min 5 run-throughs, then on to Ready",
  ]
  expect tab.is_visible("Uses 80 of your 90 minutes")
  expect planned_total(tab) == "18:35"
  expect waiting(tab) == ["All Stars Finale (+5:00) needs 130 min"]
}

test "a shorter evening gets the best plan that fits" {
  tab = open_tab("/")
  set_minutes(tab, 55)
  expect planned(tab) == ["S’parapara", "Taxi Rank"]
  set_minutes(tab, 50)
  expect planned(tab) == ["S’parapara", "Kwaito Sunday"]
  set_minutes(tab, 15)
  expect tab.is_visible("Nothing fits. The shortest practice takes 20 minutes.")
  tab.click("Undo")
  expect tab.texts(css("#hall-minutes")) == ["50 min"]
}

test "the plan works around a dancer who can't come, and leaves them in the show" {
  tab = open_tab("/")
  tab.click("Naledi can come")
  expect tab.texts(css(".step"))[0] == "25 min Zanele learns Heel"
  tab.click("Zanele can come")
  expect waiting(tab).has("S’parapara (+4:10) needs Naledi to come")
  expect ready_total(tab) == "8:05"
}

test "no practice makes up for too few dancers" {
  tab = open_tab("/")
  tab.click("Thabo is in the show")
  tab.click("Sipho is in the show")
  expect waiting(tab).has("S’parapara (+4:10) needs 5 in the show")
}

// Kwaito Sunday has three parts, and Sipho and Zanele can come.
test "a routine that one more dancer would unblock doesn't ask for three" {
  tab = open_tab("/")
  for name in ["Thabo", "Lerato", "Naledi", "Kagiso"] { tab.click("{name} can come") }
  expect waiting(tab) == [
    "Kwaito Sunday (+3:00) needs Kagiso to come",
    "All Stars Finale (+5:00) needs Thabo, Lerato and Kagiso to come",
  ]

  tab.click("Kagiso can come")
  expect waiting(tab).has("Kwaito Sunday (+3:00) needs 60 min")
}

test "tonight's booking is shown with its start, which is logged only for the dancer drilled" {
  tab = open_with(booked([1, 3, 4]))
  expect planned(tab) == ["S’parapara", "Taxi Rank", "Kwaito Sunday", "All Stars Finale"]
  expect tab.texts(css(".practices li:has(.start) .step")) == ["10 min Sipho brushes up Left"]
  expect tab.is_visible("Uses 90 of your 90 minutes") and tab.count(css(".waiting p")) == 0
  expect planned_total(tab) == "18:35"

  click_each(tab, ["Log this rehearsal", "Save rehearsal"])
  saved = saved_board(tab)
  finale = saved.routines[6]
  expect ready_total(tab) == "18:35" and finale.marked == :learning
  expect saved.log[4].runs
      .filter(it => finale.has_part(it.part))
      .map(it => saved.name_of(it.dancer))
    == ["Sipho"]
  expect saved.bookings.upcoming(march(1)).map(it => it.date) == [march(3), march(4)]
  expect tab.is_visible("Nothing fits. The shortest practice takes 120 minutes.")

  // The rehearsal's id stays used.
  tab.click("Undo")
  var undone = booked([1, 3, 4])
  _ = undone.new_id()
  expect ready_total(tab) == "8:05" and saved_board(tab) == undone
}

test "the panel edits tonight's booking, and keeps its own time and ticks for later" {
  var board = booked([1, 3])
  board.evening.minutes = 50
  tab = open_with(board)
  expect tab.texts(css("#hall-minutes")) == ["90 min"]
  set_minutes(tab, 35)
  tab.click("Naledi can come")
  expect tab.is_visible("Uses 35 of your 35 minutes")
    and tab.is_visible("Booked for tonight, in the run-up.")
  expect tab.texts(css(".set .planned")) == ["S’parapara"]
  saved = saved_board(tab)
  expect saved.evening == board.evening
  expect saved.bookings.upcoming(march(1))
      .map(it => (Int(it.evening.minutes), it.evening.absent.size))
    == [(35, 1), (90, 0)]

  for opener in ["Log this rehearsal", "Log a rehearsal"] {
    tab.click(opener)
    expect tab.is_checked("Thabo came") and not tab.is_checked("Naledi came")
    tab.click("Cancel")
  }
}

test "the panel is as it was while no evening is planned for today" {
  var board = booked([each(1, 2), 3])
  if board.bookings.evenings.has(march(1)) { board.show.date = each(none, march(1).plus_days(-1)) }
  board.put_first(board.routines[6].id)
  tab = open_with(board)
  expect planned(tab) == ["S’parapara", "Taxi Rank", "Kwaito Sunday"]
  set_minutes(tab, 50)
  expect saved_board(tab).evening.minutes == 50 and saved_board(tab).bookings == board.bookings
  expect not tab.is_visible("Booked for tonight, in the run-up.")
}

test "the first routine leads the list, and the largest gain still adds most" {
  var board = booked([1])
  board.put_first(board.routines[5].id)
  tab = open_with(board)
  expect planned(tab) == ["Kwaito Sunday", "S’parapara", "Taxi Rank"]
  expect tab.texts(css(".practices li:has(.tag) h3")) == ["S’parapara"]
}

test "of two equal gains, the one listed first adds most" {
  var board = booked([])
  board.save_routine(Routine { ..board.routines[4], length: 250 })
  tab = open_with(board)
  expect planned(tab)[..2] == ["S’parapara", "Taxi Rank"]
  expect tab.texts(css(".practices li:has(.tag) h3")) == ["S’parapara"]
}

test "a tick does nothing if another tab has just removed tonight's booking" {
  tab = open_with(booked([1, 3]))
  store(tab, json.encode(booked([3])), is_heard: false)
  tab.click("Naledi can come")
  expect saved_board(tab) == booked([3])
}

test "a booked evening keeps for another night only what gets no time at all" {
  tab = open_tab("/")
  tab.click("Run-up")
  book(tab, "2027-03-01", minutes: 120)
  click_each(tab, ["Board", "Naledi can come", "Kagiso can come"])
  expect tab.is_visible("Uses 120 of your 120 minutes") and planned_total(tab) == "18:35"
  expect waiting(tab) == ["All Stars Finale (+5:00) needs Kagiso to come"]
}

test "when nobody can come, there's nothing to log, and every routine that isn't ready waits" {
  tab = open_tab("/")
  for name in ["Thabo", "Lerato", "Sipho", "Naledi", "Kagiso", "Zanele"] {
    tab.click("{name} can come")
  }

  expect tab.is_visible("No practice can add to the show with these dancers.")
  expect not tab.is_visible("Log this rehearsal") and ready_total(tab) == "8:05"
  expect waiting(tab).size == 4 and waiting(tab).has("S’parapara (+4:10) needs Naledi to come")
}
