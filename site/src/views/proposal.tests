import test_tabs { BrowserTab, css, open_tab }
import ./reading { planned, ready_total }

with test_tabs

fn set_minutes(tab: BrowserTab, minutes: Int) {
  tab.type("Minutes in the hall", "{minutes}")
  tab.press("tab")
}

test "the plan lists each step, and totals what would be ready" {
  tab = open_tab("/")
  expect planned(tab) == ["S’parapara", "Taxi Rank", "Kwaito Sunday"]
  expect tab.texts(css(".practices li:has(.tag) h3")) == ["S’parapara"]
  expect tab.texts(css(".gain")) == ["+4:10", "+3:20", "+3:00"]
  expect tab.texts(css(".step")) == [
    "10 min Naledi brushes up Heel",
    "10 min 2 run-throughs",
    "25 min Sipho learns Driver",
    "10 min 2 run-throughs",
    "10 min Kagiso brushes up Anchor",
    "15 min 5 run-throughs, then on to Ready",
  ]
  expect tab.is_visible("Uses 80 of your 90 minutes")
  expect tab.texts(css("#planned-total")) == ["18:35"]
  expect tab.texts(css(".waiting p")) == ["All Stars Finale (+5:00) needs 130 min"]
}

test "a shorter evening gets the best plan that fits" {
  tab = open_tab("/")
  set_minutes(tab, 55)
  expect planned(tab) == ["S’parapara", "Taxi Rank"]
  set_minutes(tab, 50)
  expect planned(tab) == ["S’parapara", "Kwaito Sunday"]
  set_minutes(tab, 15)
  expect tab.is_visible("Nothing fits. The shortest practice takes 20 minutes.")
  tab.click("Undo")
  expect tab.texts(css("#hall-minutes")) == ["50 min"]
}

test "the plan works around a dancer who can't come, and leaves them in the show" {
  tab = open_tab("/")
  tab.click("Naledi can come")
  expect tab.texts(css(".step"))[0] == "25 min Zanele learns Heel"
  tab.click("Zanele can come")
  expect tab.texts(css(".waiting p")).has("S’parapara (+4:10) needs Naledi to come")
  expect ready_total(tab) == "8:05"
}

test "no practice makes up for too few dancers" {
  tab = open_tab("/")
  tab.click("Thabo is in the show")
  tab.click("Sipho is in the show")
  expect tab.texts(css(".waiting p")).has("S’parapara (+4:10) needs 5 in the show")
}

// Kwaito Sunday has three parts, and Sipho and Zanele can come.
test "a routine that one more dancer would unblock doesn't ask for three" {
  tab = open_tab("/")
  for name in ["Thabo", "Lerato", "Naledi", "Kagiso"] { tab.click("{name} can come") }
  expect tab.texts(css(".waiting p")) == [
    "Kwaito Sunday (+3:00) needs Kagiso to come",
    "All Stars Finale (+5:00) needs Thabo, Lerato and Kagiso to come",
  ]

  tab.click("Kagiso can come")
  expect tab.texts(css(".waiting p")).has("Kwaito Sunday (+3:00) needs 60 min")
}
