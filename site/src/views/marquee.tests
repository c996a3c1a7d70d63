import test_tabs { css, open_tab }
import ../helpers/acting { set_minutes }

test "the bar draws each ready routine as its share of the slot" with test_tabs {
  tab = open_tab("/")
  expect tab.is_visible("Friday, Mar 5 · in 4 days")
  expect tab.is_visible("minutes ready to perform")
  expect tab.is_visible("11:55 short of the 20-minute slot")
  expect tab.texts(css(".set .ready")) == ["Staff Rider", "Dice Game", "Two Hats"]
  expect tab.texts(css(".set .planned")) == ["S’parapara", "Taxi Rank", "Kwaito Sunday"]

  share = tab.bounding_box(css(".set li", text: "Staff Rider")).width
    / tab.bounding_box(css(".set")).width
  expect (share * 1200.0).round() == 210.0
}

test "a set that would overrun shows where the slot ends" with test_tabs {
  tab = open_tab("/")
  expect tab.count(css(".slot-end")) == 0
  set_minutes(tab, 240)

  // All seven routines come to 23:35.
  (bar, mark) = (tab.bounding_box(css(".set")), tab.bounding_box(css(".slot-end")))
  expect ((mark.x - bar.x) / bar.width * 1415.0).round() == 1200.0
}

expect gap_text(600, 600) == "exactly"
expect gap_text(665, 600) == "1:05 more than"
