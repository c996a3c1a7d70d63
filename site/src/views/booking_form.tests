import test_tabs { BrowserTab, css, open_tab, wait }
import ../helpers/acting { book, click_each, run_up_of }
import ../helpers/reading { refusal }
import ../helpers/storing { saved_board }
import ../rules/fixtures { booked }

with test_tabs

fn listed(tab: BrowserTab) -> List<Text> { tab.texts(css(".evening > header h3, .terms")) }

test "evenings are booked, changed and removed, and each step can be undone" {
  tab = open_tab("/")
  tab.click("Run-up")
  expect tab.is_visible("No evenings are booked. Book those that you have before the show.")
  book(tab, "2027-03-04", minutes: 30)
  book(tab, "2027-03-02", without: "Naledi")
  both = listed(tab)
  expect both == ["Tue, Mar 2", "90 min, without Naledi", "Thu, Mar 4", "30 min, everyone can come"]

  tab.click("Change Mar 2, 2027")
  expect not tab.is_checked("Naledi can come") and tab.is_checked("Thabo can come")
  tab.type("Date", "2027-03-05")
  click_each(tab, ["Sipho can come", "Save evening", "Remove Mar 4, 2027", "Remove"])

  expect listed(tab) == ["Fri, Mar 5", "90 min, without Sipho and Naledi"]

  for _ in 0..2 { tab.click("Undo") }
  expect listed(tab) == both and tab.is_visible("Undid changing a booking.")
}

test "the form says why it refuses a date" {
  tab = run_up_of([1, 3, 4])
  (date, reason) = each(
    ("2027-02-28", "That date has passed."),
    ("2027-03-06", "That date is after the show."),
    ("2027-03-03", "That date already has an evening."),
    ("", "Give the date of the evening."),
  )
  book(tab, date)
  expect tab.is_visible(reason) and saved_board(tab) == booked([1, 3, 4])
}

test "the form refuses a 21st evening until one has passed, which then disappears" {
  tab = run_up_of(List.filled_by(20, at => at + 1), show: 31)
  book(tab, "2027-03-25")
  expect tab.is_visible("You can book up to 20 evenings. Remove one first.")
  wait(24h)
  expect listed(tab)[0] == "Tue, Mar 2"
  tab.click("Save evening")
  expect tab.count(css(".evening")) == 20 and listed(tab)[38] == "Thu, Mar 25"
}

test "a form is refused once another tab has changed, removed or logged its evening" {
  tab = run_up_of([1, 3])
  other = open_tab("/")
  tab.click("Change Mar 1, 2027")
  tab.click("Sipho can come")
  targets: List<Text> = each(
    ["Naledi can come"],
    ["Run-up", "Remove Mar 1, 2027", "Remove"],
    ["Log this rehearsal", "Save rehearsal"],
    ["Start your own", "Replace"],
  )
  click_each(other, targets)
  theirs = saved_board(other)
  tab.click("Save evening")
  expect tab.is_visible(refusal) and saved_board(tab) == theirs
}

test "two tabs can book different dates at once, but not the same one" {
  (tab, other) = (run_up_of([]), open_tab("/"))
  other.click("Run-up")
  tab.click("Book an evening")
  tab.type("Date", "2027-03-02")
  book(other, "2027-03-02", minutes: 45)
  tab.click("Save evening")
  expect tab.is_visible("That date already has an evening.")
  tab.type("Date", "2027-03-03")
  tab.click("Save evening")
  expect listed(other)
    == ["Tue, Mar 2", "45 min, everyone can come", "Wed, Mar 3", "90 min, everyone can come"]
}

test "a yes to Remove does nothing once another tab has changed that evening" {
  (tab, other) = (run_up_of([1]), open_tab("/"))
  tab.click("Remove Mar 1, 2027")
  other.click("Naledi can come")
  tab.click("Remove")
  expect listed(tab) == ["Mon, Mar 1", "90 min, without Naledi"]
  expect tab.is_visible("The board has changed in another tab, so nothing was removed.")
}
