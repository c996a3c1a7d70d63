import test_tabs { css, open_tab }
import ./helpers/acting { backup_menu, click_each, set_minutes }
import ./helpers/reading { cast, column, panel, planned, planned_total, ready_total }
import ./helpers/storing { open_with, saved_text }
import ./rules/board
import ./rules/crew { Stage, clock_text }
import ./rules/fixtures { march }
import ./rules/next_plan { next_plan }
import ./rules/plain
import ./rules/readiness
import ./rules/twists { ShortStory }

with test_tabs

test "a captain takes a new crew from an empty board to a ready routine" {
  tab = open_tab("/")
  tab.click("Start your own")
  tab.click("Replace")
  expect tab.is_visible("Add a routine, and a plan will appear here.")
  tab.click("Logbook")
  expect tab.is_visible("No rehearsals have been logged yet.")
  tab.click("Board")

  tab.click("Add your dancers")
  for name in ["Ayanda", "Busi", "Tumi"] {
    tab.type("New dancer’s name", name)
    tab.press("enter")
  }

  tab.click("Board")
  tab.click("Add your routines")
  tab.type("Name", "Shoeshine")
  tab.click("Save routine")
  expect tab.count(css(".first-steps .done")) == 2

  // That's three parts to learn, and ten runs of three minutes.
  expect tab.is_visible("Nothing fits. The shortest practice takes 105 minutes.")
  set_minutes(tab, 105)
  tab.click("Log this rehearsal")
  tab.click("Save rehearsal")
  tab.reload()
  expect column(tab, "ready") == ["Shoeshine"] and ready_total(tab) == "3:00"
  expect tab.is_visible("Every routine is ready. Sharp sharp!")
    and not tab.is_visible("Add your dancers")
}

test "the example in README.md runs as it's shown" {
  tab = open_tab("/")
  if each(false, true) {
    click_each(tab, [backup_menu(), "Load the sample crew", "Replace"])
  }

  expect ready_total(tab) == "8:05"
    and column(tab, "ready") == ["Staff Rider", "Dice Game", "Two Hats"]
  tab.click("Bongani is in the show")
  expect ready_total(tab) == "15:35" and column(tab, "ready")[3..] == ["S’parapara", "Taxi Rank"]
  tab.click("Thabo is in the show")
  expect ready_total(tab) == "6:15" and column(tab, "cleaning").has("Two Hats")
  expect column(tab, "learning")[..2] == ["S’parapara", "Taxi Rank"]

  expect planned_total(tab) == "15:35"
    and panel(tab) == [
      "S’parapara",
      "25 min Naledi learns Lead",
      "10 min 2 run-throughs",
      "Taxi Rank",
      "25 min Sipho learns Marshal",
      "10 min 2 run-throughs",
      "Two Hats",
      "10 min Bongani brushes up Call",
      "5 min 2 run-throughs",
      "Uses 85 of your 90 minutes",
    ]
  set_minutes(tab, 120)
  expect planned(tab).has("Kwaito Sunday") and planned_total(tab) == "18:35"
  expect tab.is_visible("Uses 110 of your 120 minutes")

  click_each(tab, ["Log this rehearsal", "Save rehearsal"])
  expect ready_total(tab) == "18:35"
  expect column(tab, "learning") + column(tab, "cleaning") == ["All Stars Finale"]
}

// The claims stop at the rules. This checks that the page hands them the right things, and draws
// what they answer.
test "on any board, the page shows the plain model's figures and keeps its promise" (
  story: ShortStory,
) {
  set_time_limit(120s)
  (saved, today) = (story.board(), march(1))
  tab = open_with(saved)

  total = plain.total(saved, today)
  expect ready_total(tab) == clock_text(total)
  for stage in Stage.all {
    routines = saved.routines.filter(it => plain.stage(saved, today, it) == stage)
    expect column(tab, stage.name) == routines.map(it => it.name)
  }

  for routine in saved.routines {
    picks = readiness.cast(routine, saved.lineup, saved.memory(today))
    expect cast(tab, routine.name)
      == picks.map(pick => if pick is some(id) { saved.name_of(id) } else { "Nobody" })
  }

  expect tab.texts(css(".effect")) == saved.dancers.map(dancer => {
    effect_text(
      plain.effect_of_tick(saved, today, dancer.id),
      saved.lineup.available.has(dancer.id),
    )
  })

  plan = next_plan(saved, saved.memory(today))
  is_booked = plain.planned_evening(saved, today) is not none
  gain = if is_booked {
    plain.checked_gain(saved, today, plan)
  } else {
    plain.best_gain(saved, today)
  }

  has_steps = gain > 0 or (is_booked and not plan.starts.is_empty())
  expect tab.is_visible("Log this rehearsal") == has_steps
  if has_steps {
    expect planned_total(tab) == clock_text(total + gain)
    tab.click("Log this rehearsal")
    tab.click("Save rehearsal")
    expect ready_total(tab) == clock_text(total + gain)
  }
}

fn effect_text(seconds: Int, is_in: Bool) -> Text {
  match (seconds, is_in) {
    (0, true) => "covered"
    (0, false) => "no gain"
    (_, true) => "{signed(seconds)} if out"
    (_, false) => "{signed(seconds)} if in"
  }
}

fn signed(seconds: Int) -> Text {
  if seconds < 0 { "−{clock_text(-seconds)}" } else { "+{clock_text(seconds)}" }
}

test "every screen fits a small phone" {
  tab = open_tab("/")
  tab.resize(340, 700)
  for name in ["Board", "Run-up", "Crew", "Logbook"] {
    tab.click(name)
    expect not tab.overflows_horizontally(css("html"))
  }

  tab.click("Correct Feb 27, 2027")
  expect not tab.overflows_horizontally(css("dialog"))
}

test "random use never panics, and leaves a board that a backup could restore" {
  set_time_limit(120s)
  tab = open_tab("/")
  tab.click("Thabo is in the show")
  tab.run_random_steps(120)
  expect board.from_backup(saved_text(tab)) is not none
}
