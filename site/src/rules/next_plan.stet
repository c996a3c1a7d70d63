// Plans a board's next rehearsal. It hands a booked evening to booked_plan.stet and any other to
// planner.stet, and adds the water break.
import ./board { Board }
import ./booked_plan
import ./calendar { has_planned_evening_after, next_evening, planned_evening }
import ./evening { Evening }
import ./memory { Memory }
import ./planner { Attempt, Plan }
import ./water_break

// What "Next rehearsal" shows on the memory's day.
pub fn next_plan(board: Board, memory: Memory) -> Plan {
  spec tonight = next_evening(board, memory.today)
  claim booked_plan.keeps_to(result, tonight, board.lineup)
  claim booked_plan.is_workable(result, board.routines, board.lineup, memory, tonight)
  claim every practice in result.practices() {
    practice.settles_ties(board.lineup, memory, tonight)
  }

  // It has the show's whole break just if it has over an hour of practice, and has room for it.
  claim result.break_minutes
    == if result.time_practicing() > 60 { board.show.break_minutes } else { 0 }
  claim result.time_practicing() + result.break_minutes <= tonight.minutes

  // With the break at 0, all of the evening's minutes are planned, and nothing is added.
  claim if board.show.break_minutes == 0 {
    identical(result, Plan { ..plan_without_break(board, memory, tonight), break_minutes: 0 })
  }

  // If the evening isn't booked, nothing else that fits, with any break of its own, adds more.
  claim if planned_evening(board, memory.today) is none {
    every rival: List<Attempt> {
      practicing = rival.sum(it => planner.minutes_with(it.dancers, it.routine, memory))
      pause = if practicing > 60 { board.show.break_minutes } else { 0 }
      if planner.is_rival(rival, board.routines, board.lineup, memory, tonight, pause) {
        rival.sum(it => Int(it.routine.length)) <= result.gain()
      }
    }
  }

  var evening = next_evening(board, memory.today)
  evening.minutes = water_break.time_to_practice(evening.minutes, board.show.break_minutes)
  plan = plan_without_break(board, memory, evening)

  // The plan was made for a shorter evening than tonight's, which makes no difference to a tie.
  prove every practice in plan.practices() {
    practice.settles_ties(board.lineup, memory, tonight)
  } by {
    planner.ties_ignore_the_time(practice, board.lineup, memory, evening, tonight)
  }

  Plan { ..plan, break_minutes: water_break.due(plan.practice_minutes(), board.show.break_minutes) }
}

// It may give all of the evening's minutes to drills and run-throughs.
fn plan_without_break(board: Board, memory: Memory, evening: Evening) -> Plan {
  claim booked_plan.keeps_to(result, evening, board.lineup)
  claim booked_plan.is_workable(result, board.routines, board.lineup, memory, evening)
  claim every practice in result.practices() {
    practice.settles_ties(board.lineup, memory, evening)
  }

  if planned_evening(board, memory.today) is not none {
    is_last = not has_planned_evening_after(board, memory.today)
    booked_plan.plan(board.routines, board.first_routine, board.lineup, memory, evening, is_last)
  } else {
    whole = planner.plan(board.routines, board.lineup, memory, evening)
    proof booked_plan.offers_are_workable(whole, board.routines, board.lineup, memory, evening)
    whole
  }
}
