// How well each dancer will know each part on a given day.
import time { Date }
import ./crew { DancerId, PartId }
import ./logbook { LastRun, Outcome, Rehearsal }

// How many days a sharp run stays fresh.
pub type FreshDays = Int where 2 <= it <= 365, "Give a number of days from 2 to 365."

// How well a dancer knows a part, and how long it takes to get them ready to run it with the rest.
pub table Grip | drill_minutes: Size {
  unknown      | 25
  rusty        | 10
  fresh        | 0
}

pub fn Grip.reaches(self, needed: Grip) -> Bool {
  claim result == (self == needed or self == :fresh or needed == :unknown)

  Int(self) >= Int(needed)
}

pub type Memory {
  pub readonly log: List<Rehearsal>,
  pub readonly today: Date,
  pub readonly day: Date,
  pub readonly fresh_days: FreshDays,
  latest: logbook.LastRuns,
}
  claim every dancer: DancerId {
    every part: PartId {
      @latest.get((dancer, part)) == logbook.last_run(@log, @today, dancer, part)
    }
  }
  // A plan counts on practice making a part fresh, so `day` is never out of a sharp run's reach.
  claim 0 <= days_between(@today, @day) <= @fresh_days

// What will be left on `day` of the rehearsals up to `today`.
pub fn Memory.new(log: [Rehearsal], today: Date, day: Date, fresh_days: FreshDays) -> Memory {
  proved require 0 <= days_between(today, day) <= fresh_days
  claim result.log == log and result.today == today
  claim result.day == day and result.fresh_days == fresh_days

  Memory { log, today, day, fresh_days, latest: logbook.last_runs(log, today) }
}

pub fn Memory.last_run(self, dancer: DancerId, part: PartId) -> LastRun? {
  @latest.get((dancer, part))
}

pub fn days_between(from: Date, to: Date) -> Int { to.day_number() - from.day_number() }

pub fn Memory.days_since(self, dancer: DancerId, part: PartId) -> Int? {
  @last_run(dancer, part).map(last => days_between(last.date, @today))
}

// A shaky run wears off twice as fast as a sharp one, and a rough one is never fit for a stage.
pub fn days_fresh(outcome: Outcome, fresh_days: FreshDays) -> Int? {
  match outcome {
    :sharp => fresh_days
    :shaky => fresh_days / 2
    :rough => none
  }
}

fn lasts_until(run: LastRun, day: Date, fresh_days: FreshDays) -> Bool {
  days_fresh(run.outcome, fresh_days) is some(limit) and days_between(run.date, day) <= limit
}

// This goes straight to the log, and shares no code with `grip`.
pub spec fn Memory.has_practiced(self, dancer: DancerId, part: PartId) -> Bool {
  any rehearsal in @log {
    rehearsal.attended.has(dancer)
      and rehearsal.date <= @today
      and @day.day_number() - rehearsal.date.day_number() <= @fresh_days
      and any run in rehearsal.runs {
        run.dancer == dancer and run.part == part and run.outcome != :rough
      }
  }
}

// Only the latest run counts, so a rough night undoes an earlier sharp one.
pub fn Memory.grip(self, dancer: DancerId, part: PartId) -> Grip {
  spec found = logbook.last_run(@log, @today, dancer, part)
  claim (result == :unknown) == (found is none)
  claim if found is some(run) {
    age = @day.day_number() - run.date.day_number()
    (result == :fresh) == match run.outcome {
      :sharp => age <= @fresh_days
      :shaky => 2 * age <= @fresh_days
      :rough => false
    }
  }

  claim if result == :fresh { @has_practiced(dancer, part) }

  // Running a part sharp today is never in vain.
  claim if found == LastRun { date: @today, outcome: :sharp } { result == :fresh }

  last = @last_run(dancer, part) else return :unknown
  if lasts_until(last, @day, @fresh_days) { :fresh } else { :rusty }
}

// Whether the dancer last ran the part on a later day than the other, and needs no more drilling.
pub fn Memory.comes_before(self, dancer: DancerId, other: DancerId, part: PartId) -> Bool {
  spec others = logbook.last_run(@log, @today, other, part)
  claim result
    == (logbook.last_run(@log, @today, dancer, part) is some(run)
      and (others is none or others is some(earlier) and earlier.date < run.date)
      and @grip(dancer, part).reaches(@grip(other, part)))

  last = @last_run(dancer, part) else return false
  if @last_run(other, part) is some(theirs) and theirs.date >= last.date { return false }
  @grip(dancer, part).drill_minutes <= @grip(other, part).drill_minutes
}

// A part can be fresh today, and still be rusty on the day that it's judged.
pub fn Memory.is_fresh_today(self, dancer: DancerId, part: PartId) -> Bool {
  @last_run(dancer, part) is some(last) and lasts_until(last, @today, @fresh_days)
}

// A rehearsal today that's all sharp makes fresh just what was run, and changes nothing else.
pub proof fn a_sharp_night_refreshes(before: Memory, after: Memory, rehearsal: Rehearsal) {
  require after.log == before.log + [rehearsal] and rehearsal.date == before.today
  require after.today == before.today and after.day == before.day
  require after.fresh_days == before.fresh_days
  require every run in rehearsal.runs { run.outcome == :sharp }
  claim every dancer: DancerId {
    every part: PartId {
      was_run = rehearsal.runs.has(logbook.Run { dancer, part, outcome: :sharp })
      after.grip(dancer, part) == if was_run { :fresh } else { before.grip(dancer, part) }
    }
  }
}
