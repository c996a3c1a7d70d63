// The record of past rehearsals: who came, which parts they ran, and how each run went.
import time { Date }
import ./crew { DancerId, PartId }

pub type RehearsalId = distinct Int

pub table Outcome | label: Str {
  rough           | "Rough"
  shaky           | "Shaky"
  sharp           | "Sharp"
}

pub data Run { dancer: DancerId, part: PartId, outcome: Outcome }

// Only someone who attended can have run a part.
pub data Rehearsal {
  key id: RehearsalId,
  date: Date,
  attended: List<DancerId>,
  runs: List<Run>,
  note: Text = "",
} where every run in runs { attended.has(run.dancer) }

pub data LastRun { date: Date, outcome: Outcome }

// The last time that each dancer ran each part.
pub type LastRuns = Map<(DancerId, PartId), LastRun>

// How the dancer's final run of the part went, among those of one rehearsal.
spec fn final_outcome(runs: [Run], dancer: DancerId, part: PartId) -> Outcome? {
  claim if result is some(outcome) { runs.has(Run { dancer, part, outcome }) }
  claim if result is none {
    every run in runs { run.dancer != dancer or run.part != part }
  }

  run = runs.last() else return none
  if run.dancer == dancer and run.part == part { return run.outcome }
  final_outcome(runs[..runs.size - 1], dancer, part)
}

// A run replaces the last one unless that has a later date. So of two on the same day, the one that
// was logged later counts.
spec fn after_run(before: LastRun?, outcome: Outcome?, date: Date) -> LastRun? {
  if before is some(last) and last.date > date { return before }
  if outcome is some(went) { LastRun { date, outcome: went } } else { before }
}

// The dancer's latest run of the part, up to today.
pub spec fn last_run(log: [Rehearsal], today: Date, dancer: DancerId, part: PartId) -> LastRun? {
  claim if result is some(last) {
    last.date <= today and any rehearsal in log {
      rehearsal.date == last.date
        and rehearsal.attended.has(dancer)
        and rehearsal.runs.has(Run { dancer, part, outcome: last.outcome })
    }
  }

  rehearsal = log.last() else return none
  earlier = last_run(log[..log.size - 1], today, dancer, part)
  if rehearsal.date > today { return earlier }
  after_run(earlier, final_outcome(rehearsal.runs, dancer, part), rehearsal.date)
}

// The log is in the order that it was written, which needn't be the order of its dates. A rehearsal
// that's dated after today hasn't happened, so it's passed over.
pub fn last_runs(log: [Rehearsal], today: Date) -> LastRuns {
  claim every dancer: DancerId {
    every part: PartId {
      result.get((dancer, part)) == last_run(log, today, dancer, part)
    }
  }

  var latest = LastRuns()
  for rehearsal in log {
    if rehearsal.date <= today { note_runs(edit latest, rehearsal.runs, rehearsal.date) }
  }

  latest
}

fn note_runs(edit latest: LastRuns, runs: [Run], date: Date) {
  claim every key: (DancerId, PartId) {
    latest.get(key) == after_run((old latest).get(key), final_outcome(runs, key.0, key.1), date)
  }

  for at, run in runs {
    invariant every key: (DancerId, PartId) {
      latest.get(key)
        == after_run((old latest).get(key), final_outcome(runs[..at], key.0, key.1), date)
    }

    if latest.get((run.dancer, run.part)) is some(last) and last.date > date { continue }
    latest[(run.dancer, run.part)] = LastRun { date, outcome: run.outcome }
  }
}

// A dancer who ran a part today has today as their last run of it.
pub proof fn a_run_today_counts(log: [Rehearsal], rehearsal: Rehearsal, run: Run) {
  require rehearsal.runs.has(run)
  claim last_run(log + [rehearsal], rehearsal.date, run.dancer, run.part)?.date == rehearsal.date
}

// A rehearsal refreshes only those who attended. It changes nothing for anyone else.
pub proof fn absent_dancers_are_unchanged(
  log: [Rehearsal],
  rehearsal: Rehearsal,
  today: Date,
  dancer: DancerId,
  part: PartId,
) {
  require not rehearsal.attended.has(dancer)
  claim last_run(log + [rehearsal], today, dancer, part) == last_run(log, today, dancer, part)
}
