// A run that has left was made. This keeps it so when a stay that has begun is changed or ended,
// and the timetable is planned afresh.
import ./boat { Boat, Minute, Run }
import ./days { Day }

// It's too late to add this run, to take it away, or to change who is on it.
pub type RunHasLeft = missed(Run) | made(Run) | boarded(Run)

// Of the runs whose hour has come, both timetables have the same.
pub spec fn same_runs_made(boat: Boat, a: [Run], b: [Run], today: Day, now: Minute) -> Bool {
  (every run in a { b.has(run) or is_to_come(boat, run, today, now) })
    and (every run in b { a.has(run) or is_to_come(boat, run, today, now) })
}

spec fn is_to_come(boat: Boat, run: Run, today: Day, now: Minute) -> Bool {
  start = if run.way == :up { boat.up.start } else { boat.down.start }
  run.day > today or (run.day == today and start > now)
}

// The runs of one timetable that have left, and that the other lacks.
pub fn left_but_lacking(
  boat: Boat,
  runs: [Run],
  other: [Run],
  today: Day,
  now: Minute,
) -> List<Run> {
  claim every run in runs {
    result.has(run) or other.has(run) or is_to_come(boat, run, today, now)
  }

  claim every run in result {
    runs.has(run) and not other.has(run) and not is_to_come(boat, run, today, now)
  }

  // Years of past runs are in the same place in both, so few have to be searched for.
  var lacking = List<Run>()
  for i, run in runs {
    if boat.has_left(run, today, now) and other.get(i) != run and not other.has(run) {
      lacking.push(run)
    }
  }

  lacking
}

pub fn check_runs_made(boat: Boat, before: [Run], after: [Run], today: Day, now: Minute) {
  claim succeeds == same_runs_made(boat, before, after, today, now)

  if left_but_lacking(boat, after, before, today, now).first() is some(run) {
    fail RunHasLeft.missed(run)
  }

  if left_but_lacking(boat, before, after, today, now).first() is some(run) {
    fail RunHasLeft.made(run)
  }
}
