// Works out every run that the boat has to make, including those on which it's empty.
import ./boat { Run }
import ./days { Dates }

pub fn run_up(dates: Dates) -> Run { Run { day: dates.arrive, way: :up } }
pub fn run_down(dates: Dates) -> Run { Run { day: dates.leave, way: :down } }

// The boat starts in town, and waits wherever it lands until it's next needed. If it's then at the
// wrong end of the river, it makes an empty run at the last moment.
pub fn plan(needed: [Run]) -> List<Run> {
  claim every run in needed { result.has(run) }

  // The boat only ever leaves from where it last arrived, and makes one run at a time.
  claim if result.first() is some(first) { first.way.from == :town }
  claim every i in 1..result.size { result[i].way.from == result[i - 1].way.to }
  claim every i in 1..result.size { result[i - 1].half_day() < result[i].half_day() }

  // It only runs empty to get to the start of a run that's needed.
  claim every i in 0..result.size {
    needed.has(result[i]) or (i + 1 < result.size and needed.has(result[i + 1]))
  }

  claim is_plan(result, needed)

  in_order = needed.sorted_by(run => run.half_day())
  var runs = List<Run>()
  for at, run in in_order {
    invariant runs.last() == in_order[..at].last()

    if runs.last() == run { continue }
    moored_at = runs.last()?.way.to else :town
    if moored_at != run.way.from { runs.push(run.fetching_run()) }
    runs.push(run)
  }

  runs
}

// All that it takes to fix a plan: the runs go up and down in turn, and each is needed, or else is
// the half day before one that is.
pub spec fn is_plan(runs: [Run], needed: [Run]) -> Bool {
  (every run in needed { runs.has(run) })
    and (runs.is_empty() or runs[0].way == :up)
    and (every i in 1..runs.size { runs[i].way != runs[i - 1].way })
    and (every j in 0..runs.size {
      every i in 0..j { runs[i].half_day() < runs[j].half_day() }
    })
    and (every i in 0..runs.size {
      needed.has(runs[i])
        or (i + 1 < runs.size
          and needed.has(runs[i + 1])
          and runs[i + 1].half_day() == runs[i].half_day() + 1)
    })
}

// The timetable for parties that stay on these dates, with some runs that it has to keep.
pub fn serving(stays: [Dates], kept: [Run]) -> List<Run> {
  plan(stays.map(run_up) + stays.map(run_down) + kept)
}
