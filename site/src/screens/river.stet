// The boat's path through the days, drawn as a line between the lodge and the town.
import ../chart_layout { Period, height_of }
import ../desk/desk
import ../explain
import ../rules/boat { Run }
import ../rules/quote { Quote }

data Crossing { run: Run, aboard: Int, is_new: Bool, is_theirs: Bool }

// With a quote, this shows the timetable as it would be if that party came on those dates.
pub view River(period: Period, quote: Quote?) {
  live runs = match quote {
    some(found) => found.runs_after(desk.book.places.timetable())
    none => desk.book.places.timetable()
  }

  live crossings = @runs.filter(run => period.has(run.day)).map(run => crossing(run, quote))

  <div class="river">
    <svg viewBox="0 0 100 100" preserveAspectRatio="none" aria-hidden="true">
      for i, mooring in period.moorings(@runs) key i {
        height = height_of(mooring.landing)
        <line class="moored" x1={mooring.from} x2={mooring.to} y1={height} y2={height}/>
      }
      for each in @crossings key each.run.half_day() { <Line crossing={each} period={period}/> }
    </svg>
    for each in @crossings key each.run.half_day() { <Load crossing={each} period={period}/> }
  </div>
}

fn crossing(run: Run, quote: Quote?) -> Crossing {
  aboard = desk.book.places.seats_taken(run)
  found = quote else return Crossing { run, aboard, is_new: false, is_theirs: false }
  is_theirs = run.carries(found.dates)
  given_up = if found.replaces is some(was) and was.stay.rides(run) { was.stay.guests } else { 0 }
  Crossing {
    run,
    aboard: aboard - given_up + (if is_theirs { found.guests } else { 0 }),
    is_new: found.changes.any(change => change.run == run and change.effect.extra_runs > 0),
    is_theirs,
  }
}

view Line(crossing: Crossing, period: Period) {
  (start, end) = period.crossing(crossing.run)

  <line
    class="run"
    class.new={crossing.is_new}
    class.unladen={crossing.aboard == 0}
    x1={start}
    x2={end}
    y1={height_of(crossing.run.way.from)}
    y2={height_of(crossing.run.way.to)}
  />
}

// The number aboard. A day's two numbers sit at different heights, so that they never touch.
view Load(crossing: Crossing, period: Period) {
  if crossing.aboard == 0 { return }

  (start, end) = period.crossing(crossing.run)
  seats = desk.book.places.boat.seats
  label = "{explain.run_name(crossing.run)}: {crossing.aboard} of {seats} seats"

  <span
    class="load {crossing.run.way.name}"
    class.theirs={crossing.is_theirs}
    class.over={crossing.aboard > seats}
    role="img"
    aria-label={label}
    data-tip={label}
    style.left="{start + (end - start) / 3.0}%"
  >
    "{crossing.aboard}"
  </span>
}
