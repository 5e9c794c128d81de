// Where things go on the chart. Positions are percentages of its width.
import ./rules/boat { Landing, Run }
import ./rules/days { Dates }

const least_days = 16

// The days that the chart shows.
pub data Period { first: Int, days: Int }

// The shortest period that has all these dates in it, with a day to spare at each end. If it has
// to be widened, that's not into the past.
pub fn Period.around(stays: [Dates], today: Int) -> Period {
  first = (stays.map(dates => dates.arrive).min() else panic("there are dates to show")) - 1
  last = (stays.map(dates => dates.leave).max() else panic("there are dates to show")) + 1
  spare = max(0, least_days - (last - first + 1))
  Period { first: max(first - spare / 2, min(first, today)), days: last - first + 1 + spare }
}

pub fn Period.end(self) -> Int { @first + @days }

pub fn Period.has(self, day: Int) -> Bool { @first <= day < @end() }

// `hundredths` says how far through the day it is.
fn Period.position(self, day: Int, hundredths: Int) -> F64 {
  F64((day - @first) * 100 + hundredths) / F64(@days)
}

pub data Stretch { left: F64, width: F64 }

// A stay is drawn from the afternoon of one day to the morning of another, and cut off at the
// edges.
pub fn Period.stretch(self, arrive: Int, leave: Int) -> Stretch? {
  left = max(0.0, @position(arrive, 54))
  right = min(100.0, @position(leave, 46))
  if left < right { Stretch { left, width: right - left } } else { none }
}

// A run goes from one bank to the other, in its half of the day.
pub fn Period.crossing(self, run: Run) -> (F64, F64) {
  start = if run.way == :down { 6 } else { 54 }
  (@position(run.day, start), @position(run.day, start + 40))
}

// The lodge is at the top of the river, and the town at the bottom.
pub table height_of(landing: Landing) -> Int {
  :lodge => 14
  :town  => 86
}

pub data Mooring { from: F64, to: F64, landing: Landing }

// Where the boat is tied up before, between and after its runs.
pub fn Period.moorings(self, timetable: [Run]) -> List<Mooring> {
  var landing = timetable.last_where(run => run.day < @first)?.way.to else :town
  var found = List<Mooring>(), from = 0.0
  for run in timetable {
    if not @has(run.day) { continue }
    (start, end) = @crossing(run)
    found.push(Mooring { from, to: start, landing })
    (from, landing) = (end, run.way.to)
  }

  found.push(Mooring { from, to: 100.0, landing })
  found
}
