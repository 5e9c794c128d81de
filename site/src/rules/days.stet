// Days are numbered from 1970, so that the rules can add and compare them as plain numbers.
import json { Json }
import time

pub const first_day = 10_957  // This is 1 January 2000.
const last_day = 84_005       // This is 31 December 2199.

// A longer stay than this is taken for a slip in typing the month or the year.
pub const max_nights = 90

pub type Day = Int where first_day <= it <= last_day

// A party comes up the river on `arrive` and goes back down on `leave`.
pub data Dates { arrive: Day, leave: Day } where arrive < leave and leave - arrive <= max_nights
pub Dates is Json

pub fn Dates.between(arrive: Int, leave: Int) -> Dates? {
  if not (first_day <= arrive < leave <= last_day) or leave - arrive > max_nights { return none }
  Dates { arrive, leave }
}

pub fn Dates.nights(self) -> Int { @leave - @arrive }

// A night goes by the day on which it begins.
pub fn Dates.has_night(self, night: Int) -> Bool { @arrive <= night < @leave }

// One party may leave a cabin in the morning, and another sleep there that night.
pub fn Dates.overlaps(self, other: Dates) -> Bool {
  @arrive < other.leave and other.arrive < @leave
}

pub proof fn only_overlapping_dates_share_a_night(a: Dates, b: Dates, night: Int) {
  claim if a.has_night(night) and b.has_night(night) { a.overlaps(b) }
  claim if a.overlaps(b) {
    a.has_night(max(a.arrive, b.arrive)) and b.has_night(max(a.arrive, b.arrive))
  }
}

pub fn date_of(day: Int) -> time.Date { time.Date.from_day_number(day) }

pub fn day_of(date: time.Date) -> Day? { Day.of(date.day_number()) }
