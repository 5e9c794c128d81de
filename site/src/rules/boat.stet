// The lodge has one boat, which can go down to town each morning and come up each afternoon. It
// always leaves at the same times, so a new booking never changes what an earlier guest was told.
import json { Json }
import ./days { Dates, Day }

pub const minutes_a_day = 24 * 60
pub const max_seats = 99

pub type Minute = Int where 0 <= it < minutes_a_day
pub type Seats = Int where 1 <= it <= max_seats
pub type Landing = lodge | town

pub table Way | from: Landing | to: Landing {
  down        | :lodge        | :town
  up          | :town         | :lodge
}

// Two times on the same day, in minutes after midnight.
pub data Hours { start: Minute, end: Minute } where start < end

// Whether a run that's made today can still be given other hours. That's if it has yet to leave by
// both, or has landed by both.
pub fn Hours.can_change_to(self, other: Hours, now: Minute) -> Bool {
  self == other or now < min(@start, other.start) or max(@end, other.end) <= now
}

pub data Boat { seats: Seats, daylight: Hours, down: Hours, up: Hours }
  where daylight.start <= down.start and down.end <= up.start and up.end <= daylight.end

pub Boat is Json

pub type BadHours = leaves_in_the_dark | not_yet_in_town | arrives_in_the_dark

pub fn Boat.checked(seats: Seats, daylight: Hours, down: Hours, up: Hours) -> Boat {
  if down.start < daylight.start { fail BadHours.leaves_in_the_dark }
  if up.start < down.end { fail BadHours.not_yet_in_town }
  if daylight.end < up.end { fail BadHours.arrives_in_the_dark }
  Boat { seats, daylight, down, up }
}

pub fn Boat.hours(self, way: Way) -> Hours {
  // Every run starts and ends in daylight.
  claim @daylight.start <= result.start and result.end <= @daylight.end

  match way {
    :down => @down
    :up => @up
  }
}

// One ride in one direction.
pub data Run { day: Day, way: Way }

// Numbers the mornings and afternoons, so that runs can be put in order.
pub fn Run.half_day(self) -> Int {
  2 * @day + (if @way == :up { 1 } else { 0 })
}

// Whether a party that stays on these dates comes or goes on this run.
pub fn Run.carries(self, dates: Dates) -> Bool {
  @day == match @way {
    :up => dates.arrive
    :down => dates.leave
  }
}

pub fn Boat.has_left(self, run: Run, today: Int, now: Minute) -> Bool {
  run.day < today or (run.day == today and @hours(run.way).start <= now)
}

// The last chance to bring the boat to where this run starts.
pub fn Run.fetching_run(self) -> Run {
  match @way {
    :up => Run { day: @day, way: :down }
    :down => Run { day: @day - 1, way: :up }
  }
}

// Whatever its hours, the boat has landed from one run before it sets out on a later one.
pub proof fn lands_before_it_leaves(boat: Boat, earlier: Run, later: Run) {
  claim if earlier.half_day() < later.half_day() {
    earlier.day * minutes_a_day + boat.hours(earlier.way).end
      <= later.day * minutes_a_day + boat.hours(later.way).start
  }
}
