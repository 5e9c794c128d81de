// The versions of the book that Undo and Redo go between. No other file can get at them, so one can
// only come back through History.step.
import extra/undo
import ./boat { Boat, Minute, Run }
import ./book { Book }
import ./days { Day }
import ./made { RunHasLeft, check_runs_made, same_runs_made }
import ./places { Places, Stay }
import ./todays_runs { check_new_hours, check_where_the_boat_is }

pub table Direction | done: Str {
  undo              | "undone"
  redo              | "redone"
}

// What made a book from the one before it.
type Cause =
  | ordinary
  | stay_change(made_at: Minute)  // This is a change to an accepted stay, or a no-show.
  | replacement                   // This is a restore, a fresh start or the sample.

data Version { book: Frozen<Book>, cause: Cause, deed: Text }

pub type History {
  others: undo.History<Version>,
  // These are about the book that's in use. The deed is the owner's name for what made it.
  cause: Cause = :ordinary,
  pub readonly deed: Text = "",
}

pub fn History.new() -> History { History { others: undo.History<Version>.new(max_steps: 50) } }

pub fn History.can_undo(self) -> Bool { @others.can_undo() }
pub fn History.can_redo(self) -> Bool { @others.can_redo() }

pub fn History.record_change(edit self, take before: Book, deed: Str) {
  @record(before, :ordinary, deed)
}

pub fn History.record_replacement(edit self, take before: Book, deed: Str) {
  @record(before, :replacement, deed)
}

pub fn History.record_stay_change(edit self, take before: Book, deed: Str, now: Minute) {
  @record(before, :stay_change(now), deed)
}

fn History.record(edit self, take before: Book, cause: Cause, deed: Str) {
  @others.record(Version { book: Frozen.of(before), cause: @cause, deed: @deed })
  (@cause, @deed) = (cause, deed)
}

// The same runs have left and landed, and one that's under way keeps its hours.
spec fn keeps_todays_runs(places: Places, next: Places, today: Day, now: Minute) -> Bool {
  every run in places.timetable() {
    (was, hours) = (places.boat.hours(run.way), next.boat.hours(run.way))
    if run.day == today {
      (hours.start <= now) == (was.start <= now)
        and (hours.end <= now) == (was.end <= now)
        and (hours == was or not (was.start <= now < was.end))
    }
  }
}

// Each new stay is still to come, or passes the check that "They're already here" makes.
spec fn adds_no_party_too_late(places: Places, next: Places, today: Day, now: Minute) -> Bool {
  every id, stay in next.stays {
    places.stays.has(id)
      or today < stay.dates.arrive
      or check_where_the_boat_is(places, stay.dates, today, now) succeeds
  }
}

// Whoever is on a run that has left since `made_at` is still on it, with the same guests and cabin.
spec fn keeps_riders(from: Places, to: Places, today: Day, made_at: Minute, now: Minute) -> Bool {
  every id, stay in from.stays {
    (has_come, has_gone) = (
      stay.dates.arrive == today and made_at < from.boat.up.start <= now,
      stay.dates.leave == today and made_at < from.boat.down.start <= now,
    )

    if has_come or has_gone {
      to.stays.get(id) is some(other)
        and (other.guests, other.cabin) == (stay.guests, stay.cabin)
        and (not has_come or other.dates.arrive == today)
        and (not has_gone or other.dates.leave == today)
    }
  }
}

// What the step between these two undid or redid.
spec fn cause_of_step(direction: Direction, from: History, to: History) -> Cause {
  if direction == :undo { from.cause } else { to.cause }
}

// Returns the book that one step leads to from this one, or none if there's no step.
pub fn History.step(edit self, direction: Direction, book: Book, today: Day, now: Minute) -> Book? {
  // A step that's refused is still there to try again.
  claim if fails { identical(self, old self) }

  // Only a whole book can come back when it's too late.
  claim if succeeds
      and result is some(next)
      and cause_of_step(direction, old self, self) != :replacement {
    keeps_todays_runs(book.places, next.places, today, now)
      and adds_no_party_too_late(book.places, next.places, today, now)
  }

  // A change or a no-show doesn't come or go once the boat has sailed on it.
  claim if succeeds
      and result is some(next)
      and cause_of_step(direction, old self, self) is :stay_change(made_at) {
    same_runs_made(book.places.boat, book.places.timetable(), next.places.timetable(), today, now)
      and keeps_riders(book.places, next.places, today, made_at, now)
      and keeps_riders(next.places, book.places, today, made_at, now)
  }

  var others = copy @others
  var version = Version { book: Frozen.of(book), cause: @cause, deed: @deed }
  has_step = match direction {
    :undo => others.undo(edit version)
    :redo => others.redo(edit version)
  }

  if not has_step { return none }
  cause = if direction == :undo { @cause } else { version.cause }
  var next = version.book.into_owned()
  bring_up_to_now(edit next, book, direction, cause, today, now)
  (@others, @cause, @deed) = (others, version.cause, version.deed)
  next
}

// The boat may have sailed since `next` was the book. So a step is refused, and writes letters, as
// doing the same by hand would now. Only a whole book comes back just as it was.
fn bring_up_to_now(
  edit next: Book,
  book: Book,
  direction: Direction,
  cause: Cause,
  today: Day,
  now: Minute,
) {
  if cause == :replacement { return }
  if cause is :stay_change(made_at) {
    check_runs_since(book.places, next.places, today, made_at, now)
  }

  check_in_time(book.places, next.places, today, now)
  if direction == :redo { next.tell_riders_on_redo(book, today, now) }
}

// Makes the checks that depend on the time of day, as Save and "They're already here" would.
fn check_in_time(places: Places, next: Places, today: Day, now: Minute) {
  claim if succeeds { keeps_todays_runs(places, next, today, now) }
  claim if succeeds { adds_no_party_too_late(places, next, today, now) }

  check_new_hours(places, next.boat, today, now)
  for id, stay in next.stays {
    if stay.dates.arrive <= today and not places.stays.has(id) {
      check_where_the_boat_is(places, stay.dates, today, now)
    }
  }
}

// A run that had already left when a no-show was recorded can have its passengers back, since that
// only corrects the record.
fn check_runs_since(places: Places, next: Places, today: Day, made_at: Minute, now: Minute) {
  claim if succeeds {
    same_runs_made(places.boat, places.timetable(), next.timetable(), today, now)
      and keeps_riders(places, next, today, made_at, now)
      and keeps_riders(next, places, today, made_at, now)
  }

  check_runs_made(places.boat, places.timetable(), next.timetable(), today, now)
  check_riders_stay(places, next, today, made_at, now)
  check_riders_stay(next, places, today, made_at, now)
}

fn check_riders_stay(from: Places, to: Places, today: Day, made_at: Minute, now: Minute) {
  claim if succeeds { keeps_riders(from, to, today, made_at, now) }

  for id, stay in from.stays {
    check_rider_stays(
      from.boat,
      stay,
      to.stays.get(id),
      Run { day: today, way: :down },
      made_at,
      now,
    )
    check_rider_stays(from.boat, stay, to.stays.get(id), Run { day: today, way: :up }, made_at, now)
  }
}

fn check_rider_stays(boat: Boat, stay: Stay, next: Stay?, run: Run, made_at: Minute, now: Minute) {
  if not stay.rides(run) or not (made_at < boat.hours(run.way).start <= now) { return }
  other = next else fail RunHasLeft.boarded(run)
  if not other.rides(run) or other.guests != stay.guests or other.cabin != stay.cabin {
    fail RunHasLeft.boarded(run)
  }
}
