// The versions of the book that Undo and Redo go between. No other file can get at them, so one can
// only come back through History.step.
import extra/undo
import ./boat { Minute }
import ./book { Book, check_new_hours, check_where_the_boat_is }
import ./days { Day }
import ./places { Places }

pub type Direction = undo | redo

// A book is a replacement if a restore, a fresh start or the sample put it in the last one's place.
data Version { book: Frozen<Book>, is_replacement: Bool }

pub type History {
  others: undo.History<Version>,
  is_replacement: Bool = false,  // This is about the book that's in use.
}

pub fn History.new() -> History { History { others: undo.History<Version>.new(max_steps: 50) } }

pub fn History.can_undo(self) -> Bool { @others.can_undo() }
pub fn History.can_redo(self) -> Bool { @others.can_redo() }

pub fn History.record_change(edit self, take before: Book) { @record(before, false) }
pub fn History.record_replacement(edit self, take before: Book) { @record(before, true) }

fn History.record(edit self, take before: Book, is_replacement: Bool) {
  @others.record(Version { book: Frozen.of(before), is_replacement: @is_replacement })
  @is_replacement = is_replacement
}

// The same runs have left and landed, and one that's under way keeps its hours.
spec fn keeps_todays_runs(places: Places, next: Places, today: Day, now: Minute) -> Bool {
  every run in places.timetable() {
    (was, hours) = (places.boat.hours(run.way), next.boat.hours(run.way))
    if run.day == today {
      (hours.start <= now) == (was.start <= now)
        and (hours.end <= now) == (was.end <= now)
        and (hours == was or not (was.start <= now < was.end))
    }
  }
}

// Each new stay is still to come, or passes the check that "They're already here" makes.
spec fn adds_no_party_too_late(places: Places, next: Places, today: Day, now: Minute) -> Bool {
  every id, stay in next.stays {
    places.stays.has(id)
      or today < stay.dates.arrive
      or check_where_the_boat_is(places, stay.dates, today, now) succeeds
  }
}

// Whether the step between these two undid or redid a replacement.
spec fn swaps_books(direction: Direction, from: History, to: History) -> Bool {
  if direction == :undo { from.is_replacement } else { to.is_replacement }
}

// Returns the book that one step leads to from this one, or none if there's no step.
pub fn History.step(edit self, direction: Direction, book: Book, today: Day, now: Minute) -> Book? {
  // A step that's refused is still there to try again.
  claim if fails { identical(self, old self) }

  // Only a whole book can come back when it's too late.
  claim if succeeds and result is some(next) and not swaps_books(direction, old self, self) {
    keeps_todays_runs(book.places, next.places, today, now)
      and adds_no_party_too_late(book.places, next.places, today, now)
  }

  var others = copy @others
  var version = Version { book: Frozen.of(book), is_replacement: @is_replacement }
  has_step = match direction {
    :undo => others.undo(edit version)
    :redo => others.redo(edit version)
  }

  if not has_step { return none }
  is_swap = if direction == :undo { @is_replacement } else { version.is_replacement }
  if not is_swap { check_in_time(book.places, version.book.places, today, now) }
  (@others, @is_replacement) = (others, version.is_replacement)
  version.book.into_owned()
}

// Makes the checks that depend on the time of day, as Save and "They're already here" would.
fn check_in_time(places: Places, next: Places, today: Day, now: Minute) {
  claim if succeeds { keeps_todays_runs(places, next, today, now) }
  claim if succeeds { adds_no_party_too_late(places, next, today, now) }

  check_new_hours(places, next.boat, today, now)
  for id, stay in next.stays {
    if stay.dates.arrive <= today and not places.stays.has(id) {
      check_where_the_boat_is(places, stay.dates, today, now)
    }
  }
}
