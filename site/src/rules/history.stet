// The versions of the book that Undo and Redo go between. No other file can get at them, so one can
// only come back through History.step.
import extra/undo
import ./boat { Minute }
import ./book { BoatElsewhere, Book, TooLateToRetime, check_where_the_boat_is }
import ./days { Day }

pub type Direction = undo | redo

// A book is a replacement if a restore, a fresh start or the sample put it in the last one's place.
data Version { book: Frozen<Book>, is_replacement: Bool }

pub type History {
  others: undo.History<Version>,
  is_replacement: Bool = false,  // This is about the book that's in use.
}

pub fn History.new() -> History { History { others: undo.History<Version>.new(max_steps: 50) } }

pub fn History.can_undo(self) -> Bool { @others.can_undo() }
pub fn History.can_redo(self) -> Bool { @others.can_redo() }

pub fn History.record_change(edit self, take before: Book) { @record(before, false) }
pub fn History.record_replacement(edit self, take before: Book) { @record(before, true) }

fn History.record(edit self, take before: Book, is_replacement: Bool) {
  @others.record(Version { book: Frozen.of(before), is_replacement: @is_replacement })
  @is_replacement = is_replacement
}

// Whether the step between these two undid or redid a replacement.
spec fn swaps_books(direction: Direction, from: History, to: History) -> Bool {
  if direction == :undo { from.is_replacement } else { to.is_replacement }
}

// Returns the book that one step leads to from this one, or none if there's no step.
pub fn History.step(edit self, direction: Direction, book: Book, today: Day, now: Minute) -> Book?
    fails TooLateToRetime | BoatElsewhere {
  // A step doesn't change which of today's runs have left or landed, or the one that's under way.
  claim if succeeds and result is some(next) and not swaps_books(direction, old self, self) {
    every run in book.places.timetable() {
      (was, hours) = (book.places.boat.hours(run.way), next.places.boat.hours(run.way))
      if run.day == today {
        (hours.start <= now) == (was.start <= now)
          and (hours.end <= now) == (was.end <= now)
          and (hours == was or not (was.start <= now < was.end))
      }
    }
  }

  // Any stay that it adds is still to come, or passes the check that "They're already here" makes.
  claim if succeeds and result is some(next) and not swaps_books(direction, old self, self) {
    every id, stay in next.places.stays {
      book.places.stays.has(id)
        or today < stay.dates.arrive
        or check_where_the_boat_is(book.places, stay.dates, today, now) succeeds
    }
  }

  var version = Version { book: Frozen.of(book), is_replacement: @is_replacement }
  has_step = match direction {
    :undo => @others.undo(edit version)
    :redo => @others.redo(edit version)
  }

  if not has_step { return none }
  @is_replacement = version.is_replacement
  version.book.into_owned()
}
