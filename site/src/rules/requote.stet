// What it would mean for the lodge to give an accepted party other dates or guests.
import ./boat { Minute, Seats }
import ./book { Book, repriced }
import ./days { Dates, Day }
import ./made { check_runs_made }
import ./places { Id, Places, Stay, dates_with }
import ./quote { Booking, Obstacle, Quote, find_obstacle, free_cabins, run_changes }
import ./timetable { run_up }

// There's none unless the party is accepted.
pub fn requote(book: Book, id: Id, guests: Seats, dates: Dates, today: Day, now: Minute) -> Quote? {
  claim (result is none) == (book.accepted_stay(id) is none)

  // Unless there's an obstacle, the change can be made in any of the cabins that are listed.
  claim if result is some(found) and found.obstacle is none {
    not found.cabins.is_empty()
      and (every cabin in found.cabins {
        book.places.can_change(id, Stay { guests, cabin: cabin.id, dates }, today, now)
      })
  }

  // If it could be made in any cabin, there's no obstacle, and that cabin is listed.
  claim every cabin_id, _ in book.places.cabins {
    if result is some(found)
        and book.places.can_change(id, Stay { guests, cabin: cabin_id, dates }, today, now) {
      found.obstacle is none and (any cabin in found.cabins { cabin.id == cabin_id })
    }
  }

  (places, was) = (book.places, try booking(book, id, today, now))
  cabins = free_cabins(book, guests, dates, today, replaces: was)
  before = places.timetable()
  after = places.runs_after_change(dates_with(places.stays, id, dates), today, now)

  var found = too_late(places, was, guests, dates, today, now)
  if found is none {
    found = find_obstacle(places, guests, dates, cabins, today, replaces: was)
  }

  if found is none {
    check_runs_made(places.boat, before, after, today, now) catch refusal {
      found = :boat_elsewhere(refusal)
    }
  }

  changes = run_changes(before, after, places.without(id).booked_dates(), was.stay.dates, dates)
    .filter(it => it.effect.extra_runs != 0 or not places.boat.has_left(it.run, today, now))
  Quote {
    guests,
    dates,
    obstacle: found,
    cabins,
    changes,
    price: repriced(was.price, was.stay, guests, dates),
    run_cost: book.terms.run_cost,
    replaces: was,
  }
}

// Whether the change is in time and has its cabin and seats, wherever the boat is.
pub fn has_places(
  book: Book,
  was: Booking,
  guests: Seats,
  dates: Dates,
  today: Day,
  now: Minute,
) -> Bool {
  if too_late(book.places, was, guests, dates, today, now) is not none { return false }
  cabins = free_cabins(book, guests, dates, today, replaces: was)
  find_obstacle(book.places, guests, dates, cabins, today, replaces: was) is none
}

fn booking(book: Book, id: Id, today: Day, now: Minute) -> Booking? {
  :accepted(price) = (try book.entries.get(id)).status else return none
  stay = book.places.stays[id]
  Booking {
    id,
    stay,
    price,
    has_former_currency: book.currency_of(id) != book.terms.currency,
    has_come_up: book.places.boat.has_left(run_up(stay.dates), today, now),
  }
}

// This asks about their own cabin, since they're only shown others while they can move.
fn too_late(
  places: Places,
  was: Booking,
  guests: Seats,
  dates: Dates,
  today: Day,
  now: Minute,
) -> Obstacle? {
  lateness = try places.lateness(was.stay, Stay { ..was.stay, guests, dates }, today, now)
  :too_late_to_change(lateness, was.stay.dates)
}
