// What it would mean for the lodge to give an accepted party other dates or guests.
import ./boat { Minute, Seats }
import ./book { Book, repriced }
import ./days { Dates, Day }
import ./gaps
import ./made { check_runs_made }
import ./places { Id, Places, Stay, dates_with }
import ./quote { Booking, FreeCabin, Obstacle, Quote, is_too_large, run_changes }
import ./timetable { run_up }

// There's none unless the party is accepted.
pub fn requote(book: Book, id: Id, guests: Seats, dates: Dates, today: Day, now: Minute) -> Quote? {
  claim (result is none) == (book.accepted_stay(id) is none)

  // Unless there's an obstacle, the change can be made in any of the cabins that are listed.
  claim if result is some(found) and found.obstacle is none {
    not found.cabins.is_empty()
      and (every cabin in found.cabins {
        book.places.can_change(id, Stay { guests, cabin: cabin.id, dates }, today, now)
      })
  }

  // If it could be made in any cabin, there's no obstacle, and that cabin is listed.
  claim every cabin_id, _ in book.places.cabins {
    if result is some(found)
        and book.places.can_change(id, Stay { guests, cabin: cabin_id, dates }, today, now) {
      found.obstacle is none and (any cabin in found.cabins { cabin.id == cabin_id })
    }
  }

  :accepted(price) = (try book.entries.get(id)).status else return none
  (places, was) = (book.places, book.places.stays[id])
  cabins = cabins_for(book, id, guests, dates, today, now)
  stay = Stay { guests, cabin: cabins.first()?.id else was.cabin, dates }
  before = places.timetable()
  after = places.runs_after_change(dates_with(places.stays, id, dates), today, now)

  var found = obstacle(places, id, stay, today, now)
  if found is none {
    check_runs_made(places.boat, before, after, today, now) catch refusal {
      found = :boat_elsewhere(refusal)
    }
  }

  changes = run_changes(before, after, places.without(id).booked_dates(), was.dates, dates)
    .filter(it => it.effect.extra_runs != 0 or not places.boat.has_left(it.run, today, now))
  has_former_currency = book.currency_of(id) != book.terms.currency
  Quote {
    guests,
    dates,
    obstacle: found,
    cabins,
    changes,
    price: repriced(price, was, guests, dates),
    run_cost: book.terms.run_cost,
    replaces: Booking { id, stay: was, price, has_former_currency },
  }
}

// Whether the change is in time and has its cabin and seats, wherever the boat is.
pub fn has_places(
  book: Book,
  id: Id,
  guests: Seats,
  dates: Dates,
  today: Day,
  now: Minute,
) -> Bool {
  cabin = cabins_for(book, id, guests, dates, today, now).first()?.id else return false
  obstacle(book.places, id, Stay { guests, cabin, dates }, today, now) is none
}

// The runs that the change would add, less those it would save, if the open offers fell through.
pub fn extra_runs_if_offers_lapse(
  book: Book,
  id: Id,
  dates: Dates,
  today: Day,
  now: Minute,
) -> Int {
  var accepted = copy book.places.stays
  accepted.retain((other, _) => book.accepted_stay(other) is not none)
  book.places.runs_after_change(dates_with(accepted, id, dates), today, now).size
    - book.places.runs_for(book.accepted_dates()).size
}

spec fn suits(places: Places, id: Id, stay: Stay, today: Day, now: Minute) -> Bool {
  places.stays.get(id) is some(was)
    and (stay.cabin == was.cabin or not places.boat.has_left(run_up(was.dates), today, now))
    and places.cabins.get(stay.cabin) is some(cabin)
    and stay.guests <= cabin.beds
    and places.without(id).is_free(stay.cabin, stay.dates)
}

// The party's own cabin comes first, and it's the only one once their run up has left.
fn cabins_for(
  book: Book,
  id: Id,
  guests: Seats,
  dates: Dates,
  today: Day,
  now: Minute,
) -> List<FreeCabin> {
  claim every found in result {
    suits(book.places, id, Stay { guests, cabin: found.id, dates }, today, now)
  }

  claim every cabin, _ in book.places.cabins {
    if suits(book.places, id, Stay { guests, cabin, dates }, today, now) {
      any found in result { found.id == cabin }
    }
  }

  (was, others) = (book.places.stays[id], book.places.without(id))
  can_move = not others.boat.has_left(run_up(was.dates), today, now)
  vacated = gaps.nights_vacated_by(book, id, today)

  var free = List<FreeCabin>()
  for cabin_id, cabin in book.places.cabins {
    invariant every found in free {
      suits(book.places, id, Stay { guests, cabin: found.id, dates }, today, now)
    }

    invariant every done, _ in book.places.cabins {
      if not _rest.has(done)
          and suits(book.places, id, Stay { guests, cabin: done, dates }, today, now) {
        any found in free { found.id == done }
      }
    }

    is_theirs = cabin_id == was.cabin
    if (is_theirs or can_move) and guests <= cabin.beds and others.is_free(cabin_id, dates) {
      free.push(FreeCabin {
        id: cabin_id,
        stranded_nights: gaps.nights_stranded_by(book, cabin_id, dates, today, without: id),
        vacated_nights: vacated.filter(night => not (is_theirs and dates.has_night(night))),
      })
    }
  }

  free.sort_by(it => (it.id != was.cabin, it.stranded_nights.size, others.cabins[it.id].beds))
  free
}

// The stay is in the best cabin that's free, or else in the party's own.
fn obstacle(places: Places, id: Id, stay: Stay, today: Day, now: Minute) -> Obstacle? {
  was = places.stays[id]
  if places.lateness(was, stay, today, now) is some(lateness) {
    return :too_late_to_change(lateness)
  }

  shortage = try places.shortage_for(id, stay)
  has_come_up = places.boat.has_left(run_up(was.dates), today, now)
  if not has_come_up and is_too_large(places, stay.guests) { return :party_too_large }
  if shortage is :no_seats(run) { return :no_seats(run) }
  if has_come_up { :cannot_keep_cabin } else { :no_cabin_free }
}
