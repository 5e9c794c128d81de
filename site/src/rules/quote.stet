// What it would mean for the lodge to take a party on certain dates.
import ./boat { Run, Seats }
import ./book { Book }
import ./days { Dates }
import ./gaps
import ./places { CabinId, Places, Stay }
import ./timetable { run_down, run_up }

// What becomes of a run if the party is taken.
pub table Effect | extra_runs: Int {
  shared         | 0   // They ride with other guests.
  filled         | 0   // They ride on a run that would have been empty.
  added          | 1   // The boat goes just for them.
  added_empty    | 1   // It goes empty, to be where it's needed next.
  dropped        | -1  // An empty run is no longer needed.
}

pub data RunChange { run: Run, effect: Effect }

// A cabin that's free for the whole stay and has enough beds.
pub data FreeCabin { key id: CabinId, stranded_nights: List<Int> }

pub type Obstacle = too_late | party_too_large | no_cabin_free | no_seats(Run)

pub data Quote {
  guests: Seats,
  dates: Dates,
  obstacle: Obstacle?,
  cabins: List<FreeCabin>,  // The best choice comes first.
  changes: List<RunChange>,
  price: Int,
  run_cost: Int,
}

pub fn quote(book: Book, guests: Seats, dates: Dates, today: Int) -> Quote {
  // Unless there's an obstacle, the party can be booked into any of the cabins that are listed.
  claim if result.obstacle is none {
    today < dates.arrive
      and not result.cabins.is_empty()
      and (every cabin in result.cabins {
        book.places.shortage(Stay { guests, cabin: cabin.id, dates }) is none
      })
  }

  // If it could be booked into any cabin, there's no obstacle, and that cabin is listed.
  claim every id, _ in book.places.cabins {
    if today < dates.arrive and book.places.shortage(Stay { guests, cabin: id, dates }) is none {
      result.obstacle is none and (any cabin in result.cabins { cabin.id == id })
    }
  }

  cabins = free_cabins(book, guests, dates, today)
  Quote {
    guests,
    dates,
    obstacle: obstacle(book, guests, dates, cabins, today),
    cabins,
    changes: run_changes(book.places, book.places.booked_dates(), dates),
    price: book.terms.price(guests, dates),
    run_cost: book.terms.run_cost,
  }
}

pub fn Quote.extra_runs(self) -> Int { @changes.sum(change => change.effect.extra_runs) }

// What the party pays, less the cost of the extra runs.
pub fn Quote.margin(self) -> Int { @price - @extra_runs() * @run_cost }

// Whether the party would ride on a trip that the boat has to make anyway.
pub fn Quote.shares_a_trip(self) -> Bool {
  @changes.any(change => change.effect is :shared | :filled | :dropped)
}

pub fn Quote.fewest_stranded(self) -> Int { @cabins.first()?.stranded_nights.size else 0 }

// A quote counts on the offers that are out. This is what the party would need without them.
pub fn extra_runs_if_offers_lapse(book: Book, dates: Dates) -> Int {
  run_changes(book.places, book.accepted_dates(), dates).sum(change => change.effect.extra_runs)
}

// The best cabin strands the fewest nights, and then leaves the larger cabins for larger parties.
pub fn free_cabins(book: Book, guests: Seats, dates: Dates, today: Int) -> List<FreeCabin> {
  claim every found in result {
    book.places.is_free(found.id, dates)
      and book.places.cabins.get(found.id) is some(cabin)
      and guests <= cabin.beds
  }

  claim every id, cabin in book.places.cabins {
    if guests <= cabin.beds and book.places.is_free(id, dates) {
      any found in result { found.id == id }
    }
  }

  var free = List<FreeCabin>()
  for id, cabin in book.places.cabins {
    if guests <= cabin.beds and book.places.is_free(id, dates) {
      free.push(FreeCabin { id, stranded_nights: gaps.nights_stranded_by(book, id, dates, today) })
    }
  }

  free.sort_by(cabin => (cabin.stranded_nights.size, book.places.cabins[cabin.id].beds))
  free
}

fn obstacle(book: Book, guests: Seats, dates: Dates, free: [FreeCabin], today: Int) -> Obstacle? {
  (places, up, down) = (book.places, run_up(dates), run_down(dates))
  if guests > places.boat.seats or places.cabins.all((_, cabin) => cabin.beds < guests) {
    return :party_too_large
  }

  if dates.arrive <= today { return :too_late }
  if free.is_empty() { return :no_cabin_free }
  if places.seats_taken(up) + guests > places.boat.seats { return :no_seats(up) }
  if places.seats_taken(down) + guests > places.boat.seats { return :no_seats(down) }
  none
}

// Compares the timetables with and without one more stay. The changes come in order of time.
fn run_changes(places: Places, booked: [Dates], dates: Dates) -> List<RunChange> {
  before = Set.of(places.runs_for(booked))
  after = Set.of(places.runs_for(booked + [dates]))

  var changes = List<RunChange>()
  for run in after {
    is_theirs = run == run_up(dates) or run == run_down(dates)
    if not before.has(run) {
      changes.push(RunChange { run, effect: if is_theirs { :added } else { :added_empty } })
    } else if is_theirs {
      has_company = booked.any(other => run == run_up(other) or run == run_down(other))
      changes.push(RunChange { run, effect: if has_company { :shared } else { :filled } })
    }
  }

  for run in before {
    if not after.has(run) { changes.push(RunChange { run, effect: :dropped }) }
  }

  changes.sorted_by(change => change.run.half_day())
}
