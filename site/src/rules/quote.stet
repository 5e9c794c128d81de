// What it would mean for the lodge to take a party on certain dates.
import ./boat { Run, Seats }
import ./book { Book }
import ./days { Dates }
import ./gaps
import ./made { RunHasLeft }
import ./places { CabinId, Id, Lateness, Places, Stay }
import ./timetable { run_down, run_up }

// What becomes of a run if the party is taken.
pub table Effect | extra_runs: Int {
  shared         | 0   // They ride with other guests.
  filled         | 0   // They ride on a run that would have been empty.
  added          | 1   // The boat goes just for them.
  added_empty    | 1   // It goes empty, to be where it's needed next.
  dropped        | -1  // An empty run is no longer needed.
  // The rest only come of changing a stay.
  kept           | 0   // They ride on their own, as they were going to.
  emptied        | 0   // It was just for them, and now goes empty.
  saved          | -1  // It's no longer needed.
}

pub data RunChange { run: Run, effect: Effect }

// A cabin that's free for the whole stay and has enough beds.
pub data FreeCabin {
  key id: CabinId,
  stranded_nights: List<Int>,
  // A change can also leave unsellable nights where the party was going to be.
  vacated_nights: List<Int> = [],
}

pub fn FreeCabin.unsellable_nights(self) -> List<Int> {
  (@stranded_nights + @vacated_nights).sorted()
}

pub type Obstacle =
  | too_late
  | party_too_large
  | no_cabin_free
  | no_seats(Run)
  // The rest only stop a change.
  | too_late_to_change(Lateness)
  | cannot_keep_cabin
  | boat_elsewhere(RunHasLeft)

// An accepted party's stay and price. The lodge may have changed its currency since.
pub data Booking { id: Id, stay: Stay, price: Int, has_former_currency: Bool }

pub data Quote {
  guests: Seats,
  dates: Dates,
  obstacle: Obstacle?,
  cabins: List<FreeCabin>,  // The best choice comes first.
  changes: List<RunChange>,
  price: Int,
  run_cost: Int,
  replaces: Booking? = none,  // This is given if it's the quote for a change.
}

pub fn quote(book: Book, guests: Seats, dates: Dates, today: Int) -> Quote {
  // Unless there's an obstacle, the party can be booked into any of the cabins that are listed.
  claim if result.obstacle is none {
    today < dates.arrive
      and not result.cabins.is_empty()
      and (every cabin in result.cabins {
        book.places.shortage(Stay { guests, cabin: cabin.id, dates }) is none
      })
  }

  // If it could be booked into any cabin, there's no obstacle, and that cabin is listed.
  claim every id, _ in book.places.cabins {
    if today < dates.arrive and book.places.shortage(Stay { guests, cabin: id, dates }) is none {
      result.obstacle is none and (any cabin in result.cabins { cabin.id == id })
    }
  }

  cabins = free_cabins(book, guests, dates, today)
  Quote {
    guests,
    dates,
    obstacle: obstacle(book, guests, dates, cabins, today),
    cabins,
    changes: runs_to_add(book.places, book.places.booked_dates(), dates),
    price: book.terms.price(guests, dates),
    run_cost: book.terms.run_cost,
  }
}

pub fn Quote.extra_runs(self) -> Int { @changes.sum(change => change.effect.extra_runs) }

// What the timetable would become.
pub fn Quote.runs_after(self, before: [Run]) -> List<Run> {
  added = @changes.filter(change => change.effect.extra_runs > 0).map(change => change.run)
  gone = @changes.filter(change => change.effect.extra_runs < 0).map(change => change.run)
  (before.filter(run => not gone.has(run)) + added).sorted_by(run => run.half_day())
}

pub fn Quote.extra_price(self) -> Int { @price - (@replaces?.price else 0) }
pub fn Quote.extra_cost(self) -> Int { @extra_runs() * @run_cost }

// What more the party pays, less the cost of the extra runs. It means nothing in two currencies.
pub fn Quote.margin(self) -> Int { @extra_price() - @extra_cost() }

pub fn Quote.has_two_currencies(self) -> Bool { @replaces?.has_former_currency == true }

// Whether it's for the very dates and guests that the party has already.
pub fn Quote.is_as_booked(self) -> Bool {
  @replaces is some(was) and (was.stay.dates, was.stay.guests) == (@dates, @guests)
}

// Whether the party would ride on a trip that the boat has to make anyway.
pub fn Quote.shares_a_trip(self) -> Bool {
  @changes.any(change => change.effect is :shared | :filled | :dropped)
}

pub fn Quote.fewest_stranded(self) -> Int { @cabins.first()?.unsellable_nights().size else 0 }

// A quote counts on the offers that are out. This is what the party would need without them.
pub fn extra_runs_if_offers_lapse(book: Book, dates: Dates) -> Int {
  runs_to_add(book.places, book.accepted_dates(), dates).sum(change => change.effect.extra_runs)
}

// The best cabin strands the fewest nights, and then leaves the larger cabins for larger parties.
pub fn free_cabins(book: Book, guests: Seats, dates: Dates, today: Int) -> List<FreeCabin> {
  claim every found in result {
    book.places.is_free(found.id, dates)
      and book.places.cabins.get(found.id) is some(cabin)
      and guests <= cabin.beds
  }

  claim every id, cabin in book.places.cabins {
    if guests <= cabin.beds and book.places.is_free(id, dates) {
      any found in result { found.id == id }
    }
  }

  var free = List<FreeCabin>()
  for id, cabin in book.places.cabins {
    if guests <= cabin.beds and book.places.is_free(id, dates) {
      free.push(FreeCabin { id, stranded_nights: gaps.nights_stranded_by(book, id, dates, today) })
    }
  }

  free.sort_by(cabin => (cabin.stranded_nights.size, book.places.cabins[cabin.id].beds))
  free
}

fn obstacle(book: Book, guests: Seats, dates: Dates, free: [FreeCabin], today: Int) -> Obstacle? {
  (places, up, down) = (book.places, run_up(dates), run_down(dates))
  if is_too_large(places, guests) { return :party_too_large }
  if dates.arrive <= today { return :too_late }
  if free.is_empty() { return :no_cabin_free }
  if places.seats_taken(up) + guests > places.boat.seats { return :no_seats(up) }
  if places.seats_taken(down) + guests > places.boat.seats { return :no_seats(down) }
  none
}

pub fn is_too_large(places: Places, guests: Seats) -> Bool {
  guests > places.boat.seats or places.cabins.all((_, cabin) => cabin.beds < guests)
}

fn runs_to_add(places: Places, booked: [Dates], dates: Dates) -> List<RunChange> {
  run_changes(places.runs_for(booked), places.runs_for(booked + [dates]), booked, none, dates)
}

// Compares the timetables before and after a party is given these dates, in place of any that it
// had. The changes come in order of time.
pub fn run_changes(
  old_runs: [Run],
  new_runs: [Run],
  others: [Dates],
  had: Dates?,
  dates: Dates,
) -> List<RunChange> {
  (before, after) = (Set.of(old_runs), Set.of(new_runs))
  var changes = List<RunChange>()
  for run in after {
    (is_theirs, was_theirs) = (is_ridden(run, dates), had is some(it) and is_ridden(run, it))
    if not before.has(run) {
      changes.push(RunChange { run, effect: if is_theirs { :added } else { :added_empty } })
    } else if is_theirs {
      alone: Effect = if was_theirs { :kept } else { :filled }
      has_company = others.any(other => is_ridden(run, other))
      changes.push(RunChange { run, effect: if has_company { :shared } else { alone } })
    } else if was_theirs and not others.any(other => is_ridden(run, other)) {
      changes.push(RunChange { run, effect: :emptied })
    }
  }

  for run in before {
    if not after.has(run) {
      changes.push(RunChange { run, effect: if had is none { :dropped } else { :saved } })
    }
  }

  changes.sorted_by(change => change.run.half_day())
}

fn is_ridden(run: Run, dates: Dates) -> Bool { run == run_up(dates) or run == run_down(dates) }
