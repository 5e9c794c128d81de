// What it would mean for the lodge to take a party on certain dates.
import ./boat { Minute, Run, Seats }
import ./book { Book }
import ./days { Dates, Day }
import ./gaps
import ./made { RunHasLeft }
import ./places { CabinId, Id, Lateness, Places, Stay }
import ./request { Price }

// What becomes of a run if the party is taken.
pub table Effect | extra_runs: Int {
  shared         | 0   // They ride with other guests.
  filled         | 0   // They ride on a run that would have been empty.
  added          | 1   // The boat goes just for them.
  added_empty    | 1   // It goes empty, to be where it's needed next.
  dropped        | -1  // An empty run is no longer needed.
  // The rest only come of changing a stay.
  kept           | 0   // They ride on their own, as they were going to.
  emptied        | 0   // It was just for them, and now goes empty.
  saved          | -1  // It's no longer needed.
}

pub data RunChange { run: Run, effect: Effect }

// A cabin that's free for the whole stay and has enough beds.
pub data FreeCabin {
  key id: CabinId,
  stranded_nights: List<Int>,
  // A change can also leave unsellable nights where the party was going to be.
  vacated_nights: List<Int>,
}

pub fn FreeCabin.unsellable_nights(self) -> List<Int> {
  (@stranded_nights + @vacated_nights).sorted()
}

pub type Obstacle =
  | too_late
  | party_too_large
  | no_cabin_free
  | no_seats(Run)
  // The rest only stop a change.
  | too_late_to_change(Lateness, was: Dates)
  | cannot_keep_cabin(Booking)
  | boat_elsewhere(RunHasLeft)

// An accepted party's stay and price, as they stand when a change is weighed.
pub data Booking {
  id: Id,
  stay: Stay,
  price: Price,
  has_former_currency: Bool,  // The lodge has changed its currency since they were quoted.
  has_come_up: Bool,          // Their run up has left.
}

pub data Quote {
  guests: Seats,
  dates: Dates,
  obstacle: Obstacle?,
  cabins: List<FreeCabin>,  // The best choice comes first.
  changes: List<RunChange>,
  price: Int,
  run_cost: Int,
  replaces: Booking? = none,  // This is given if it's the quote for a change.
}

pub fn quote(book: Book, guests: Seats, dates: Dates, today: Int) -> Quote {
  // Unless there's an obstacle, the party can be booked into any of the cabins that are listed.
  claim if result.obstacle is none {
    today < dates.arrive
      and not result.cabins.is_empty()
      and (every cabin in result.cabins {
        book.places.shortage(Stay { guests, cabin: cabin.id, dates }) is none
      })
  }

  // If it could be booked into any cabin, there's no obstacle, and that cabin is listed.
  claim every id, _ in book.places.cabins {
    if today < dates.arrive and book.places.shortage(Stay { guests, cabin: id, dates }) is none {
      result.obstacle is none and (any cabin in result.cabins { cabin.id == id })
    }
  }

  (places, booked) = (book.places, book.places.booked_dates())
  cabins = free_cabins(book, guests, dates, today)
  Quote {
    guests,
    dates,
    obstacle: find_obstacle(places, guests, dates, cabins, today),
    cabins,
    changes: run_changes(
      places.runs_for(booked),
      places.runs_for(booked + [dates]),
      booked,
      none,
      dates,
    ),
    price: book.terms.price(guests, dates),
    run_cost: book.terms.run_cost,
  }
}

pub fn Quote.extra_runs(self) -> Int { @changes.sum(change => change.effect.extra_runs) }

// What the timetable would become.
pub fn Quote.runs_after(self, before: [Run]) -> List<Run> {
  added = @changes.filter(change => change.effect.extra_runs > 0).map(change => change.run)
  gone = @changes.filter(change => change.effect.extra_runs < 0).map(change => change.run)
  (before.filter(run => not gone.has(run)) + added).sorted_by(run => run.half_day())
}

pub fn Quote.extra_price(self) -> Int { @price - (@replaces?.price else 0) }
pub fn Quote.extra_cost(self) -> Int { @extra_runs() * @run_cost }

// What more the party pays, less the cost of the extra runs. It means nothing in two currencies.
pub fn Quote.margin(self) -> Int { @extra_price() - @extra_cost() }

pub fn Quote.has_two_currencies(self) -> Bool { @replaces?.has_former_currency == true }

// Whether it's for the very dates and guests that the party has already.
pub fn Quote.is_as_booked(self) -> Bool {
  @replaces is some(was) and (was.stay.dates, was.stay.guests) == (@dates, @guests)
}

// Whether the party would ride on a trip that the boat has to make anyway.
pub fn Quote.shares_a_trip(self) -> Bool {
  @changes.any(change => change.effect is :shared | :filled | :dropped)
}

pub fn Quote.fewest_stranded(self) -> Int { @cabins.first()?.unsellable_nights().size else 0 }

// A quote counts on the offers that are out. These are its extra runs without them.
pub fn Quote.extra_runs_if_offers_lapse(self, book: Book, today: Day, now: Minute) -> Int {
  stays = book.accepted_dates(without: @replaces?.id) + [@dates]
  after = if @replaces is none {
    book.places.runs_for(stays)
  } else {
    book.places.runs_after_change(stays, today, now)
  }

  after.size - book.places.runs_for(book.accepted_dates()).size
}

// A party that's changing its stay can have its own places, and no other cabin once it has come up.
spec fn suits(places: Places, stay: Stay, replaces: Booking?) -> Bool {
  places.cabins.get(stay.cabin) is some(cabin) and stay.guests <= cabin.beds and match replaces {
    none => places.is_free(stay.cabin, stay.dates)
    some(was) => (stay.cabin == was.stay.cabin or not was.has_come_up)
      and places.without(was.id).is_free(stay.cabin, stay.dates)
  }
}

// The party's own cabin comes first, if it has one. Otherwise the best strands the fewest nights,
// and then leaves the larger cabins for larger parties.
pub fn free_cabins(
  book: Book,
  guests: Seats,
  dates: Dates,
  today: Int,
  replaces: Booking? = none,
) -> List<FreeCabin> {
  claim every found in result {
    suits(book.places, Stay { guests, cabin: found.id, dates }, replaces)
  }

  claim every cabin, _ in book.places.cabins {
    if suits(book.places, Stay { guests, cabin, dates }, replaces) {
      any found in result { found.id == cabin }
    }
  }

  (party, own_cabin) = (replaces?.id, replaces?.stay.cabin)
  can_move = replaces?.has_come_up != true
  vacated = if party is some(id) { gaps.nights_vacated_by(book, id, today) } else { [] }

  var free = List<FreeCabin>()
  for id, cabin in book.places.cabins {
    invariant every found in free {
      suits(book.places, Stay { guests, cabin: found.id, dates }, replaces)
    }

    invariant every done, _ in book.places.cabins {
      if not _rest.has(done) and suits(book.places, Stay { guests, cabin: done, dates }, replaces) {
        any found in free { found.id == done }
      }
    }

    is_theirs = id == own_cabin
    if (is_theirs or can_move)
        and guests <= cabin.beds
        and book.places.is_free(id, dates, without: party) {
      free.push(FreeCabin {
        id,
        stranded_nights: gaps.nights_stranded_by(book, id, dates, today, without: party),
        vacated_nights: vacated.filter(night => not (is_theirs and dates.has_night(night))),
      })
    }
  }

  free.sort_by(it => (it.id != own_cabin, it.stranded_nights.size, book.places.cabins[it.id].beds))
  free
}

// What stops the party from having the best of these cabins, and its seats. A change has its own
// rules about being in time, which requote.stet checks first.
pub fn find_obstacle(
  places: Places,
  guests: Seats,
  dates: Dates,
  free: [FreeCabin],
  today: Int,
  replaces: Booking? = none,
) -> Obstacle? {
  if replaces is some(was) and was.has_come_up {
    if free.is_empty() { return :cannot_keep_cabin(was) }
  } else {
    if is_too_large(places, guests) { return :party_too_large }
    if replaces is none and dates.arrive <= today { return :too_late }
    if free.is_empty() { return :no_cabin_free }
  }

  stay = Stay { guests, cabin: free[0].id, dates }
  shortage = if replaces is some(was) {
    places.shortage_for(was.id, stay)
  } else {
    places.shortage(stay)
  }

  if shortage is some(:no_seats(run)) { :no_seats(run) } else { none }
}

fn is_too_large(places: Places, guests: Seats) -> Bool {
  guests > places.boat.seats or places.cabins.all((_, cabin) => cabin.beds < guests)
}

// Compares the timetables before and after a party is given these dates, in place of any that it
// had. The changes come in order of time.
pub fn run_changes(
  old_runs: [Run],
  new_runs: [Run],
  others: [Dates],
  had: Dates?,
  dates: Dates,
) -> List<RunChange> {
  (before, after) = (Set.of(old_runs), Set.of(new_runs))
  var changes = List<RunChange>()
  for run in after {
    (is_theirs, was_theirs) = (run.carries(dates), had is some(it) and run.carries(it))
    if not before.has(run) {
      changes.push(RunChange { run, effect: if is_theirs { :added } else { :added_empty } })
    } else if is_theirs {
      alone: Effect = if was_theirs { :kept } else { :filled }
      has_company = others.any(other => run.carries(other))
      changes.push(RunChange { run, effect: if has_company { :shared } else { alone } })
    } else if was_theirs and not others.any(other => run.carries(other)) {
      changes.push(RunChange { run, effect: :emptied })
    }
  }

  for run in before {
    if not after.has(run) {
      changes.push(RunChange { run, effect: if had is none { :dropped } else { :saved } })
    }
  }

  changes.sorted_by(change => change.run.half_day())
}
