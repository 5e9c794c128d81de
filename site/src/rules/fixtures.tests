// A small lodge for the tests of the rules.
import ./boat { Boat, Hours, Seats }
import ./book { Book }
import ./days { Dates }
import ./places { Cabin, CabinId, Id, Places, Stay }
import ./quote { Quote }
import ./request { Party, Request }
import ./terms { Terms }

pub const today = 20_000

// The dates that are this many days after today.
pub fn dates(arrive: Int, leave: Int) -> Dates {
  Dates { arrive: today + arrive, leave: today + leave }
}

pub fn stay(guests: Seats, cabin: CabinId, arrive: Int, leave: Int) -> Stay {
  Stay { guests, cabin, dates: dates(arrive, leave) }
}

pub fn boat_of(seats: Seats) -> Boat {
  Boat {
    seats,
    daylight: Hours { start: 360, end: 1080 },
    down: Hours { start: 420, end: 660 },
    up: Hours { start: 720, end: 1020 },
  }
}

// The cabins are numbered from 1.
pub fn cabins_of(beds: [Seats]) -> Map<CabinId, Cabin> {
  var cabins = Map<CabinId, Cabin>()
  for i, count in beds { cabins[i + 1] = Cabin { name: "Cabin {i + 1}", beds: count } }
  cabins
}

// Cabins 1 and 2 sleep two, cabin 3 sleeps four, and the boat seats five.
pub fn places_with(stays: [Stay]) -> Places {
  var lodge = Places(boat_of(5), cabins_of([2, 2, 4]))
  for i, each in stays {
    lodge.reserve(i + 1, each) catch _ { panic("the stays have to fit") }
  }

  lodge
}

// A guest pays 100 a night, a run costs 250, the shortest stay is two nights, and an offer is held
// for three days.
pub fn empty_book() -> Book {
  terms = Terms {
    lodge: "Test Lodge",
    town: "Tefé",
    currency: :usd,
    nightly_rate: 100,
    run_cost: 250,
    shortest_stay: 2,
    hold_days: 3,
  }

  Book(terms, boat_of(5), cabins_of([2, 2, 4]))
}

pub fn asking(guests: Seats, arrive: Int, leave: Int, name: Str = "Ana") -> Request {
  Request { party: Party { name }, guests, wanted: dates(arrive, leave), received: today }
}

// The stays are all accepted, and numbered from 1.
pub fn book_with(stays: [Stay]) -> Book {
  var book = empty_book()
  for each in stays {
    id = book.add(asking(each.guests, each.dates.arrive - today, each.dates.leave - today))
    book.decide(id, :accept(each.cabin), today - 30) catch _ { panic("the stays have to fit") }
  }

  book
}

// This gives "up 1 shared, down 4 added".
pub fn changes_of(found: Quote) -> Text {
  found.changes.map(it => "{it.run.way.name} {it.run.day - today} {it.effect.name}").join(", ")
}
