// The timetable as the boatman needs it: each run from today on, and who is aboard.
import ./rules/boat { Run }
import ./rules/book { Book }
import ./rules/places { Id }

// Only the first passenger of a party carries its note. A guest who wasn't named has no name.
pub data Passenger { party: Id, name: Text?, cabin: Text, note: Text, is_on_offer: Bool }

// A tentative run is one that the accepted parties alone wouldn't need.
pub data Sailing { run: Run, passengers: List<Passenger>, is_tentative: Bool }

pub fn sailings(book: Book, today: Int) -> List<Sailing> {
  // These are just the timetable's runs from today on, and none has more passengers than seats.
  claim result.map(sailing => sailing.run)
    == book.places.timetable().filter(run => run.day >= today)
  claim every sailing in result {
    sailing.passengers.size == book.places.seats_taken(sailing.run)
  }

  claim if book.is_ready_for(today) {
    every sailing in result { sailing.passengers.size <= book.places.boat.seats }
  }

  certain = Set.of(book.places.runs_for(book.accepted_dates()))
  ahead = book.places.timetable().filter(run => run.day >= today)
  ahead.map(run => Sailing {
    run,
    passengers: aboard(book, run),
    is_tentative: not certain.has(run),
  })
}

fn aboard(book: Book, run: Run) -> List<Passenger> {
  claim result.size == book.places.seats_taken(run)

  var found = List<Passenger>()
  for id in book.riders(run) { found.append(passengers(book, id)) }
  found
}

fn passengers(book: Book, id: Id) -> List<Passenger> {
  (entry, stay) = (book.entries[id], book.places.stays[id])
  party = entry.request.party
  List.filled_by(stay.guests, seat => Passenger {
    party: id,
    name: if seat == 0 { party.name } else { party.companions.get(seat - 1) },
    cabin: book.places.cabin_name(stay.cabin),
    note: if seat == 0 { party.note } else { "" },
    is_on_offer: entry.status is :offered(_, _),
  })
}

pub fn Sailing.seats_on_offer(self) -> Int { @passengers.count(passenger => passenger.is_on_offer) }
