// Finds the nights that are free but can't be sold, since too few of them lie together.
import ./book { Book }
import ./days { Dates }
import ./places { CabinId }

// Tomorrow night is the first that can be booked, so a gap can also lie between now and a stay.
fn short_gaps(stays: [Dates], shortest_stay: Int, today: Int) -> List<Int> {
  var nights = List<Int>(), free_from = today + 1
  for dates in stays.sorted_by(dates => dates.arrive) {
    if dates.arrive - free_from < shortest_stay {
      for night in free_from..dates.arrive { nights.push(night) }
    }

    free_from = max(free_from, dates.leave)
  }

  nights
}

fn booked_dates(book: Book, cabin: CabinId) -> List<Dates> {
  book.places.stays.values().filter(stay => stay.cabin == cabin).map(stay => stay.dates)
}

pub fn unsellable_nights(book: Book, cabin: CabinId, today: Int) -> List<Int> {
  short_gaps(booked_dates(book, cabin), book.terms.shortest_stay, today)
}

// The nights that could be sold now, but couldn't if the cabin were taken on these dates.
pub fn nights_stranded_by(book: Book, cabin: CabinId, dates: Dates, today: Int) -> List<Int> {
  already = unsellable_nights(book, cabin, today)
  with_stay = short_gaps(booked_dates(book, cabin) + [dates], book.terms.shortest_stay, today)
  with_stay.filter(night => not already.has(night))
}
