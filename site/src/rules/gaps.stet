// Finds the nights that are free but can't be sold, since too few of them lie together.
import ./book { Book }
import ./days { Dates }
import ./places { CabinId, Id }

// Tomorrow night is the first that can be booked, so a gap can also lie between now and a stay.
fn short_gaps(stays: [Dates], shortest_stay: Int, today: Int) -> List<Int> {
  var nights = List<Int>(), free_from = today + 1
  for dates in stays.sorted_by(dates => dates.arrive) {
    if dates.arrive - free_from < shortest_stay {
      for night in free_from..dates.arrive { nights.push(night) }
    }

    free_from = max(free_from, dates.leave)
  }

  nights
}

fn booked_dates(book: Book, cabin: CabinId, without: Id?) -> List<Dates> {
  var found = List<Dates>()
  for id, stay in book.places.stays {
    if stay.cabin == cabin and id != without { found.push(stay.dates) }
  }

  found
}

// `without` is a party whose own nights count as free, since its stay is being changed.
pub fn unsellable_nights(book: Book, cabin: CabinId, today: Int, without: Id? = none) -> List<Int> {
  short_gaps(booked_dates(book, cabin, without), book.terms.shortest_stay, today)
}

// The nights that could be sold now, but couldn't if the cabin were taken on these dates.
pub fn nights_stranded_by(
  book: Book,
  cabin: CabinId,
  dates: Dates,
  today: Int,
  without: Id? = none,
) -> List<Int> {
  already = unsellable_nights(book, cabin, today, without: without)
  with_stay =
    short_gaps(booked_dates(book, cabin, without) + [dates], book.terms.shortest_stay, today)
  with_stay.filter(night => not already.has(night))
}

// The nights that are sold now, but would be unsellable if this party left its cabin.
pub fn nights_vacated_by(book: Book, id: Id, today: Int) -> List<Int> {
  stay = book.places.stays[id]
  unsellable_nights(book, stay.cabin, today, without: id)
    .filter(night => stay.dates.has_night(night))
}
