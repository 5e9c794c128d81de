// Adds up a stretch of days.
import ./book { Book }
import ./gaps
import ./terms { Currency }

pub data Tally {
  nights_sold: Int = 0,  // Nights are counted for each cabin.
  nights_unsellable: Int = 0,
  takings: Int = 0,
  // These were quoted before the lodge changed its currency, so they can't be added to the rest.
  other_takings: Map<Currency, Int> = Map(),
  runs: Int = 0,
}

// This covers the days from `first` up to `end`. Only accepted stays count, each by its share of
// nights in that stretch.
pub fn tally(book: Book, first: Int, end: Int, today: Int) -> Tally {
  var total = Tally {}
  for id, stay in book.places.stays {
    :accepted(price) = book.entries[id].status else continue
    nights = max(0, min(end, stay.dates.leave) - max(first, stay.dates.arrive))
    if nights == 0 { continue }
    total.nights_sold += nights
    (share, currency) = (price * nights / stay.dates.nights(), book.currency_of(id))
    if currency == book.terms.currency {
      total.takings += share
    } else {
      total.other_takings.get_or_insert(currency, 0) += share
    }
  }

  for id, _ in book.places.cabins {
    total.nights_unsellable += gaps.unsellable_nights(book, id, today)
      .count(night => first <= night < end)
  }

  total.runs = book.places.runs_for(book.accepted_dates()).count(run => first <= run.day < end)
  total
}
