// Adds up a stretch of days.
import ./book { Book }
import ./gaps
import ./timetable

pub data Tally {
  nights_sold: Int = 0,  // Nights are counted for each cabin.
  nights_unsellable: Int = 0,
  takings: Int = 0,
  runs: Int = 0,
}

// This covers the days from `first` up to `end`. Only accepted stays count, each by its share of
// nights in that stretch.
pub fn tally(book: Book, first: Int, end: Int, today: Int) -> Tally {
  var total = Tally {}
  for id, stay in book.places.stays {
    :accepted(price) = book.entries[id].status else continue
    nights = max(0, min(end, stay.dates.leave) - max(first, stay.dates.arrive))
    total.nights_sold += nights
    total.takings += price * nights / stay.dates.nights()
  }

  for id, _ in book.places.cabins {
    total.nights_unsellable += gaps.unsellable_nights(book, id, today)
      .count(night => first <= night < end)
  }

  total.runs = timetable.serving(book.accepted_dates()).count(run => first <= run.day < end)
  total
}
