// What it takes for an offer to be given a later last day.
import ./book { Book }
import ./days { Day }
import ./places { Id, Stay }
import ./quote { Obstacle, quote }
import ./request { Offer }

pub type NoMoreTime =
  | day_is_past
  | day_is_no_later
  | outlasts_arrival
  // The rest only stop an offer that has expired, and do so whatever the day.
  | other_number_of_guests
  | no_places(Obstacle)

pub fn check_last_day(offer: Offer, until: Int, today: Day) {
  if until < today { fail NoMoreTime.day_is_past }
  if until <= offer.until { fail NoMoreTime.day_is_no_later }
  if until >= offer.stay.dates.arrive { fail NoMoreTime.outlasts_arrival }
}

// The places that an expired offer would take back. The guest was never told which cabin, so
// another will do if its own has gone.
pub fn places_to_take_back(book: Book, id: Id, offer: Offer, today: Day) -> Stay {
  was = offer.stay
  if book.entries[id].request.guests != was.guests { fail NoMoreTime.other_number_of_guests }
  found = quote(book, was.guests, was.dates, today)
  if found.obstacle is some(obstacle) { fail NoMoreTime.no_places(obstacle) }
  if book.places.shortage(was) is none { was } else { Stay { ..was, cabin: found.cabins[0].id } }
}
