// Giving an offer a later last day.
part of book

pub type NoMoreTime =
  | day_is_past
  | day_is_no_later
  | outlasts_arrival
  // The rest only stop an offer that has expired, and do so whatever the day.
  | other_number_of_guests
  | no_places(Obstacle)

// Has the offer that `was` gives last until the end of a later day, even if it has expired.
pub fn Book.give_more_time(edit self, id: Id, was: Offer, until: Int, today: Day) {
  claim if fails { identical(self, old self) }
  claim keeps_other_parties(old self, self, id)
  claim same_arrivals(old @places, @places, today)

  // It takes the offer that the owner has seen, a later day that's in time, and room for the party.
  claim succeeds
    == (old @offer_to(id) == was
      and today <= until
      and was.until < until < was.stay.dates.arrive
      and (old @entries).get(id)?.request.guests == was.stay.guests
      and ((old @places).stays.has(id)
        or (any cabin, _ in @places.cabins {
          (old @places).shortage(Stay { ..was.stay, cabin }) is none
        })))

  // It's then open on the terms that were offered, and its letter is to be sent.
  claim if succeeds {
    @entries.get(id) is some(entry)
      and entry.status is :offered(price, last_day)
      and (price, @currency_of(id)) == (was.price, was.currency)
      and last_day == until
      and entry.request == (old @entries).get(id)?.request
      and not entry.letter.is_sent
      and entry.letter.schedule_update is none
      and @places.stays.get(id) is some(stay)
      and (stay.dates, stay.guests) == (was.stay.dates, was.stay.guests)
  }

  // It only gets another cabin if it has expired, and can't have its own.
  claim if succeeds and ((old @places).stays.has(id) or (old @places).shortage(was.stay) is none) {
    @places.stays.get(id) == was.stay
  }

  offer = @offer_to(id) else fail Refusal.out_of_date
  if offer != was { fail Overtaken {} }
  released = if @places.stays.has(id) {
    none
  } else {
    some(places_to_take_back(self, id, was, today))
  }

  check_last_day(was, until, today)
  if released is some(stay) { @places.reserve(id, stay) }
  quoted_in = if was.currency == @terms.currency { none } else { some(was.currency) }
  @entries[id] = @entries[id].with_status(:offered(was.price, until), quoted_in: quoted_in)
}

fn check_last_day(offer: Offer, until: Int, today: Day) {
  if until < today { fail NoMoreTime.day_is_past }
  if until <= offer.until { fail NoMoreTime.day_is_no_later }
  if until >= offer.stay.dates.arrive { fail NoMoreTime.outlasts_arrival }
}

// The places that an expired offer would take back. The guest was never told which cabin, so
// another will do if its own has gone.
pub fn places_to_take_back(book: Book, id: Id, offer: Offer, today: Day) -> Stay {
  was = offer.stay
  if book.entries[id].request.guests != was.guests { fail NoMoreTime.other_number_of_guests }
  found = quote(book, was.guests, was.dates, today)
  if found.obstacle is some(obstacle) { fail NoMoreTime.no_places(obstacle) }
  if book.places.shortage(was) is none { was } else { Stay { ..was, cabin: found.cabins[0].id } }
}
