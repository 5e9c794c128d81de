// Bringing a book to today's date, which ends the offers that have expired.
part of book

// Lets go of the offers that have expired.
pub fn Book.expire_offers(edit self, today: Day) {
  // An offer keeps its places through its last day, and no longer. An accepted party keeps its own.
  claim every id, entry in old @entries {
    if entry.status is :offered(_, until) and until < today {
      not @places.stays.has(id) and @entries.get(id)?.status == :lapsed(until)
    } else {
      @places.stays.get(id) == (old @places).stays.get(id) and @entries.get(id) == entry
    }
  }

  claim every id, _ in @entries { (old @entries).has(id) }

  // An offer that was open on some day was for a later one, so its end leaves that day as it was.
  claim every day: Int {
    if old @is_ready_for(day) { same_arrivals(old @places, @places, day) }
  }

  before = copy @entries
  for id, entry in before {
    invariant every other, was in old @entries {
      if not _rest.has(other) and was.status is :offered(_, until) and until < today {
        not @places.stays.has(other) and @entries.get(other)?.status == :lapsed(until)
      } else {
        @places.stays.get(other) == (old @places).stays.get(other) and @entries.get(other) == was
      }
    }

    if entry.status is :offered(_, until) and until < today {
      expired_offer = @offer_to(id)
      @places.release(id)
      @entries[id] = entry.with_status(:lapsed(until), expired_offer: expired_offer)
    }
  }
}

// Brings a saved book to today, and fails if a guest has no bed or seat from then on. A Book only
// promises those from `fitted_on`, which a wrong clock or an edited copy can put in the future.
pub fn Book.open_on(edit self, today: Day) {
  claim if succeeds { @is_ready_for(today) }
  claim if (old @places).fitted_on <= today { succeeds }
  claim @places.boat == (old @places).boat and @places.cabins == (old @places).cabins

  // The only stays that go are those of expired offers.
  claim every id, entry in old @entries {
    (entry.status is :offered(_, until) and until < today)
      or (@places.stays.get(id) == (old @places).stays.get(id) and @entries.get(id) == entry)
  }

  claim every day: Int {
    if old @is_ready_for(day) { same_arrivals(old @places, @places, day) }
  }

  @expire_offers(today)
  if today < @places.fitted_on { @places.refit(copy @places.boat, copy @places.cabins, today) }
}

// The same, for a book that's only to be shown or isn't saved yet.
pub fn Book.as_of(take self, today: Day) -> Book? {
  claim if result is some(book) { book.is_ready_for(today) }
  claim if (old @places).fitted_on <= today { result is not none }
  claim if result is some(book) {
    every id, _ in old @entries { book.entries.has(id) }
  }

  claim if result is some(book) {
    every id, entry in old @entries {
      (entry.status is :offered(_, until) and until < today)
        or book.places.stays.get(id) == (old @places).stays.get(id)
    }
  }

  claim if result is some(book) {
    every id, _ in old @entries { book.offer_to(id) == old @offer_to(id) }
  }

  @open_on(today) catch _ { return none }
  self
}

// Beds and seats are promised from this day on, and no expired offer still holds any.
pub spec fn Book.is_ready_for(self, today: Int) -> Bool {
  @places.fitted_on <= today
    and (every _, entry in @entries {
      if entry.status is :offered(_, until) { today <= until }
    })
}
