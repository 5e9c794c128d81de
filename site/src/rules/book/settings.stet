// Changing the boat, the cabins and the lodge's terms.
part of book

// Changes the boat and the cabins. Those whose coming run gets new hours have to be told.
pub fn Book.refit(edit self, boat: Boat, cabins: Map<CabinId, Cabin>, today: Day, now: Minute) {
  claim identical(@places.stays, (old @places).stays)
  claim if fails { identical(self, old self) }
  claim if succeeds {
    @places.boat == boat and @places.cabins == cabins and @places.fitted_on == today
  }

  claim @terms == old @terms
  claim has_letters_for_new_schedule(old self, self, today, now)

  // New hours don't change which of today's runs have left or landed, or the one that's under way.
  claim every run in (old @places).timetable() {
    (was, hours) = ((old @places).boat.hours(run.way), @places.boat.hours(run.way))
    if run.day == today {
      (hours.start <= now) == (was.start <= now)
        and (hours.end <= now) == (was.end <= now)
        and (hours == was or not (was.start <= now < was.end))
    }
  }

  // So a boat that's on the river now has really landed before it next sets out.
  claim every run in (old @places).timetable() {
    was = (old @places).boat.hours(run.way)
    if run == Run { day: today, way: :down } and was.start <= now < was.end {
      was.end <= @places.boat.up.start
    }
  }

  check_new_hours(@places, boat, today, now)
  schedule = @schedule()
  @places.refit(boat, cabins, today)
  @tell_riders_again(schedule, today, now)
}

// Changes the names and prices. If the town changes, those who have yet to ride have to be told.
pub fn Book.set_terms(edit self, terms: Terms, today: Day, now: Minute) {
  claim @terms == terms and identical(@places, old @places)
  claim has_letters_for_new_schedule(old self, self, today, now)

  if terms.currency != @terms.currency {
    for id, _ in @places.stays {
      invariant every other, _ in @places.stays {
        @entries.get(other)?.quoted_in
          == if _rest.has(other) {
            (old @entries).get(other)?.quoted_in
          } else {
            some(old @currency_of(other))
          }
      }

      @entries[id].quoted_in = @entries[id].quoted_in else @terms.currency
    }
  }

  schedule = @schedule()
  @terms = terms
  @tell_riders_again(schedule, today, now)
}

// A new cabin mustn't pass for a former one that had a stay, or an offer that has expired.
pub fn Book.unused_cabin_id(self) -> Int {
  offered = @entries.values().filter_map(entry => entry.expired_offer?.stay.cabin)
  max(@places.unused_cabin_id(), (offered.max() else 0) + 1)
}
