// What can happen to a stay after its verdict: another cabin, a change or a no-show.
part of book

// A party can only be moved before it arrives, so that it sleeps in one cabin throughout.
pub fn Book.move(edit self, id: Id, cabin: CabinId, today: Day) {
  claim if succeeds {
    @places.stays.get(id) is some(stay) and today < stay.dates.arrive and stay.cabin == cabin
  }

  claim if fails { identical(self, old self) }
  claim keeps_other_parties(old self, self, id)
  claim same_arrivals(old @places, @places, today)
  claim identical(@entries, old @entries)

  stay = @places.stays.get(id) else fail Refusal.out_of_date
  if stay.dates.arrive <= today { fail Refusal.too_late }
  @places.move(id, cabin)
}

// Gives an accepted party other dates, guests or a cabin, in place of the stay that `was` gives.
pub fn Book.change_stay(edit self, id: Id, was: Stay, stay: Stay, today: Day, now: Minute) {
  claim if fails { identical(self, old self) }
  claim keeps_other_parties(old self, self, id)
  claim same_runs_made(@places.boat, (old @places).timetable(), @places.timetable(), today, now)

  // It only replaces the stay that the owner has seen, and never an offer.
  claim succeeds
    == (old @accepted_stay(id) == was and (old @places).can_change(id, stay, today, now))
  claim if succeeds {
    (old @entries).get(id)?.status is some(:accepted(_)) and @places.stays.get(id) == stay
  }

  // Once their run up has left, only the day of leaving changes, and only between runs to come.
  claim if succeeds {
    (up, down) = (@places.boat.up.start, @places.boat.down.start)
    (today, now) < (was.dates.leave, down)
      and (today, now) < (stay.dates.leave, down)
      and (stay.dates.arrive == was.dates.arrive or today < stay.dates.arrive)
      and ((today, now) < (was.dates.arrive, up)
        or (stay.dates.arrive, stay.guests, stay.cabin)
          == (was.dates.arrive, was.guests, was.cabin))
  }

  // The price is each guest's nights at the rate that they were booked at.
  claim every rate: Int {
    if succeeds
        and (old @entries).get(id)?.status is some(:accepted(price))
        and price == was.guests * (was.dates.leave - was.dates.arrive) * rate {
      @entries.get(id)?.status is some(:accepted(new_price))
        and new_price == stay.guests * (stay.dates.leave - stay.dates.arrive) * rate
    }
  }

  // New dates or guests call for a letter that says so. A new cabin alone leaves the letter be.
  claim if succeeds {
    if (stay.dates, stay.guests) == (was.dates, was.guests) {
      @entries.get(id) == (old @entries).get(id)
    } else {
      @entries.get(id) is some(entry)
        and entry.letter.is_about_change
        and not entry.letter.is_sent
        and entry.letter.schedule_update != :announced
    }
  }

  entry = copy @entries.get(id) else fail Refusal.out_of_date
  :accepted(price) = entry.status else fail Refusal.out_of_date
  if @places.stays[id] != was { fail Refusal.out_of_date }
  @places.change(id, stay, today, now)
  if (stay.dates, stay.guests) == (was.dates, was.guests) { return }
  @entries[id] = Entry {
    ..entry,
    request: Request { ..entry.request, guests: stay.guests, wanted: stay.dates },
    status: :accepted(repriced(price, was, stay.guests, stay.dates)),
    letter: entry.letter.after_change_of_stay(),
  }
}

// The rate that a party was booked at isn't saved, but its price and its stay give it.
pub fn repriced(price: Price, was: Stay, guests: Seats, dates: Dates) -> Int {
  claim every rate: Int {
    if price == was.guests * (was.dates.leave - was.dates.arrive) * rate {
      result == guests * (dates.leave - dates.arrive) * rate
    }
  }

  price * (guests * dates.nights()) / (was.guests * was.dates.nights())
}

// Cancels a stay whose first day has come.
pub fn Book.record_no_show(edit self, id: Id, today: Day, now: Minute) {
  claim if fails { identical(self, old self) }

  // It's for an accepted party, from the day of arrival until its run down leaves. It frees their
  // places, and writes a cancellation.
  claim if succeeds {
    (old @places).stays.get(id) is some(stay)
      and (old @entries).get(id) is some(was)
      and was.status is :accepted(_)
      and stay.dates.arrive <= today <= stay.dates.leave
      and (today < stay.dates.leave or now < @places.boat.down.start)
      and @entries.get(id) == Entry { request: was.request, status: :canceled(stay.dates) }
      and not @places.stays.has(id)
  }

  claim keeps_other_parties(old self, self, id)
  claim same_runs_made(@places.boat, (old @places).timetable(), @places.timetable(), today, now)

  dates = (@accepted_stay(id) else fail Refusal.out_of_date).dates
  if today < dates.arrive or @places.boat.has_left(timetable.run_down(dates), today, now) {
    fail Refusal.out_of_date
  }

  @places.release_late(id, today, now)
  @entries[id] = @entries[id].with_status(:canceled(dates))
}
