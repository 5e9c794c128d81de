// The owner's verdicts on a request, and the guest's answer to an offer.
part of book

pub type Verdict =
  | accept(CabinId)
  // This records a party that's at the lodge, as some will be on the day that the book is begun.
  | already_here(CabinId, now: Minute)
  | offer(CabinId, Dates)
  | decline
  | offer_taken
  | offer_refused
  | cancel
  // This says whether the owner has agreed to drop a cancellation that hasn't been sent.
  | reopen(is_warned: Bool)

// These claims are about every verdict. Those about just some are in verdict_claims.stet.
pub fn Book.decide(edit self, id: Id, verdict: Verdict, today: Day) {
  claim if fails { identical(self, old self) }
  claim keeps_other_parties(old self, self, id)

  // A verdict gives the standing that it names, leaves the request as it was, and isn't yet sent.
  claim if succeeds {
    @entries.get(id) is some(entry)
      and entry.request == (old @entries).get(id)?.request
      and not entry.letter.is_sent
      and entry.letter.schedule_update is none
      and match verdict {
        :accept(_) | :already_here(_, _) | :offer_taken => entry.status is :accepted(_)
        :offer(_, _) => entry.status is :offered(_, _)
        :decline => entry.status is :declined
        :cancel => entry.status is :canceled(_)
        :offer_refused | :reopen(_) => entry.status is :waiting
      }
  }

  // A party only loses its places if it turns down its offer, or its stay is canceled.
  claim if (old @places).stays.has(id) and verdict is not :offer_refused | :cancel {
    identical(@places, old @places)
  }

  // It's too late to change who has come by today, except to record a party that's already here.
  claim if verdict is :already_here(_, _) and @entries.get(id) is some(entry) {
    same_arrivals(old @places, @places, entry.request.wanted.arrive - 1)
  } else {
    same_arrivals(old @places, @places, today)
  }

  entry = @entries.get(id) else fail Refusal.out_of_date
  (guests, wanted) = (entry.request.guests, entry.request.wanted)
  status: Status = match (verdict, entry.status) {
    (:accept(cabin), :waiting | :lapsed(_)) => {
      reserve(edit @places, id, Stay { guests, cabin, dates: wanted }, today)
      :accepted(@terms.price(guests, wanted))
    }
    (:already_here(cabin, now), :waiting | :lapsed(_)) if wanted.has_night(today) => {
      check_where_the_boat_is(@places, wanted, today, now)
      @places.reserve(id, Stay { guests, cabin, dates: wanted })
      :accepted(@terms.price(guests, wanted))
    }
    (:offer(cabin, dates), :waiting | :lapsed(_)) => {
      reserve(edit @places, id, Stay { guests, cabin, dates }, today)
      :offered(@terms.price(guests, dates), @terms.last_day_to_answer(dates, today))
    }
    (:decline, :waiting | :lapsed(_)) => :declined
    (:offer_taken, :offered(price, until)) if today <= until => :accepted(price)
    (:offer_refused, :offered(_, until)) if today <= until => {
      @places.release(id)
      :waiting
    }
    (:cancel, :accepted(_)) => {
      dates = @places.stays[id].dates
      if dates.arrive <= today { fail Refusal.too_late }
      @places.release(id)
      :canceled(dates)
    }
    (:reopen(is_warned), :declined | :canceled(_))
      if is_warned or not @has_unsent_cancellation(id) => :waiting
    else => fail Refusal.out_of_date
  }

  quoted_in = if verdict is :offer_taken { entry.quoted_in } else { none }
  @entries[id] = entry.with_status(status, quoted_in: quoted_in)
}

fn reserve(edit places: Places, id: Id, stay: Stay, today: Day) {
  if stay.dates.arrive <= today { fail Refusal.too_late }
  places.reserve(id, stay)
}
