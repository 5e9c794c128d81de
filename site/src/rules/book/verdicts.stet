// The owner's verdicts on a request, and the guest's answer to an offer.
part of book

pub type Verdict =
  | accept(CabinId)
  // This records a party that's at the lodge, as some will be on the day that the book is begun.
  | already_here(CabinId, now: Minute)
  | offer(CabinId, Dates)
  | decline
  | offer_taken
  | offer_refused
  | cancel
  // This says whether the owner has agreed to drop a cancellation that hasn't been sent.
  | reopen(is_warned: Bool)

pub fn Book.decide(edit self, id: Id, verdict: Verdict, today: Day) {
  claim if fails { identical(self, old self) }

  // A verdict gives the standing that it names, leaves the request as it was, and isn't yet sent.
  claim if succeeds {
    @entries.get(id) is some(entry)
      and entry.request == (old @entries).get(id)?.request
      and not entry.letter.is_sent
      and entry.letter.schedule_update is none
      and match verdict {
        :accept(_) | :already_here(_, _) | :offer_taken => entry.status is :accepted(_)
        :offer(_, _) => entry.status is :offered(_, _)
        :decline => entry.status is :declined
        :cancel => entry.status is :canceled(_)
        :offer_refused | :reopen(_) => entry.status is :waiting
      }
  }

  // Any other verdict is the end of an offer, even one that has expired.
  claim if succeeds { (@offer_to(id) is not none) == (verdict is :offer(_, _)) }

  // An accepted stay can be canceled until the day before it starts.
  claim if verdict is :cancel and (old @entries).get(id)?.status is some(:accepted(_)) {
    succeeds == ((old @places).stays.get(id) is some(stay) and today < stay.dates.arrive)
  }

  // Only the owner's yes drops an unsent cancellation. No other return to the queue needs one.
  claim if succeeds and is_untold((old @entries).get(id)) { verdict == :reopen(true) }
  claim if verdict is :reopen(is_warned)
      and (old @entries).get(id)?.status is some(:declined | :canceled(_)) {
    succeeds == (is_warned or not is_untold((old @entries).get(id)))
  }

  // A verdict never touches another party's standing or places.
  claim every other: Id {
    other == id or @entries.get(other) == (old @entries).get(other)
  }

  claim every other: Id {
    other == id or @places.stays.get(other) == (old @places).stays.get(other)
  }

  // It's too late to change who has come by today, except to record a party that's already here.
  claim if verdict is :already_here(_, _) and @entries.get(id) is some(entry) {
    same_arrivals(old @places, @places, entry.request.wanted.arrive - 1)
  } else {
    same_arrivals(old @places, @places, today)
  }

  claim if succeeds and verdict is :already_here(_, _) {
    @places.stays.get(id) is some(stay) and stay.dates.arrive <= today < stay.dates.leave
  }

  // A request in the queue can always be accepted, if it's in time and its places are free.
  claim if verdict is :accept(cabin)
      and (old @entries).get(id) is some(was)
      and was.status.is_open() {
    stay = Stay { guests: was.request.guests, cabin, dates: was.request.wanted }
    succeeds == (today < stay.dates.arrive and (old @places).shortage(stay) is none)
  }

  // It can be offered other dates on the same conditions.
  claim if verdict is :offer(cabin, dates)
      and (old @entries).get(id) is some(was)
      and was.status.is_open() {
    stay = Stay { guests: was.request.guests, cabin, dates }
    succeeds == (today < dates.arrive and (old @places).shortage(stay) is none)
  }

  // It gets the cabin that the owner chose, and the price is each guest's nights at today's rate.
  claim if succeeds and verdict is :accept(cabin) | :already_here(cabin, _) | :offer(cabin, _) {
    @places.stays.get(id) is some(stay)
      and stay.cabin == cabin
      and @entries.get(id)?.status is some(:accepted(price) | :offered(price, _))
      and price == stay.guests * (stay.dates.leave - stay.dates.arrive) * @terms.nightly_rate
      and @currency_of(id) == @terms.currency
  }

  // A party is accepted for the dates that it asked for, or else for those that it was offered.
  claim if succeeds and verdict is :accept(_) | :already_here(_, _) {
    @places.stays.get(id)?.dates == @entries.get(id)?.request.wanted
  }

  claim if succeeds and verdict is :offer(_, dates) { @places.stays.get(id)?.dates == dates }

  // A party only loses its places if it turns down its offer, or its stay is canceled.
  claim if (old @places).stays.has(id) and verdict is not :offer_refused | :cancel {
    identical(@places, old @places)
  }

  // Only the guest's answer ends an offer early.
  claim if succeeds and (old @entries).get(id)?.status is some(:offered(_, _)) {
    verdict is :offer_taken | :offer_refused
  }

  // The guest has the lodge's number of days to answer, or else until the eve of the stay.
  claim if succeeds and verdict is :offer(_, dates) {
    @entries.get(id)?.status is some(:offered(_, until))
      and today <= until
      and until == min(today + @terms.hold_days, dates.arrive - 1)
  }

  // An offer can't be taken once it has expired.
  claim if succeeds and verdict is :offer_taken {
    (old @entries).get(id)?.status is some(:offered(_, until)) and today <= until
  }

  // Until then it can be taken on any day, at the price that was offered, or turned down.
  claim if (old @entries).get(id)?.status is some(:offered(price, until)) and today <= until {
    match verdict {
      :offer_taken => succeeds and @entries.get(id)?.status == :accepted(price)
      :offer_refused => succeeds and @entries.get(id)?.status == :waiting
      else => fails
    }
  }

  entry = @entries.get(id) else fail Refusal.out_of_date
  (guests, wanted) = (entry.request.guests, entry.request.wanted)
  status: Status = match (verdict, entry.status) {
    (:accept(cabin), :waiting | :lapsed(_)) => {
      reserve(edit @places, id, Stay { guests, cabin, dates: wanted }, today)
      :accepted(@terms.price(guests, wanted))
    }
    (:already_here(cabin, now), :waiting | :lapsed(_)) if wanted.has_night(today) => {
      check_where_the_boat_is(@places, wanted, today, now)
      @places.reserve(id, Stay { guests, cabin, dates: wanted })
      :accepted(@terms.price(guests, wanted))
    }
    (:offer(cabin, dates), :waiting | :lapsed(_)) => {
      reserve(edit @places, id, Stay { guests, cabin, dates }, today)
      :offered(@terms.price(guests, dates), @terms.last_day_to_answer(dates, today))
    }
    (:decline, :waiting | :lapsed(_)) => :declined
    (:offer_taken, :offered(price, until)) if today <= until => :accepted(price)
    (:offer_refused, :offered(_, until)) if today <= until => {
      @places.release(id)
      :waiting
    }
    (:cancel, :accepted(_)) => {
      dates = @places.stays[id].dates
      if dates.arrive <= today { fail Refusal.too_late }
      @places.release(id)
      :canceled(dates)
    }
    (:reopen(is_warned), :declined | :canceled(_))
      if is_warned or not @has_unsent_cancellation(id) => :waiting
    else => fail Refusal.out_of_date
  }

  quoted_in = if verdict is :offer_taken { entry.quoted_in } else { none }
  @entries[id] = entry.with_status(status, quoted_in: quoted_in)
}

fn reserve(edit places: Places, id: Id, stay: Stay, today: Day) {
  if stay.dates.arrive <= today { fail Refusal.too_late }
  places.reserve(id, stay)
}
