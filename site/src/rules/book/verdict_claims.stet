// What Book.decide promises of each kind of verdict, for every book that it could be given.
part of book

// There's none if the verdict is refused.
spec fn with_verdict(was: Book, id: Id, verdict: Verdict, today: Day) -> Book? {
  var book = was
  book.decide(id, verdict, today) catch _ { return none }
  book
}

pub proof fn a_request_gets_the_places_chosen(was: Book, id: Id, verdict: Verdict, today: Day) {
  spec after = with_verdict(was, id, verdict, today)

  // A request in the queue can always be accepted, if it's in time and its places are free.
  claim if verdict is :accept(cabin)
      and was.entries.get(id) is some(entry)
      and entry.status.is_open() {
    stay = Stay { guests: entry.request.guests, cabin, dates: entry.request.wanted }
    (after is not none) == (today < stay.dates.arrive and was.places.shortage(stay) is none)
  }

  // It can be offered other dates on the same conditions.
  claim if verdict is :offer(cabin, dates)
      and was.entries.get(id) is some(entry)
      and entry.status.is_open() {
    stay = Stay { guests: entry.request.guests, cabin, dates }
    (after is not none) == (today < dates.arrive and was.places.shortage(stay) is none)
  }

  // It's only recorded as already here if tonight is one of its nights.
  claim if after is some(book) and verdict is :already_here(_, _) {
    book.places.stays.get(id) is some(stay) and stay.dates.arrive <= today < stay.dates.leave
  }

  // It gets the cabin that the owner chose, and the price is each guest's nights at today's rate.
  claim if after is some(book)
      and verdict is :accept(cabin) | :already_here(cabin, _) | :offer(cabin, _) {
    book.places.stays.get(id) is some(stay)
      and stay.cabin == cabin
      and book.entries.get(id)?.status is some(:accepted(price) | :offered(price, _))
      and price == stay.guests * (stay.dates.leave - stay.dates.arrive) * book.terms.nightly_rate
      and book.currency_of(id) == book.terms.currency
  }

  // It's accepted for the dates that it asked for, or else has those that it was offered.
  claim if after is some(book) and verdict is :accept(_) | :already_here(_, _) {
    book.places.stays.get(id)?.dates == book.entries.get(id)?.request.wanted
  }

  claim if after is some(book) and verdict is :offer(_, dates) {
    book.places.stays.get(id)?.dates == dates
  }
}

pub proof fn an_offer_holds_through_its_last_day(was: Book, id: Id, verdict: Verdict, today: Day) {
  spec (status, after) = (was.entries.get(id)?.status, with_verdict(was, id, verdict, today))

  // The guest has the lodge's number of days to answer, or else until the eve of the stay.
  claim if after is some(book) and verdict is :offer(_, dates) {
    book.entries.get(id)?.status is some(:offered(_, until))
      and today <= until
      and until == min(today + book.terms.hold_days, dates.arrive - 1)
  }

  // Until then it can be taken on any day, at the price that was offered, or turned down.
  claim if status is some(:offered(price, until)) and today <= until {
    match verdict {
      :offer_taken => after is some(book) and book.entries.get(id)?.status == :accepted(price)
      :offer_refused => after is some(book) and book.entries.get(id)?.status == :waiting
      else => after is none
    }
  }

  // Only the guest's answer ends it early.
  claim if after is not none and status is some(:offered(_, _)) {
    verdict is :offer_taken | :offer_refused
  }

  // It can't be taken once it has expired.
  claim if after is not none and verdict is :offer_taken {
    status is some(:offered(_, until)) and today <= until
  }

  // Any verdict but a new offer is the end of one, even one that has expired.
  claim if after is some(book) { (book.offer_to(id) is not none) == (verdict is :offer(_, _)) }
}

pub proof fn a_cancellation_waits_to_be_sent(was: Book, id: Id, verdict: Verdict, today: Day) {
  spec (entry, is_given) = (was.entries.get(id), with_verdict(was, id, verdict, today) is not none)

  // An accepted stay can be canceled until the day before it starts.
  claim if verdict is :cancel and entry?.status is some(:accepted(_)) {
    is_given == (was.places.stays.get(id) is some(stay) and today < stay.dates.arrive)
  }

  // Only the owner's yes drops an unsent cancellation. No other return to the queue needs one.
  claim if is_given and is_untold(entry) { verdict == :reopen(true) }
  claim if verdict is :reopen(is_warned) and entry?.status is some(:declined | :canceled(_)) {
    is_given == (is_warned or not is_untold(entry))
  }
}
