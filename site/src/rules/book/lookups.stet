// Questions about the book, which leave it as it is.
part of book

pub fn Book.has(self, who: Identity) -> Bool {
  @entries.get(who.id)?.request.identity(who.id) == who
}

// The request's number, so long as that's still its own.
pub fn Book.number_of(self, who: Identity) -> Id {
  claim succeeds == @has(who)
  claim if succeeds { result == who.id }

  if not @has(who) { fail Refusal.out_of_date }
  who.id
}

pub fn Book.card(self, id: Id) -> Card? { Card(id, try @entries.get(id)) }

pub fn Book.name_of(self, id: Id) -> Text { @entries[id].request.party.name }

// The currency of a party's price.
pub fn Book.currency_of(self, id: Id) -> Currency {
  @entries.get(id)?.quoted_in else @terms.currency
}

// The requests that wait for a verdict, with the oldest first.
pub fn Book.queue(self) -> List<Id> {
  var open = List<(Day, Id)>()
  for id, entry in @entries {
    if entry.status.is_open() { open.push((entry.request.received, id)) }
  }

  open.sorted().map(((_, id)) => id)
}

pub fn Book.accepted_stay(self, id: Id) -> Stay? {
  if @entries.get(id)?.status is some(:accepted(_)) { @places.stays.get(id) } else { none }
}

// The dates of the stays that don't depend on an offer, apart from one that's being changed.
pub fn Book.accepted_dates(self, without: Id? = none) -> List<Dates> {
  var accepted = List<Dates>()
  for id, stay in @places.stays {
    if @entries[id].status is :accepted(_) and id != without { accepted.push(stay.dates) }
  }

  accepted
}

// The party's open offer, or one that has expired with no verdict since.
pub fn Book.offer_to(self, id: Id) -> Offer? {
  entry = try @entries.get(id)
  match entry.status {
    :offered(price, until) => Offer {
      stay: @places.stays[id],
      price,
      currency: @currency_of(id),
      until,
    }
    :lapsed(_) => entry.expired_offer
    else => none
  }
}

// The parties that have seats on a run, in the order that they asked.
pub fn Book.riders(self, run: Run) -> List<Id> {
  claim every id: Id {
    result.has(id) == (@places.stays.get(id) is some(stay) and stay.rides(run))
  }

  claim result.sum(id => @places.stays.get(id)?.guests else 0) == @places.seats_taken(run)

  var found = List<Id>()
  for id, stay in @places.stays {
    if stay.rides(run) { found.push(id) }
  }

  found.sorted()
}
