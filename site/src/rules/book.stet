// The owner's book: every request, her verdict on it, and the places that it holds.
import json { Json }
import ./boat { Boat, Hours, Landing, Minute, Run, Seats }
import ./days { Dates, Day }
import ./made { same_runs_made }
import ./more_time { check_last_day, places_to_take_back }
import ./past { same_arrivals }
import ./places { Cabin, CabinId, Id, Places, Stay }
import ./promises { has_letters_for_new_schedule, is_told_again }
import ./request { Entry, Identity, Gist, Offer, Party, Price, Request, Status }
import ./schedule { Altered, Schedule }
import ./terms { Currency, Terms }
import ./timetable

pub type Book {
  pub readonly terms: Terms,
  pub readonly is_sample: Bool = false,  // Whether its guests are a first visit's made-up ones.
  pub readonly places: Places,
  pub readonly entries: Map<Id, Entry>,
  next_id: Id,
}
  // A party has a stay just when it's accepted or has an offer, and that stay is for all of them.
  claim every id, entry in @entries { entry.status.holds_places() == @places.stays.has(id) }
  claim every id, stay in @places.stays { @entries.get(id)?.request.guests == stay.guests }
  claim every id, _ in @entries { id < @next_id }
  // An offer expires before its party would set out, so the day's boat never waits on an answer.
  claim every id, entry in @entries {
    if entry.status is :offered(_, until) {
      @places.stays.get(id) is some(stay) and until < stay.dates.arrive
    }
  }
  // Only a verdict, a change, a no-show, more time or an expiry alters a party's standing or dates.
  claim every method except [
    decide,
    change_stay,
    record_no_show,
    give_more_time,
    expire_offers,
    open_on,
  ] {
    every id, stay in (old @places).stays {
      @places.stays.get(id)?.dates == stay.dates
        and @entries.get(id)?.status == (old @entries).get(id)?.status
    }
  }
  // For as long as a party has its places, it pays in the currency that it was quoted in.
  claim every method {
    every id, _ in (old @places).stays {
      not @places.stays.has(id) or @currency_of(id) == old @currency_of(id)
    }
  }
  // An offer stays as it was made, even once it has expired, whatever becomes of the lodge's terms.
  claim every method except [decide, move, give_more_time, remove] {
    every id, _ in old @entries { @offer_to(id) == old @offer_to(id) }
  }
  // No request is forgotten, unless it's deleted.
  claim every method except [remove] {
    every id, _ in old @entries { @entries.has(id) }
  }
  // Nor is it ever taken for another, whatever is corrected or decided.
  claim every method except [remove] {
    every id, entry in old @entries {
      @entries.get(id)?.request.identity(id) == entry.request.identity(id)
    }
  }
  // A cancellation waits to be sent. The other methods each claim when it can go.
  claim every method except [decide, remove, mark_reply_sent] {
    every id, entry in old @entries {
      if is_untold(entry) { is_untold(@entries.get(id)) }
    }
  }
  // The methods that may touch a stay each claim to leave the past alone.
  claim every method except [
    decide,
    move,
    change_stay,
    record_no_show,
    give_more_time,
    expire_offers,
    open_on,
  ] { identical(@places.stays, (old @places).stays) }
  // A run that was made for nothing is never forgotten.
  claim every method {
    every run in (old @places).spare_runs { @places.spare_runs.has(run) }
  }

pub Book is Json

// The guest may still be counting on a stay that has been canceled.
spec fn is_untold(entry: Entry?) -> Bool {
  entry is some(it) and it.status is :canceled(_) and not it.letter.is_sent
}

pub type Verdict =
  | accept(CabinId)
  // This records a party that's at the lodge, as some will be on the day that the book is begun.
  | already_here(CabinId, now: Minute)
  | offer(CabinId, Dates)
  | decline
  | offer_taken
  | offer_refused
  | cancel
  // This says whether the owner has agreed to drop a cancellation that hasn't been sent.
  | reopen(is_warned: Bool)

pub type Refusal =
  // The request has been decided or removed since, perhaps in another tab.
  | out_of_date
  // The day's boat is already settled, so no stay that starts today or earlier can change.
  | too_late

// What a form began with has changed since, so saving it would erase that change.
pub data Overtaken {}

// The boat is at this landing, and the run that would take it to the other should have left
// already.
pub data BoatElsewhere { landing: Landing }

// Today's run that it's too late to give these hours.
pub data TooLateToRetime { run: Run, hours: Hours }

pub fn Book.new(take terms: Terms, boat: Boat, take cabins: Map<CabinId, Cabin>) -> Book {
  Book { terms, places: Places(boat, cabins), entries: Map(), next_id: 1 }
}

pub fn Book.mark_as_sample(edit self) { @is_sample = true }

pub fn Book.add(edit self, request: Request) -> Id {
  claim not (old @entries).has(result) and @entries.get(result) == Entry { request }
  claim identical(@places, old @places)

  id = @next_id
  @next_id += 1
  @entries[id] = Entry { request }
  id
}

pub fn Book.last_added(self) -> Int { @next_id - 1 }

pub fn Book.has(self, who: Identity) -> Bool {
  @entries.get(who.id)?.request.identity(who.id) == who
}

// The request's number, so long as that's still its own.
pub fn Book.number_of(self, who: Identity) -> Id {
  claim succeeds == @has(who)
  claim if succeeds { result == who.id }

  if not @has(who) { fail Refusal.out_of_date }
  who.id
}

// Corrects a request. The dates and the party's size can only change while it's in the queue.
pub fn Book.correct(edit self, id: Id, began_as: Request, request: Request) {
  claim identical(@places, old @places)
  claim if fails { identical(self, old self) }
  claim every other: Id {
    other == id or @entries.get(other) == (old @entries).get(other)
  }

  // It only replaces what the owner has seen.
  claim if succeeds {
    (old @entries).get(id) is some(was)
      and was.request == began_as
      and @entries.get(id) is some(entry)
      and entry == Entry { ..was, request: Request { ..request, tag: entry.request.tag } }
  }

  entry = @entries.get(id) else fail Refusal.out_of_date
  if entry.request != began_as { fail Overtaken {} }
  asks_the_same = request.guests == entry.request.guests and request.wanted == entry.request.wanted
  if not asks_the_same and not entry.status.is_open() { fail Refusal.out_of_date }
  @entries[id] = Entry { ..entry, request: entry.request.corrected_to(request) }
}

// Forgets a request, unless it holds places, or has an unsent cancellation that the owner hasn't
// agreed to drop.
pub fn Book.remove(edit self, id: Id, is_warned: Bool) {
  claim identical(@places, old @places)
  claim succeeds
    == (not @places.stays.has(id) and (is_warned or not is_untold((old @entries).get(id))))
  claim if fails { identical(self, old self) } else { not @entries.has(id) }
  claim every other: Id {
    other == id or @entries.get(other) == (old @entries).get(other)
  }

  if @places.stays.has(id) { fail Refusal.out_of_date }
  if @has_unsent_cancellation(id) and not is_warned { fail Refusal.out_of_date }
  _ = @entries.swap_remove(id)
}

pub fn Book.decide(edit self, id: Id, verdict: Verdict, today: Day) {
  claim if fails { identical(self, old self) }

  // A verdict gives the standing that it names, leaves the request as it was, and isn't yet sent.
  claim if succeeds {
    @entries.get(id) is some(entry)
      and entry.request == (old @entries).get(id)?.request
      and not entry.letter.is_sent
      and entry.letter.schedule_update is none
      and match verdict {
        :accept(_) | :already_here(_, _) | :offer_taken => entry.status is :accepted(_)
        :offer(_, _) => entry.status is :offered(_, _)
        :decline => entry.status is :declined
        :cancel => entry.status is :canceled(_)
        :offer_refused | :reopen(_) => entry.status is :waiting
      }
  }

  // Any other verdict is the end of an offer, even one that has expired.
  claim if succeeds { (@offer_to(id) is not none) == (verdict is :offer(_, _)) }

  // An accepted stay can be canceled until the day before it starts.
  claim if verdict is :cancel and (old @entries).get(id)?.status is some(:accepted(_)) {
    succeeds == ((old @places).stays.get(id) is some(stay) and today < stay.dates.arrive)
  }

  // Only the owner's yes drops an unsent cancellation. No other return to the queue needs one.
  claim if succeeds and is_untold((old @entries).get(id)) { verdict == :reopen(true) }
  claim if verdict is :reopen(is_warned)
      and (old @entries).get(id)?.status is some(:declined | :canceled(_)) {
    succeeds == (is_warned or not is_untold((old @entries).get(id)))
  }

  // A verdict never touches another party's standing or places.
  claim every other: Id {
    other == id or @entries.get(other) == (old @entries).get(other)
  }

  claim every other: Id {
    other == id or @places.stays.get(other) == (old @places).stays.get(other)
  }

  // It's too late to change who has come by today, except to record a party that's already here.
  claim if verdict is :already_here(_, _) and @entries.get(id) is some(entry) {
    same_arrivals(old @places, @places, entry.request.wanted.arrive - 1)
  } else {
    same_arrivals(old @places, @places, today)
  }

  claim if succeeds and verdict is :already_here(_, _) {
    @places.stays.get(id) is some(stay) and stay.dates.arrive <= today < stay.dates.leave
  }

  // A request in the queue can always be accepted, if it's in time and its places are free.
  claim if verdict is :accept(cabin)
      and (old @entries).get(id) is some(was)
      and was.status.is_open() {
    stay = Stay { guests: was.request.guests, cabin, dates: was.request.wanted }
    succeeds == (today < stay.dates.arrive and (old @places).shortage(stay) is none)
  }

  // It can be offered other dates on the same conditions.
  claim if verdict is :offer(cabin, dates)
      and (old @entries).get(id) is some(was)
      and was.status.is_open() {
    stay = Stay { guests: was.request.guests, cabin, dates }
    succeeds == (today < dates.arrive and (old @places).shortage(stay) is none)
  }

  // It gets the cabin that the owner chose, and the price is each guest's nights at today's rate.
  claim if succeeds and verdict is :accept(cabin) | :already_here(cabin, _) | :offer(cabin, _) {
    @places.stays.get(id) is some(stay)
      and stay.cabin == cabin
      and @entries.get(id)?.status is some(:accepted(price) | :offered(price, _))
      and price == stay.guests * (stay.dates.leave - stay.dates.arrive) * @terms.nightly_rate
      and @currency_of(id) == @terms.currency
  }

  // A party is accepted for the dates that it asked for, or else for those that it was offered.
  claim if succeeds and verdict is :accept(_) | :already_here(_, _) {
    @places.stays.get(id)?.dates == @entries.get(id)?.request.wanted
  }

  claim if succeeds and verdict is :offer(_, dates) { @places.stays.get(id)?.dates == dates }

  // A party only loses its places if it turns down its offer, or its stay is canceled.
  claim if (old @places).stays.has(id) and verdict is not :offer_refused | :cancel {
    identical(@places, old @places)
  }

  // Only the guest's answer ends an offer early.
  claim if succeeds and (old @entries).get(id)?.status is some(:offered(_, _)) {
    verdict is :offer_taken | :offer_refused
  }

  // The guest has the lodge's number of days to answer, or else until the eve of the stay.
  claim if succeeds and verdict is :offer(_, dates) {
    @entries.get(id)?.status is some(:offered(_, until))
      and today <= until
      and until == min(today + @terms.hold_days, dates.arrive - 1)
  }

  // An offer can't be taken once it has expired.
  claim if succeeds and verdict is :offer_taken {
    (old @entries).get(id)?.status is some(:offered(_, until)) and today <= until
  }

  // Until then it can be taken on any day, at the price that was offered, or turned down.
  claim if (old @entries).get(id)?.status is some(:offered(price, until)) and today <= until {
    match verdict {
      :offer_taken => succeeds and @entries.get(id)?.status == :accepted(price)
      :offer_refused => succeeds and @entries.get(id)?.status == :waiting
      else => fails
    }
  }

  entry = @entries.get(id) else fail Refusal.out_of_date
  (guests, wanted) = (entry.request.guests, entry.request.wanted)
  status: Status = match (verdict, entry.status) {
    (:accept(cabin), :waiting | :lapsed(_)) => {
      reserve(edit @places, id, Stay { guests, cabin, dates: wanted }, today)
      :accepted(@terms.price(guests, wanted))
    }
    (:already_here(cabin, now), :waiting | :lapsed(_)) if wanted.has_night(today) => {
      check_where_the_boat_is(@places, wanted, today, now)
      @places.reserve(id, Stay { guests, cabin, dates: wanted })
      :accepted(@terms.price(guests, wanted))
    }
    (:offer(cabin, dates), :waiting | :lapsed(_)) => {
      reserve(edit @places, id, Stay { guests, cabin, dates }, today)
      :offered(@terms.price(guests, dates), @terms.last_day_to_answer(dates, today))
    }
    (:decline, :waiting | :lapsed(_)) => :declined
    (:offer_taken, :offered(price, until)) if today <= until => :accepted(price)
    (:offer_refused, :offered(_, until)) if today <= until => {
      @places.release(id)
      :waiting
    }
    (:cancel, :accepted(_)) => {
      dates = @places.stays[id].dates
      if dates.arrive <= today { fail Refusal.too_late }
      @places.release(id)
      :canceled(dates)
    }
    (:reopen(is_warned), :declined | :canceled(_))
      if is_warned or not @has_unsent_cancellation(id) => :waiting
    else => fail Refusal.out_of_date
  }

  quoted_in = if verdict is :offer_taken { entry.quoted_in } else { none }
  @entries[id] = entry.with_status(status, quoted_in: quoted_in)
}

fn reserve(edit places: Places, id: Id, stay: Stay, today: Day) {
  if stay.dates.arrive <= today { fail Refusal.too_late }
  places.reserve(id, stay)
}

// A party that's here must have brought the boat to the lodge. Apart from that, recording it can't
// alter where the runs that have left by now put the boat, since nobody made the new ones.
pub fn check_where_the_boat_is(places: Places, dates: Dates, today: Day, now: Minute) {
  landing =
    places.timetable().last_where(run => places.boat.has_left(run, today, now))?.way.to else :town
  planned = places.runs_for(places.booked_dates() + [dates])
  latest = planned.last_where(run => places.boat.has_left(run, today, now)) else return
  if latest != timetable.run_up(dates) and latest.way.to != landing {
    fail BoatElsewhere { landing }
  }
}

// A party can only be moved before it arrives, so that it sleeps in one cabin throughout.
pub fn Book.move(edit self, id: Id, cabin: CabinId, today: Day) {
  claim if succeeds {
    @places.stays.get(id) is some(stay) and today < stay.dates.arrive and stay.cabin == cabin
  }

  claim if fails { identical(self, old self) }
  claim every other: Id {
    other == id or @places.stays.get(other) == (old @places).stays.get(other)
  }

  claim same_arrivals(old @places, @places, today)
  claim identical(@entries, old @entries)

  stay = @places.stays.get(id) else fail Refusal.out_of_date
  if stay.dates.arrive <= today { fail Refusal.too_late }
  @places.move(id, cabin)
}

// Gives an accepted party other dates, guests or a cabin, in place of the stay that `was` gives.
pub fn Book.change_stay(edit self, id: Id, was: Stay, stay: Stay, today: Day, now: Minute) {
  claim if fails { identical(self, old self) }
  claim keeps_other_parties(old self, self, id)
  claim same_runs_made(@places.boat, (old @places).timetable(), @places.timetable(), today, now)

  // It only replaces the stay that the owner has seen, and never an offer.
  claim succeeds
    == (old @accepted_stay(id) == was and (old @places).can_change(id, stay, today, now))
  claim if succeeds {
    (old @entries).get(id)?.status is some(:accepted(_)) and @places.stays.get(id) == stay
  }

  // Once their run up has left, only the day of leaving changes, and only between runs to come.
  claim if succeeds {
    (up, down) = (@places.boat.up.start, @places.boat.down.start)
    (today, now) < (was.dates.leave, down)
      and (today, now) < (stay.dates.leave, down)
      and (stay.dates.arrive == was.dates.arrive or today < stay.dates.arrive)
      and ((today, now) < (was.dates.arrive, up)
        or (stay.dates.arrive, stay.guests, stay.cabin)
          == (was.dates.arrive, was.guests, was.cabin))
  }

  // The price is each guest's nights at the rate that they were booked at.
  claim every rate: Int {
    if succeeds
        and (old @entries).get(id)?.status is some(:accepted(price))
        and price == was.guests * (was.dates.leave - was.dates.arrive) * rate {
      @entries.get(id)?.status is some(:accepted(new_price))
        and new_price == stay.guests * (stay.dates.leave - stay.dates.arrive) * rate
    }
  }

  // New dates or guests call for a letter that says so. A new cabin alone leaves the letter be.
  claim if succeeds {
    if (stay.dates, stay.guests) == (was.dates, was.guests) {
      @entries.get(id) == (old @entries).get(id)
    } else {
      @entries.get(id) is some(entry)
        and entry.letter.is_about_change
        and not entry.letter.is_sent
        and entry.letter.schedule_update != :announced
    }
  }

  entry = copy @entries.get(id) else fail Refusal.out_of_date
  :accepted(price) = entry.status else fail Refusal.out_of_date
  if @places.stays[id] != was { fail Refusal.out_of_date }
  @places.change(id, stay, today, now)
  if (stay.dates, stay.guests) == (was.dates, was.guests) { return }
  @entries[id] = Entry {
    ..entry,
    request: Request { ..entry.request, guests: stay.guests, wanted: stay.dates },
    status: :accepted(repriced(price, was, stay.guests, stay.dates)),
    letter: entry.letter.after_change_of_stay(),
  }
}

// The rate that a party was booked at isn't saved, but its price and its stay give it.
pub fn repriced(price: Price, was: Stay, guests: Seats, dates: Dates) -> Int {
  claim every rate: Int {
    if price == was.guests * (was.dates.leave - was.dates.arrive) * rate {
      result == guests * (dates.leave - dates.arrive) * rate
    }
  }

  price * (guests * dates.nights()) / (was.guests * was.dates.nights())
}

// Cancels a stay whose first day has come.
pub fn Book.record_no_show(edit self, id: Id, today: Day, now: Minute) {
  claim if fails { identical(self, old self) }

  // It's for an accepted party, from the day of arrival until its run down leaves. It frees their
  // places, and writes a cancellation.
  claim if succeeds {
    (old @places).stays.get(id) is some(stay)
      and (old @entries).get(id) is some(was)
      and was.status is :accepted(_)
      and stay.dates.arrive <= today <= stay.dates.leave
      and (today < stay.dates.leave or now < @places.boat.down.start)
      and @entries.get(id) == Entry { request: was.request, status: :canceled(stay.dates) }
      and not @places.stays.has(id)
  }

  claim keeps_other_parties(old self, self, id)
  claim same_runs_made(@places.boat, (old @places).timetable(), @places.timetable(), today, now)

  dates = (@accepted_stay(id) else fail Refusal.out_of_date).dates
  if today < dates.arrive or @places.boat.has_left(timetable.run_down(dates), today, now) {
    fail Refusal.out_of_date
  }

  @places.release_late(id, today, now)
  @entries[id] = @entries[id].with_status(:canceled(dates))
}

// Every other party has the same places, price and letter.
spec fn keeps_other_parties(was: Book, now: Book, id: Id) -> Bool {
  was.terms == now.terms
    and (every other: Id {
      other == id
        or (now.entries.get(other) == was.entries.get(other)
          and now.places.stays.get(other) == was.places.stays.get(other))
    })
}

pub fn Book.accepted_stay(self, id: Id) -> Stay? {
  if @entries.get(id)?.status is some(:accepted(_)) { @places.stays.get(id) } else { none }
}

// The party's open offer, or one that has expired with no verdict since.
pub fn Book.offer_to(self, id: Id) -> Offer? {
  entry = try @entries.get(id)
  match entry.status {
    :offered(price, until) => Offer {
      stay: @places.stays[id],
      price,
      currency: @currency_of(id),
      until,
    }
    :lapsed(_) => entry.expired_offer
    else => none
  }
}

// Has the offer that `was` gives last until the end of a later day, even if it has expired.
pub fn Book.give_more_time(edit self, id: Id, was: Offer, until: Int, today: Day) {
  claim if fails { identical(self, old self) }
  claim keeps_other_parties(old self, self, id)
  claim same_arrivals(old @places, @places, today)

  // It takes the offer that the owner has seen, a later day that's in time, and room for the party.
  claim succeeds
    == (old @offer_to(id) == was
      and today <= until
      and was.until < until < was.stay.dates.arrive
      and (old @entries).get(id)?.request.guests == was.stay.guests
      and ((old @places).stays.has(id)
        or (any cabin, _ in @places.cabins {
          (old @places).shortage(Stay { ..was.stay, cabin }) is none
        })))

  // It's then open on the terms that were offered, and its letter is to be sent.
  claim if succeeds {
    @entries.get(id) is some(entry)
      and entry.status is :offered(price, last_day)
      and (price, @currency_of(id)) == (was.price, was.currency)
      and last_day == until
      and entry.request == (old @entries).get(id)?.request
      and not entry.letter.is_sent
      and entry.letter.schedule_update is none
      and @places.stays.get(id) is some(stay)
      and (stay.dates, stay.guests) == (was.stay.dates, was.stay.guests)
  }

  // It only gets another cabin if it has expired, and can't have its own.
  claim if succeeds and ((old @places).stays.has(id) or (old @places).shortage(was.stay) is none) {
    @places.stays.get(id) == was.stay
  }

  offer = @offer_to(id) else fail Refusal.out_of_date
  if offer != was { fail Overtaken {} }
  released = if @places.stays.has(id) {
    none
  } else {
    some(places_to_take_back(self, id, was, today))
  }

  check_last_day(was, until, today)
  if released is some(stay) { @places.reserve(id, stay) }
  quoted_in = if was.currency == @terms.currency { none } else { some(was.currency) }
  @entries[id] = @entries[id].with_status(:offered(was.price, until), quoted_in: quoted_in)
}

// Lets go of the offers that have expired.
pub fn Book.expire_offers(edit self, today: Day) {
  // An offer keeps its places through its last day, and no longer. An accepted party keeps its own.
  claim every id, entry in old @entries {
    if entry.status is :offered(_, until) and until < today {
      not @places.stays.has(id) and @entries.get(id)?.status == :lapsed(until)
    } else {
      @places.stays.get(id) == (old @places).stays.get(id) and @entries.get(id) == entry
    }
  }

  claim every id, _ in @entries { (old @entries).has(id) }

  // An offer that was open on some day was for a later one, so its end leaves that day as it was.
  claim every day: Int {
    if old @is_ready_for(day) { same_arrivals(old @places, @places, day) }
  }

  before = copy @entries
  for id, entry in before {
    invariant every other, was in old @entries {
      if not _rest.has(other) and was.status is :offered(_, until) and until < today {
        not @places.stays.has(other) and @entries.get(other)?.status == :lapsed(until)
      } else {
        @places.stays.get(other) == (old @places).stays.get(other) and @entries.get(other) == was
      }
    }

    if entry.status is :offered(_, until) and until < today {
      expired_offer = @offer_to(id)
      @places.release(id)
      @entries[id] = entry.with_status(:lapsed(until), expired_offer: expired_offer)
    }
  }
}

// Brings a saved book to today, and fails if a guest has no bed or seat from then on. A Book only
// promises those from `fitted_on`, which a wrong clock or an edited copy can put in the future.
pub fn Book.open_on(edit self, today: Day) {
  claim if succeeds { @is_ready_for(today) }
  claim if (old @places).fitted_on <= today { succeeds }
  claim @places.boat == (old @places).boat and @places.cabins == (old @places).cabins

  // The only stays that go are those of expired offers.
  claim every id, entry in old @entries {
    (entry.status is :offered(_, until) and until < today)
      or (@places.stays.get(id) == (old @places).stays.get(id) and @entries.get(id) == entry)
  }

  claim every day: Int {
    if old @is_ready_for(day) { same_arrivals(old @places, @places, day) }
  }

  @expire_offers(today)
  if today < @places.fitted_on { @places.refit(copy @places.boat, copy @places.cabins, today) }
}

// The same, for a book that's only to be shown or isn't saved yet.
pub fn Book.as_of(take self, today: Day) -> Book? {
  claim if result is some(book) { book.is_ready_for(today) }
  claim if (old @places).fitted_on <= today { result is not none }
  claim if result is some(book) {
    every id, _ in old @entries { book.entries.has(id) }
  }

  claim if result is some(book) {
    every id, entry in old @entries {
      (entry.status is :offered(_, until) and until < today)
        or book.places.stays.get(id) == (old @places).stays.get(id)
    }
  }

  claim if result is some(book) {
    every id, _ in old @entries { book.offer_to(id) == old @offer_to(id) }
  }

  @open_on(today) catch _ { return none }
  self
}

// Beds and seats are promised from this day on, and no expired offer still holds any.
pub spec fn Book.is_ready_for(self, today: Int) -> Bool {
  @places.fitted_on <= today
    and (every _, entry in @entries {
      if entry.status is :offered(_, until) { today <= until }
    })
}

// Changes the boat and the cabins. Those whose coming run gets new hours have to be told.
pub fn Book.refit(edit self, boat: Boat, cabins: Map<CabinId, Cabin>, today: Day, now: Minute) {
  claim identical(@places.stays, (old @places).stays)
  claim if fails { identical(self, old self) }
  claim if succeeds {
    @places.boat == boat and @places.cabins == cabins and @places.fitted_on == today
  }

  claim @terms == old @terms
  claim has_letters_for_new_schedule(old self, self, today, now)

  // New hours don't change which of today's runs have left or landed, or the one that's under way.
  claim every run in (old @places).timetable() {
    (was, hours) = ((old @places).boat.hours(run.way), @places.boat.hours(run.way))
    if run.day == today {
      (hours.start <= now) == (was.start <= now)
        and (hours.end <= now) == (was.end <= now)
        and (hours == was or not (was.start <= now < was.end))
    }
  }

  // So a boat that's on the river now has really landed before it next sets out.
  claim every run in (old @places).timetable() {
    was = (old @places).boat.hours(run.way)
    if run == Run { day: today, way: :down } and was.start <= now < was.end {
      was.end <= @places.boat.up.start
    }
  }

  check_new_hours(@places, boat, today, now)
  schedule = @schedule()
  @places.refit(boat, cabins, today)
  @tell_riders_again(schedule, today, now)
}

pub fn check_new_hours(places: Places, boat: Boat, today: Day, now: Minute) {
  for run in places.timetable() {
    (was, hours) = (places.boat.hours(run.way), boat.hours(run.way))
    if run.day == today and not was.can_change_to(hours, now) {
      fail TooLateToRetime { run, hours }
    }
  }
}

// Changes the names and prices. If the town changes, those who have yet to ride have to be told.
pub fn Book.set_terms(edit self, terms: Terms, today: Day, now: Minute) {
  claim @terms == terms and identical(@places, old @places)
  claim has_letters_for_new_schedule(old self, self, today, now)

  if terms.currency != @terms.currency {
    for id, _ in @places.stays {
      invariant every other, _ in @places.stays {
        @entries.get(other)?.quoted_in
          == if _rest.has(other) {
            (old @entries).get(other)?.quoted_in
          } else {
            some(old @currency_of(other))
          }
      }

      @entries[id].quoted_in = @entries[id].quoted_in else @terms.currency
    }
  }

  schedule = @schedule()
  @terms = terms
  @tell_riders_again(schedule, today, now)
}

pub fn Book.schedule(self) -> Schedule {
  Schedule { town: @terms.town, up: @places.boat.up, down: @places.boat.down }
}

// What the book's schedule alters for a stay, compared with the schedule that it had.
fn Book.altered_since(self, was: Schedule, dates: Dates, today: Day, now: Minute) -> Altered {
  run = was.last_altered_run(@schedule(), dates) else return :no_run
  if @places.boat.has_left(run, today, now) { :only_past_runs } else { :coming_run }
}

spec fn Book.must_be_told(self, id: Id, was: Schedule, today: Day, now: Minute) -> Bool {
  @places.stays.get(id) is some(stay)
    and was.last_altered_run(@schedule(), stay.dates) is some(run)
    and not @places.boat.has_left(run, today, now)
}

// Brings the letters up to date, now that the schedule is no longer `was`.
fn Book.tell_riders_again(edit self, was: Schedule, today: Day, now: Minute) {
  claim identical(@places, old @places) and @terms == old @terms
  claim every id, entry in old @entries {
    @entries.get(id) is some(it) and is_told_again(entry, it, @must_be_told(id, was, today, now))
  }

  for id, stay in @places.stays {
    invariant every other, entry in old @entries {
      must_be_told = not _rest.has(other) and old @must_be_told(other, was, today, now)
      @entries.get(other) is some(it) and is_told_again(entry, it, must_be_told)
    }

    altered = @altered_since(was, stay.dates, today, now)
    @entries[id].letter = @entries[id].letter.after_new_schedule(altered)
  }
}

// Redo brings this book back in place of `was`. Each letter about the boat that it would add is
// written afresh, as saving this schedule now would write it.
pub fn Book.tell_riders_on_redo(edit self, was: Book, today: Day, now: Minute) {
  claim identical(@places, old @places)

  schedule = was.schedule()
  for id, stay in @places.stays {
    last = was.entries.get(id)?.letter else continue
    letter = @entries[id].letter
    if last.is_sent and not letter.is_sent and letter.is_announcement() {
      altered = @altered_since(schedule, stay.dates, today, now)
      @entries[id].letter = last.after_new_schedule(altered)
    }
  }
}

// A new cabin mustn't pass for a former one that had a stay, or an offer that has expired.
pub fn Book.unused_cabin_id(self) -> Int {
  offered = @entries.values().filter_map(entry => entry.expired_offer?.stay.cabin)
  max(@places.unused_cabin_id(), (offered.max() else 0) + 1)
}

// The currency of a party's price.
pub fn Book.currency_of(self, id: Id) -> Currency {
  @entries.get(id)?.quoted_in else @terms.currency
}

// The requests that wait for a verdict, with the oldest first.
pub fn Book.queue(self) -> List<Id> {
  var open = List<(Day, Id)>()
  for id, entry in @entries {
    if entry.status.is_open() { open.push((entry.request.received, id)) }
  }

  open.sorted().map(((_, id)) => id)
}

// The requests whose verdict hasn't been passed on yet.
pub fn Book.unsent_replies(self) -> List<Id> {
  claim every id, entry in @entries {
    result.has(id) == (entry.status is not :waiting | :lapsed(_) and not entry.letter.is_sent)
  }

  var due = List<Id>()
  for id, entry in @entries {
    if not entry.status.is_open() and not entry.letter.is_sent { due.push(id) }
  }

  due.sorted()
}

pub fn Book.has_unsent_cancellation(self, id: Id) -> Bool {
  claim result == is_untold(@entries.get(id))

  entry = @entries.get(id) else return false
  entry.status is :canceled(_) and not entry.letter.is_sent
}

pub fn Book.gist_of(self, id: Id) -> Gist { @entries[id].gist(@schedule()) }

// If there's been another verdict, a change or a new schedule since the reply was written, that
// one's reply still has to go.
pub fn Book.mark_reply_sent(edit self, id: Id, gist: Gist) {
  claim identical(@places, old @places)
  claim succeeds == ((old @entries).get(id)?.gist(@schedule()) == gist)
  claim if succeeds { @entries.get(id)?.letter.is_sent == true }
  claim every other: Id {
    other == id or @entries.get(other) == (old @entries).get(other)
  }

  if not @entries.has(id) or @gist_of(id) != gist { fail Refusal.out_of_date }
  @entries[id].letter.is_sent = true
}

// The dates of the stays that don't depend on an offer.
pub fn Book.accepted_dates(self) -> List<Dates> {
  var accepted = List<Dates>()
  for id, stay in @places.stays {
    if @entries[id].status is :accepted(_) { accepted.push(stay.dates) }
  }

  accepted
}

// The parties that have seats on a run, in the order that they asked.
pub fn Book.riders(self, run: Run) -> List<Id> {
  claim every id: Id {
    result.has(id) == (@places.stays.get(id) is some(stay) and stay.rides(run))
  }

  claim result.sum(id => @places.stays.get(id)?.guests else 0) == @places.seats_taken(run)

  var found = List<Id>()
  for id, stay in @places.stays {
    if stay.rides(run) { found.push(id) }
  }

  found.sorted()
}

pub fn Book.name_of(self, id: Id) -> Text { @entries[id].request.party.name }
