// The harms that must never happen, worded from the guests' side. These hold for every Book, and
// don't use the helpers that the rules themselves rely on, so a slip in one of those shows up here.
import ./boat { Minute, Run }
import ./book { Book }
import ./days { Day }
import ./places { Id, Stay }
import ./request { Entry, Offer }

pub proof fn nobody_finds_strangers_in_their_cabin(book: Book, one: Id, other: Id, night: Int) {
  claim if one != other
      and book.places.stays.get(one) is some(a)
      and book.places.stays.get(other) is some(b)
      and a.dates.arrive <= night < a.dates.leave
      and b.dates.arrive <= night < b.dates.leave {
    a.cabin != b.cabin
  }
}

pub proof fn nobody_is_left_on_the_bank(book: Book, id: Id) {
  claim if book.entries.get(id) is some(entry) and entry.status is :accepted(_) | :offered(_, _) {
    book.places.stays.get(id) is some(stay)
      and stay.guests == entry.request.guests
      and book.places.timetable().has(Run { day: stay.dates.arrive, way: :up })
      and book.places.timetable().has(Run { day: stay.dates.leave, way: :down })
  }
}

pub proof fn nobody_sleeps_on_the_floor(book: Book, id: Id) {
  claim if book.places.stays.get(id) is some(stay) and book.places.fitted_on < stay.dates.leave {
    book.places.cabins.get(stay.cabin) is some(cabin) and stay.guests <= cabin.beds
  }
}

pub proof fn the_boat_is_never_overloaded(book: Book, day: Int) {
  require day >= book.places.fitted_on

  spec stays = book.places.stays.values()
  claim stays.sum(it => if it.dates.arrive == day { it.guests } else { 0 })
    <= book.places.boat.seats
  claim stays.sum(it => if it.dates.leave == day { it.guests } else { 0 }) <= book.places.boat.seats
}

// Those two start from a day that the book names. But whatever was saved, the book that's opened
// has room from today on.
pub proof fn there_is_room_from_today(saved: Book, today: Day, id: Id, day: Int) {
  claim if saved.as_of(today) is some(book)
      and book.places.stays.get(id) is some(stay)
      and today < stay.dates.leave {
    book.places.cabins.get(stay.cabin) is some(cabin) and stay.guests <= cabin.beds
  }

  claim if saved.as_of(today) is some(book) and today <= day {
    (stays, seats) = (book.places.stays.values(), book.places.boat.seats)
    stays.sum(it => if it.dates.arrive == day { it.guests } else { 0 }) <= seats
      and stays.sum(it => if it.dates.leave == day { it.guests } else { 0 }) <= seats
  }
}

// A lodge that refused everyone would keep all of those.
pub proof fn nobody_is_turned_away_from_free_places(book: Book, asked: Stay) {
  spec (stays, seats) = (book.places.stays.values(), book.places.boat.seats)
  spec (arrive, leave) = (asked.dates.arrive, asked.dates.leave)
  claim if book.places.cabins.get(asked.cabin) is some(cabin)
      and asked.guests <= cabin.beds
      and stays.all(
        it => it.cabin != asked.cabin or it.dates.leave <= arrive or leave <= it.dates.arrive
      )
      and stays.sum(it => if it.dates.arrive == arrive { it.guests } else { 0 }) + asked.guests
        <= seats
      and stays.sum(it => if it.dates.leave == leave { it.guests } else { 0 }) + asked.guests
        <= seats {
    book.places.shortage(asked) is none
  }
}

// Nor does a party stand in its own way, when it asks for another stay.
pub proof fn a_partys_own_places_count_as_free(book: Book, id: Id, asked: Stay) {
  claim if book.places.stays.has(id) and book.places.without(id).shortage(asked) is none {
    book.places.shortage_for(id, asked) is none
  }

  claim every other: Id {
    book.places.without(id).stays.get(other)
      == if other == id { none } else { book.places.stays.get(other) }
  }
}

// Unless they're told, this party would go for a boat at the wrong hour or the wrong town.
spec fn would_be_misled(was: Book, book: Book, id: Id, today: Day, now: Minute) -> Bool {
  (had, boat) = (was.places.boat, book.places.boat)
  has_new_town = was.terms.town != book.terms.town
  book.places.stays.get(id) is some(stay)
    and (((today, now) < (stay.dates.arrive, boat.up.start) and (has_new_town or boat.up != had.up))
      or ((today, now) < (stay.dates.leave, boat.down.start)
        and (has_new_town or boat.down != had.down)))
}

// Each of those has a letter to send, and nobody else gets one.
pub spec fn has_letters_for_new_schedule(was: Book, book: Book, today: Day, now: Minute) -> Bool {
  every id, entry in was.entries {
    book.entries.get(id) is some(it)
      and is_told_again(entry, it, would_be_misled(was, book, id, today, now))
  }
}

// After a letter that was sent, a new schedule is announced. A letter that wasn't keeps its kind.
pub spec fn is_told_again(was: Entry, entry: Entry, must_be_told: Bool) -> Bool {
  entry.letter.is_sent == (was.letter.is_sent and not must_be_told)
    and (entry.letter.schedule_update == :announced)
      == (was.letter.schedule_update == :announced or (was.letter.is_sent and must_be_told))
    and (entry.status, entry.letter.is_about_change) == (was.status, was.letter.is_about_change)
}

// A guest who's given more time, whether or not the offer has expired meanwhile, is offered just
// what they were before. verdict_claims.stet says that they can then take it through its last day.
pub proof fn more_time_is_for_the_same_offer(
  saved: Book,
  id: Id,
  seen: Offer,
  until: Day,
  today: Day,
) {
  claim if saved.entries.get(id)?.status is some(:offered(price, _))
      and saved.places.stays.get(id) is some(offered)
      and saved.as_of(today) is some(opened)
      and with_more_time(opened, id, seen, until, today) is some(book) {
    book.entries.get(id)?.status == :offered(price, until)
      and book.currency_of(id) == saved.currency_of(id)
      and book.places.stays.get(id) is some(stay)
      and (stay.dates, stay.guests) == (offered.dates, offered.guests)
  }
}

spec fn with_more_time(was: Book, id: Id, seen: Offer, until: Day, today: Day) -> Book? {
  var book = was
  book.give_more_time(id, seen, until, today) catch _ { return none }
  book
}
