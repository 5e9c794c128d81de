// The owner's book: every request, her verdict on it, and the places that it holds.
// This file has the rules that every book keeps, and each part has one subject's methods.
import json { Json }
import ./boat { Boat, Minute, Run, Seats }
import ./days { Dates, Day }
import ./made { same_runs_made }
import ./past { same_arrivals }
import ./places { Cabin, CabinId, Id, Places, Stay }
import ./promises { has_letters_for_new_schedule, is_told_again }
import ./quote { Obstacle, quote }
import ./request { Card, Entry, Gist, Identity, Offer, Party, Price, Request, Status }
import ./schedule { Altered, Schedule }
import ./terms { Currency, Terms }
import ./timetable
import ./todays_runs { check_new_hours, check_where_the_boat_is }

part book/requests, book/verdicts, book/verdict_claims, book/changes, book/more_time, book/expiry
part book/settings, book/letters, book/lookups

pub type Book {
  pub readonly terms: Terms,
  pub readonly is_sample: Bool = false,  // Whether its guests are a first visit's made-up ones.
  pub readonly places: Places,
  pub readonly entries: Map<Id, Entry>,
  next_id: Id,
}
  // A party has a stay just when it's accepted or has an offer, and that stay is for all of them.
  claim every id, entry in @entries { entry.status.holds_places() == @places.stays.has(id) }
  claim every id, stay in @places.stays { @entries.get(id)?.request.guests == stay.guests }
  claim every id, _ in @entries { id < @next_id }
  // An offer expires before its party would set out, so the day's boat never waits on an answer.
  claim every id, entry in @entries {
    if entry.status is :offered(_, until) {
      @places.stays.get(id) is some(stay) and until < stay.dates.arrive
    }
  }
  // Only a verdict, a change, a no-show, more time or an expiry alters a party's standing or dates.
  claim every method except [
    decide,
    change_stay,
    record_no_show,
    give_more_time,
    expire_offers,
    open_on,
  ] {
    every id, stay in (old @places).stays {
      @places.stays.get(id)?.dates == stay.dates
        and @entries.get(id)?.status == (old @entries).get(id)?.status
    }
  }
  // For as long as a party has its places, it pays in the currency that it was quoted in.
  claim every method {
    every id, _ in (old @places).stays {
      not @places.stays.has(id) or @currency_of(id) == old @currency_of(id)
    }
  }
  // An offer stays as it was made, even once it has expired, whatever becomes of the lodge's terms.
  claim every method except [decide, move, give_more_time, remove] {
    every id, _ in old @entries { @offer_to(id) == old @offer_to(id) }
  }
  // No request is forgotten, unless it's deleted.
  claim every method except [remove] {
    every id, _ in old @entries { @entries.has(id) }
  }
  // Nor is it ever taken for another, whatever is corrected or decided.
  claim every method except [remove] {
    every id, entry in old @entries {
      @entries.get(id)?.request.identity(id) == entry.request.identity(id)
    }
  }
  // A cancellation waits to be sent. The other methods each claim when it can go.
  claim every method except [decide, remove, mark_reply_sent] {
    every id, entry in old @entries {
      if is_untold(entry) { is_untold(@entries.get(id)) }
    }
  }
  // The methods that may touch a stay each claim to leave the past alone.
  claim every method except [
    decide,
    move,
    change_stay,
    record_no_show,
    give_more_time,
    expire_offers,
    open_on,
  ] { identical(@places.stays, (old @places).stays) }
  // A run that was made for nothing is never forgotten.
  claim every method {
    every run in (old @places).spare_runs { @places.spare_runs.has(run) }
  }

pub Book is Json

pub type Refusal =
  // The request has been decided or removed since, perhaps in another tab.
  | out_of_date
  // The day's boat is already settled, so no stay that starts today or earlier can change.
  | too_late

// What a form began with has changed since, so saving it would erase that change.
pub data Overtaken {}

pub fn Book.new(take terms: Terms, boat: Boat, take cabins: Map<CabinId, Cabin>) -> Book {
  Book { terms, places: Places(boat, cabins), entries: Map(), next_id: 1 }
}

pub fn Book.mark_as_sample(edit self) { @is_sample = true }

// Every other party has the same places, price and letter.
spec fn keeps_other_parties(was: Book, now: Book, id: Id) -> Bool {
  was.terms == now.terms
    and (every other: Id {
      other == id
        or (now.entries.get(other) == was.entries.get(other)
          and now.places.stays.get(other) == was.places.stays.get(other))
    })
}
