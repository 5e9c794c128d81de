// Everything that the owner can do to her book: what it does, and what Undo and Redo call it.
import clock
import ../rules/boat { Minute }
import ../rules/book { Book, Verdict }
import ../rules/days { Day }
import ../rules/places { CabinId, Stay }
import ../rules/request { Gist, Identity, Offer, Request }
import ../sample
import ../settings { Checked, Settings }

// `was` and `began_as` are what she was shown, so that she can't overwrite what she hasn't seen.
pub type Deed =
  | verdict(Identity, Verdict)
  | move(Identity, CabinId)
  | change_stay(Identity, was: Stay, stay: Stay)
  | no_show(Identity)
  | more_time(Identity, was: Offer, until: Int)
  | mark_sent(Identity, Gist)
  | add(Request)
  | correct(Identity, began_as: Request, request: Request)
  | remove(Identity, is_warned: Bool)
  | settings(began_as: Settings, typed: Checked)
  | replace(Replacement)

pub type Replacement = restore(Book) | clear_guests | load_sample

// A new request gets a random tag, so that no other can be taken for it.
pub fn adding(request: Request) -> Deed {
  // So the claims about other deeds, in app.stet, ask nothing of this one.
  claim result is :add(_)

  :add(Request { ..request, tag: "{clock.random_id(Int.max_value())}" })
}

pub fn Deed.apply(self, edit book: Book, today: Day, now: Minute) {
  // The desk brings the book to today first, and no deed can make an offer expire any earlier.
  claim never uses Book.expire_offers

  match self {
    :verdict(who, verdict) => book.decide(book.number_of(who), verdict, today)
    :move(who, cabin) => book.move(book.number_of(who), cabin, today)
    :change_stay(who, was, stay) => book.change_stay(book.number_of(who), was, stay, today, now)
    :no_show(who) => book.record_no_show(book.number_of(who), today, now)
    :more_time(who, was, until) => book.give_more_time(book.number_of(who), was, until, today)
    :mark_sent(who, gist) => book.mark_reply_sent(book.number_of(who), gist)
    :add(request) => _ = book.add(request)
    :correct(who, began_as, request) => book.correct(book.number_of(who), began_as, request)
    :remove(who, is_warned) => book.remove(book.number_of(who), is_warned)
    :settings(began_as, typed) => typed.apply(began_as, edit book, today, now)
    :replace(replacement) => book = replacement.in_place_of(book, today)
  }
}

fn Replacement.in_place_of(self, book: Book, today: Day) -> Book {
  match self {
    :restore(restored) => restored
    :clear_guests => Book(book.terms, book.places.boat, copy book.places.cabins)
    :load_sample => sample.busy_lodge(today)
  }
}

// The request that it's about, if that should be in the book already.
pub fn Deed.request(self) -> Identity? {
  match self {
    :verdict(who, _) | :move(who, _) | :change_stay(who, _, _) | :no_show(who) => who
    :more_time(who, _, _) | :mark_sent(who, _) | :correct(who, _, _) | :remove(who, _) => who
    :add(_) | :settings(_, _) | :replace(_) => none
  }
}

// These are the words before "was undone". It takes the book that the change was made to.
pub fn Deed.name(self, before: Book) -> Text {
  match self {
    :verdict(who, verdict) => name_of_verdict(verdict, before.name_of(who.id))
    :move(who, cabin) => "{before.name_of(who.id)}'s move to {before.places.cabin_name(cabin)}"
    :change_stay(who, _, _) => "The change to {before.name_of(who.id)}'s stay"
    :no_show(who) => "Marking {before.name_of(who.id)} as a no-show"
    :more_time(who, _, _) => "Giving {before.name_of(who.id)} more time"
    :mark_sent(who, _) => "Marking {before.name_of(who.id)}'s letter as sent"
    :add(request) => "Adding {request.party.name}'s request"
    :correct(who, _, request) => name_of_edit(before.name_of(who.id), request.party.name)
    :remove(who, _) => "Deleting {before.name_of(who.id)}'s request"
    :settings(_, _) => "The change to the lodge's settings"
    :replace(:restore(_)) => "Restoring a copy"
    :replace(:clear_guests) => "Clearing all guests"
    :replace(:load_sample) => "Loading the sample"
  }
}

fn name_of_edit(guest: Str, new_name: Str) -> Text {
  if new_name == guest { return "The edit to {guest}'s request" }
  "The edit that changed {guest}'s request to {new_name}'s"
}

fn name_of_verdict(verdict: Verdict, guest: Str) -> Text {
  match verdict {
    :accept(_) => "{guest}'s acceptance"
    :already_here(_, _) => "Recording {guest} as already here"
    :offer(_, _) => "The offer to {guest}"
    :decline => "Declining {guest}'s request"
    :offer_taken => "{guest}'s yes to the offer"
    :offer_refused => "{guest}'s no to the offer"
    :cancel => "Canceling {guest}'s stay"
    :reopen(_) => "Putting {guest} back in the queue"
  }
}
