// What a party asks for, and what has come of it.
import json { Json }
import ./boat { Seats }
import ./days { Dates, Day }
import ./places { Id, Name, Stay }
import ./schedule { Schedule }
import ./terms { Currency }

pub table Language | label: Str  | code: Literal {
  english          | "English"   | "en"
  portuguese       | "Português" | "pt"
  spanish          | "Español"   | "es"
}

// Who is asking. None of this affects their places, so it can be corrected at any time.
pub data Party {
  name: Name,
  email: Text = "",
  language: Language = :english,
  companions: List<Text> = [],
  note: Text = "",
}

pub data Request {
  party: Party,
  guests: Seats,
  wanted: Dates,
  received: Day,
  // This is drawn when it's added. The sample's requests, and an older book's, start with none.
  tag: Text? = none,
}

// Which request the owner means. A number won't do, since Undo, or replacing the book, can give
// that to another.
pub type Identity { pub readonly id: Id, mark: Text }

pub fn Request.identity(self, id: Id) -> Identity { Identity { id, mark: @mark() } }

fn Request.mark(self) -> Text { @tag else "{@party.name}, {@received}" }

// One that has no tag is known by the name and the day that it first had.
pub fn Request.corrected_to(self, other: Request) -> Request {
  claim result == Request { ..other, tag: result.tag } and result.mark() == @mark()

  corrected = Request { ..other, tag: @tag }
  if corrected.mark() == @mark() { corrected } else { Request { ..other, tag: @mark() } }
}

// A price is fixed when it's quoted, so a later change of rates doesn't alter it.
pub type Price = Int where 0 <= it <= 1_000_000_000_000

pub type Status =
  | waiting
  | offered(price: Price, until: Day)  // The offer expires at the end of that day.
  | lapsed(until: Day)
  | accepted(price: Price)
  | declined
  | canceled(Dates)

// Whether the request is in the queue, for the owner to decide.
pub fn Status.is_open(self) -> Bool { self is :waiting | :lapsed(_) }

pub fn Status.holds_places(self) -> Bool { self is :offered(_, _) | :accepted(_) }

// What a party was offered, and its last day to answer.
pub data Offer { stay: Stay, price: Price, currency: Currency, until: Day }

// What new hours or a new town have made of a party's letter. Either way it leaves out a run that
// has left, since the book no longer has that run's own hours and town.
pub type Retiming =
  | amended    // It's still the letter of their verdict or change.
  | announced  // That one had been sent, so this one says that the boat's details have changed.

pub data Entry {
  request: Request,
  status: Status = :waiting,
  is_reply_sent: Bool = false,
  // The currency of its price. It's only recorded once the lodge has changed to another.
  quoted_in: Currency? = none,
  // Whether it has had new dates or a new number of guests since it was accepted.
  is_changed: Bool = false,
  // This is kept until the next verdict. Older books didn't record it.
  expired_offer: Offer? = none,
  retiming: Retiming? = none,
}

pub Entry is Json

// What a reply tells the guest of.
pub data News { status: Status, guests: Seats, wanted: Dates, is_changed: Bool, schedule: Schedule }

pub fn Entry.news(self, schedule: Schedule) -> News {
  News {
    status: @status,
    guests: @request.guests,
    wanted: @request.wanted,
    is_changed: @is_changed,
    schedule,
  }
}
