// What a party asks for, and what has come of it.
import ./boat { Seats }
import ./days { Dates, Day }
import ./letter_state { LetterState, ScheduleUpdate, new_letter }
import ./places { Id, Name, Stay }
import ./schedule { Schedule }
import ./terms { Currency }

pub table Language | label: Str  | code: Literal {
  english          | "English"   | "en"
  portuguese       | "Português" | "pt"
  spanish          | "Español"   | "es"
}

// Who is asking. None of this affects their places, so it can be corrected at any time.
pub data Party {
  name: Name,
  email: Text = "",
  language: Language = :english,
  companions: List<Text> = [],
  note: Text = "",
}

pub data Request {
  party: Party,
  guests: Seats,
  wanted: Dates,
  received: Day,
  // This is drawn when it's added. The sample's requests, and an older book's, start with none.
  tag: Text? = none,
}

// Which request the owner means. A number won't do, since Undo, or replacing the book, can give
// that to another.
pub type Identity { pub readonly id: Id, mark: Text }

pub fn Request.identity(self, id: Id) -> Identity { Identity { id, mark: @mark() } }

fn Request.mark(self) -> Text { @tag else "{@party.name}, {@received}" }

// One that has no tag is known by the name and the day that it first had.
pub fn Request.corrected_to(self, other: Request) -> Request {
  claim result == Request { ..other, tag: result.tag } and result.mark() == @mark()

  corrected = Request { ..other, tag: @tag }
  if corrected.mark() == @mark() { corrected } else { Request { ..other, tag: @mark() } }
}

// A price is fixed when it's quoted, so a later change of rates doesn't alter it.
pub type Price = Int where 0 <= it <= 1_000_000_000_000

pub type Status =
  | waiting
  | offered(price: Price, until: Day)  // The offer expires at the end of that day.
  | lapsed(until: Day)
  | accepted(price: Price)
  | declined
  | canceled(Dates)

// Whether the request is in the queue, for the owner to decide.
pub fn Status.is_open(self) -> Bool { self is :waiting | :lapsed(_) }

pub fn Status.holds_places(self) -> Bool { self is :offered(_, _) | :accepted(_) }

// What a party was offered, and its last day to answer.
pub data Offer { stay: Stay, price: Price, currency: Currency, until: Day }

pub data Entry {
  request: Request,
  status: Status = :waiting,
  letter: LetterState = new_letter,
  // The currency of its price. It's only recorded once the lodge has changed to another.
  quoted_in: Currency? = none,
  // This is kept until the next verdict. Older books didn't record it.
  expired_offer: Offer? = none,
}

// A new standing starts afresh, with a letter of its own. Only the request carries over.
pub fn Entry.with_status(
  self,
  status: Status,
  quoted_in: Currency? = none,
  expired_offer: Offer? = none,
) -> Entry {
  Entry { request: @request, status, letter: new_letter, quoted_in, expired_offer }
}

// A request as every screen holds it: which one it is, and how it stood when it was looked up.
pub type Card { pub readonly who: Identity, pub readonly entry: Entry }

pub fn Card.new(id: Id, take entry: Entry) -> Card {
  Card { who: entry.request.identity(id), entry }
}

pub fn Card.name(self) -> Str { @entry.request.party.name }

// The gist of a letter is what it tells the guest, however that's worded.
pub data Gist {
  status: Status,
  guests: Seats,
  wanted: Dates,
  is_about_change: Bool,
  schedule: Schedule,
}

pub fn Entry.gist(self, schedule: Schedule) -> Gist {
  Gist {
    status: @status,
    guests: @request.guests,
    wanted: @request.wanted,
    is_about_change: @letter.is_about_change,
    schedule,
  }
}

// Saved books and downloaded copies have an entry in this shape, so these names can't change.
pub data SavedEntry {
  request: Request,
  status: Status = :waiting,
  is_reply_sent: Bool = false,
  quoted_in: Currency? = none,
  is_changed: Bool = false,
  expired_offer: Offer? = none,
  retiming: ScheduleUpdate? = none,
}

pub Entry is StandIn {
  fn stand_in(self) -> SavedEntry {
    SavedEntry {
      request: @request,
      status: @status,
      is_reply_sent: @letter.is_sent,
      quoted_in: @quoted_in,
      is_changed: @letter.is_about_change,
      expired_offer: @expired_offer,
      retiming: @letter.schedule_update,
    }
  }

  fn from_stand_in(take saved: SavedEntry) -> Entry? {
    Entry {
      request: saved.request,
      status: saved.status,
      letter: LetterState {
        is_sent: saved.is_reply_sent,
        is_about_change: saved.is_changed,
        schedule_update: saved.retiming,
      },
      quoted_in: saved.quoted_in,
      expired_offer: saved.expired_offer,
    }
  }
}

pub proof fn saving_an_entry_loses_nothing(entry: Entry, saved: SavedEntry) {
  claim Entry.from_stand_in(entry.stand_in()) == entry
  claim Entry.from_stand_in(saved)?.stand_in() == saved
}
