// What the owner is told when a deed, an Undo or a Redo is refused.
import widgets/toasts
import ../explain
import ../rules/book { NoMoreTime, Overtaken, Refusal }
import ../rules/history { Direction }
import ../rules/made { RunHasLeft }
import ../rules/places { Id, Lateness, Shortage, Stay }
import ../rules/requote { requote }
import ../rules/todays_runs { BoatElsewhere, TooLateToRetime }
import ../settings { Mistake }
import ./clock
import ./deeds { Deed }
import ./desk { Locked, UnsoundCopy }

// A form puts the advice beside what was typed, and anything else shows it as a message.
pub data Refused {
  advice: Text,
  is_overtaken: Bool = false,  // A second Save should replace the change that she has been told of.
  is_lengthy: Bool = false,
}

pub fn Refused.show(self) {
  toasts.show(@advice, kind: :error, duration: if @is_lengthy { 15s } else { 5s })
}

pub const gone = Refused {
  advice: "That can't be done any more. This request has gone from the book.",
}

pub const unsound_copy = Refused {
  advice: "That file isn't a sound copy of a book. Nothing was changed.",
}

// The page only offers what the rules allow, so most refusals mean that it was out of date.
const out_of_date = Refused {
  advice: "That can't be done any more. The page now shows how things stand.",
}

const set_aside = Refused { advice: "Nothing can be saved while your book is set aside." }

const moved_on = Refused {
  advice: "The saved book has moved on, so nothing can change in this tab until you reload it.",
}

const overtaken = Refused {
  advice: "This has changed since you began, perhaps in another tab."
    + " Save again if you want to replace that change.",
  is_overtaken: true,
}

// `problem` fails in the way that the deed did, since a failure can't be passed as a value.
pub fn of_deed(
  deed: Deed,
  problem: fn() -> never fails Locked | UnsoundCopy | Overtaken | Mistake | BoatElsewhere | NoMoreTime | Refusal | Shortage | Lateness | RunHasLeft,
) -> Refused {
  problem() catch failure {
    match failure {
      Locked(:moved_on) => moved_on
      _ if deed.request() is some(who) and not desk.book.has(who) => gone
      Locked(:set_aside) => set_aside
      UnsoundCopy(_) => unsound_copy
      Overtaken(_) => overtaken
      Mistake(mistake) => Refused { advice: mistake.advice }
      BoatElsewhere(boat) => lengthy(explain.boat_elsewhere(boat.landing))
      NoMoreTime(reason) if deed is :more_time(who, offer, _) => Refused {
        advice: explain.no_more_time(desk.book, who.id, offer, reason, clock.today),
      }
      _ if deed is :change_stay(who, _, stay) => of_change(who.id, stay)
      else => out_of_date
    }
  }
}

fn of_change(id: Id, stay: Stay) -> Refused {
  found = requote(desk.book, id, stay.guests, stay.dates, clock.today, clock.now)
  if found is some(quote) and quote.obstacle is some(obstacle) {
    lengthy(explain.obstacle(desk.book, quote, obstacle))
  } else {
    out_of_date
  }
}

// The same, for an Undo or a Redo.
pub fn of_step(
  direction: Direction,
  problem: fn() -> never fails Locked | TooLateToRetime | BoatElsewhere | RunHasLeft,
) -> Refused {
  reason = problem() catch failure {
    match failure {
      Locked(_) => return moved_on
      TooLateToRetime(late) => explain.too_late_to_step(desk.book, late)
      BoatElsewhere(boat) => explain.boat_elsewhere(boat.landing)
      RunHasLeft(left) => explain.run_has_left(desk.book, left)
    }
  }

  lengthy("That can't be {direction.done} now. {reason}")
}

fn lengthy(advice: Str) -> Refused { Refused { advice, is_lengthy: true } }
