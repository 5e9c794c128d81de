// Puts the rules' findings into sentences for the owner.
import ./rules/boat { Landing, Run }
import ./rules/book { Book, NoMoreTime }
import ./rules/days { Dates }
import ./rules/made { RunHasLeft }
import ./rules/places { Displaced, Id, Lateness }
import ./rules/quote { Booking, Obstacle, Quote, RunChange, quote }
import ./rules/request { Offer }
import ./rules/terms { Currency }
import ./rules/timetable { run_down, run_up }
import ./rules/todays_runs { TooLateToRetime }
import ./words

// This gives "Fri 5 Mar, up".
pub fn run_name(run: Run) -> Text { "{words.day_name(run.day)}, {run.way.name}" }

pub fn route(book: Book, run: Run) -> Text {
  if run.way == :down { "Down to {book.terms.town}" } else { "Up to the lodge" }
}

fn other_riders(book: Book, found: Quote, run: Run) -> List<Id> {
  book.riders(run).filter(id => id != found.replaces?.id)
}

fn names(book: Book, ids: [Id]) -> Text { words.listed(ids.map(id => book.name_of(id))) }

pub fn run_change(book: Book, found: Quote, change: RunChange) -> Text {
  match change.effect {
    :shared => "with {names(book, other_riders(book, found, change.run))}"
    :filled => "on a run that was empty"
    :added => "just for them"
    :added_empty => "empty"
    :dropped => "empty run saved"
    :kept => "as before"
    :emptied => "now empty"
    :saved => "saved"
  }
}

pub fn obstacle(book: Book, found: Quote, reason: Obstacle) -> Text {
  match reason {
    :too_late => "It's too late for these dates. Tomorrow's boat is the first that can be booked."
    :party_too_large =>
      "No one cabin and boat can take {found.guests}. Split them into two requests."
    :no_cabin_free => "No cabin for {found.guests} is free on all of these nights."
    :too_late_to_change(lateness, was) => too_late_to_change(book, found, lateness, was)
    :cannot_keep_cabin(was) => cannot_keep_cabin(book, found, was)
    :boat_elsewhere(refusal) => run_has_left(book, refusal)
    :no_seats(run) => too_few_seats(book, found, run)
  }
}

fn too_late_to_change(book: Book, found: Quote, lateness: Lateness, was: Dates) -> Text {
  match lateness {
    :gone_down => "Their run down left {departure(book, run_down(was))}, so nothing can change."
    :come_up => only_leaving_can_change(book, was)
    :arrival => "A new arrival has to be tomorrow or later."
    :departure => "It's too late for a run down {departure(book, run_down(found.dates))}."
  }
}

pub fn only_leaving_can_change(book: Book, dates: Dates) -> Text {
  "Their run up left {departure(book, run_up(dates))}, so only the day of leaving can change."
}

fn cannot_keep_cabin(book: Book, found: Quote, was: Booking) -> Text {
  var next = List<(Int, Id)>()
  for id, stay in book.places.stays {
    if id != was.id and stay.cabin == was.stay.cabin and stay.dates.overlaps(found.dates) {
      next.push((stay.dates.arrive, id))
    }
  }

  (day, id) = next.min() else return "Their cabin has been removed, or no longer has enough beds."
  cabin = book.places.cabin_name(was.stay.cabin)
  "{book.name_of(id)} has {cabin} from {words.day_name(day)}, and it's too late to change cabins."
}

// For a change, the count takes in their own seats, and she's told of any that are only on offer.
fn too_few_seats(book: Book, found: Quote, run: Run) -> Text {
  (others, is_change) = (other_riders(book, found, run), found.replaces is not none)
  left = max(0, book.places.boat.seats - guests_in(book, others))
  seats = if left == 0 {
    "is full"
  } else {
    "has only {left.with_noun("seat", "seats")} {if is_change { "for them" } else { "left" }}"
  }

  reason = "The boat {run.way.name} on {words.day_name(run.day)} {seats}."
  offered = others.filter(id => book.accepted_stay(id) is none)
  if not is_change or offered.is_empty() { return reason }
  "{reason} It has {guests_in(book, offered)} on offer to {names(book, offered)}."
}

fn guests_in(book: Book, parties: [Id]) -> Int {
  parties.sum(id => Int(book.places.stays[id].guests))
}

// This gives "2 guests, 14–19 Mar in Arara, at $1,100".
pub fn offer(book: Book, made: Offer, today: Int) -> Text {
  (dates, cabin) = (words.span(made.stay.dates, today), book.places.cabin_name(made.stay.cabin))
  "{words.guests(made.stay.guests)}, {dates} in {cabin}, at {words.money(made.price, made.currency)}"
}

pub fn no_more_time(book: Book, id: Id, made: Offer, reason: NoMoreTime, today: Int) -> Text {
  (guests, dates) = (made.stay.guests, made.stay.dates)
  match reason {
    :day_is_past => "That day has passed. Today is {words.day_name(today)}."
    :day_is_no_later => "The offer already lasts until the end of {words.full_day_name(made.until, today)}. Give a later day."
    :outlasts_arrival => "They'd set out on {words.full_day_name(dates.arrive, today)}, so the offer can't last beyond {words.full_day_name(dates.arrive - 1, today)}."
    :other_number_of_guests => "The offer was for {words.guests(guests)}, and the request is now for {book.entries[id].request.guests}. Make a new offer, or put the number back under Edit."
    :no_places(lack) => obstacle(book, quote(book, guests, dates, today), lack)
  }
}

pub fn displaced(book: Book, found: Displaced, today: Int) -> Text {
  stay = book.places.stays[found.id]
  if found.shortage is :no_seats(run) {
    "The boat {run.way.name} on {words.full_day_name(run.day, today)} already has {book.places.seats_taken(run)} seats taken."
  } else {
    cabin = book.places.cabin_name(stay.cabin)
    "{book.name_of(found.id)} needs {stay.guests.with_noun("bed", "beds")} in {cabin} until {words.full_day_name(stay.dates.leave, today)}."
  }
}

pub fn too_late_to_retime(book: Book, run: Run) -> Text {
  too_late_to_move(book, run, "those hours", "Save them")
}

// Undo and Redo name the hours, since they aren't on the screen.
pub fn too_late_to_step(book: Book, late: TooLateToRetime) -> Text {
  too_late_to_move(book, late.run, words.hours(late.hours), "Try again")
}

fn too_late_to_move(book: Book, run: Run, new_hours: Str, advice: Str) -> Text {
  hours = words.hours(book.places.boat.hours(run.way))
  "Today's run {run.way.name} is at {hours}, and it's too late to move it to {new_hours}."
    + " {advice} once the old hours and the new are both over."
}

pub fn run_has_left(book: Book, refusal: RunHasLeft) -> Text {
  match refusal {
    :missed(run) => {
      place = if run.way == :up { "in town" } else { "at the lodge" }
      "The boat is {place}, and would have had to go {run.way.name} {departure(book, run)}."
    }
    :made(run) =>
      "The boat went {run.way.name} {departure(book, run)}, and that run can't be dropped."
    :boarded(run) =>
      "The boat went {run.way.name} {departure(book, run)}, so its passenger list can't change."
  }
}

// This gives "at 12:00 on Tue 2 Mar".
fn departure(book: Book, run: Run) -> Text {
  "at {words.clock(book.places.boat.hours(run.way).start)} on {words.day_name(run.day)}"
}

pub table boat_elsewhere(landing: Landing) -> Str {
  :town  => "The boat is in town, and can't be back for tomorrow morning. Have them leave a day later."
  :lodge => "The boat is at the lodge, and it's too late to send it for them. If it has gone anyway, record them once it has left town."
}

// What would come of a quote. It's neither a gain nor a loss if there's no one sum to give.
pub data Outcome { headline: Text, detail: Text, is_gain: Bool? = none }

pub fn outcome(book: Book, found: Quote) -> Outcome {
  if found.obstacle is some(reason) {
    headline = if found.replaces is none { "They can't come then" } else { cannot_change }
    return Outcome { headline, detail: obstacle(book, found, reason) }
  }

  if found.replaces is some(was) { return outcome_of_change(book, found, was) }
  Outcome {
    headline: margin(book, found, "keep"),
    detail: sum(book, found),
    is_gain: found.margin() >= 0,
  }
}

pub const cannot_change = "That can't be done"

fn margin(book: Book, found: Quote, gain: Str) -> Text {
  amount = words.money(found.margin().abs(), book.terms.currency)
  "You'd {if found.margin() < 0 { "lose" } else { gain }} {amount}"
}

fn outcome_of_change(book: Book, found: Quote, was: Booking) -> Outcome {
  currency = book.currency_of(was.id)
  price = if found.extra_price() == 0 {
    "They'd still pay {words.money(found.price, currency)}"
  } else {
    "They'd pay {words.money(found.price, currency)}, {more_or_less(found.extra_price(), currency)}"
  }

  cost = if found.extra_cost() == 0 {
    "the same"
  } else {
    more_or_less(found.extra_cost(), book.terms.currency)
  }

  runs = "The runs would cost {cost}."
  if found.has_two_currencies() { return Outcome { headline: price, detail: runs } }
  if found.is_as_booked() {
    return Outcome { headline: "The dates and guests are as booked", detail: "{price}." }
  }

  Outcome {
    headline: margin(book, found, "gain"),
    detail: "{price}. {runs}",
    is_gain: found.margin() >= 0,
  }
}

fn more_or_less(amount: Int, currency: Currency) -> Text {
  "{words.money(amount.abs(), currency)} {if amount < 0 { "less" } else { "more" }}"
}

// The sum that decides whether a stay is worth having.
fn sum(book: Book, found: Quote) -> Text {
  price = words.money(found.price, book.terms.currency)
  if found.extra_runs() == 0 { return "They pay {price}, and need no extra runs." }
  cost = words.money(found.extra_runs() * found.run_cost, book.terms.currency)
  "They pay {price}, and {words.extra_runs(found.extra_runs())} cost {cost}."
}

// This gives "2 days later, 1 night more".
pub fn change_of_plan(asked: Dates, dates: Dates) -> Text {
  (shift, stretch) = (dates.arrive - asked.arrive, dates.nights() - asked.nights())
  var parts = List<Text>()
  if shift != 0 {
    parts.push(
      "{shift.abs().with_noun("day", "days")} {if shift < 0 { "earlier" } else { "later" }}"
    )
  }

  if stretch != 0 {
    parts.push("{words.nights(stretch.abs())} {if stretch < 0 { "less" } else { "more" }}")
  }

  parts.join(", ")
}
