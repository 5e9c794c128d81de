// The lodge's settings as they're typed, and how they're checked before they're saved.
import time { TimeOfDay }
import unicode
import ./explain
import ./rules/boat { BadHours, Boat, Hours, Minute, Seats, max_seats }
import ./rules/book { Book, Overtaken }
import ./rules/days { Day }
import ./rules/places { Cabin, CabinId, Displaced, Name }
import ./rules/promises { has_letters_for_new_schedule }
import ./rules/terms { Amount, Currency, DayCount, Terms }
import ./rules/todays_runs { TooLateToRetime }

pub data Mistake { advice: Text }

pub data TypedHours { start: TimeOfDay?, end: TimeOfDay? }
pub data TypedCabin { key id: CabinId, name: Text, beds: Int? }

pub data Settings {
  lodge: Text,
  town: Text,
  currency: Currency,
  nightly_rate: Int?,
  run_cost: Int?,
  shortest_stay: Int?,
  hold_days: Int?,
  seats: Int?,
  daylight: TypedHours,
  down: TypedHours,
  up: TypedHours,
  cabins: List<TypedCabin>,
}

pub fn Settings.of(book: Book) -> Settings {
  (terms, boat) = (book.terms, book.places.boat)
  Settings {
    lodge: terms.lodge,
    town: terms.town,
    currency: terms.currency,
    nightly_rate: terms.nightly_rate,
    run_cost: terms.run_cost,
    shortest_stay: terms.shortest_stay,
    hold_days: terms.hold_days,
    seats: boat.seats,
    daylight: typed_hours(boat.daylight),
    down: typed_hours(boat.down),
    up: typed_hours(boat.up),
    cabins: book.places.cabins.map((id, cabin) => TypedCabin {
      id,
      name: cabin.name,
      beds: cabin.beds,
    }),
  }
}

// The form checks what's typed, so that only Lodge has to download the tables that compare names. A
// mistake is kept for `apply` to report, since she's first told if the book can't be saved at all.
pub type Checked = sound(Terms, Boat, Map<CabinId, Cabin>) | mistaken(Mistake)

pub fn Settings.checked(self) -> Checked {
  Checked.sound(@terms(), @boat(), @checked_cabins()) catch found { :mistaken(found) }
}

pub fn Checked.apply(self, began_as: Settings, edit book: Book, today: Day, now: Minute) {
  // This changes everything or nothing.
  claim if fails { identical(book, old book) } else { book.places.fitted_on == today }

  // It only replaces what the owner has seen.
  claim if succeeds { Settings.of(old book) == began_as }

  // It writes to every party whose coming run it alters, and to nobody else.
  claim has_letters_for_new_schedule(old book, book, today, now)

  match self {
    :mistaken(found) => fail found
    :sound(terms, boat, cabins) => {
      if Settings.of(book) != began_as { fail Overtaken {} }
      book.refit(boat, cabins, today, now) catch problem {
        mistake(match problem {
          Displaced(found) => explain.displaced(book, found, today)
          TooLateToRetime(found) => explain.too_late_to_retime(book, found.run)
        })
      }

      book.set_terms(terms, today, now)
    }
  }
}

fn mistake(advice: Str) -> never { fail Mistake { advice } }

fn Settings.terms(self) -> Terms {
  Terms {
    lodge: Name.of(unicode.trim(@lodge)) else mistake("Give the lodge a name."),
    town: Name.of(unicode.trim(@town)) else mistake("Name the town where guests board the boat."),
    currency: @currency,
    nightly_rate: amount(@nightly_rate, "The price of a night"),
    run_cost: amount(@run_cost, "The cost of a run"),
    shortest_stay: day_count(@shortest_stay, "The shortest stay"),
    hold_days: day_count(@hold_days, "The number of days to answer"),
  }
}

fn amount(typed: Int?, what: Str) -> Amount {
  Amount.of(typed else -1) else mistake("{what} has to be a whole amount, up to a hundred million.")
}

fn day_count(typed: Int?, what: Str) -> DayCount {
  DayCount.of(typed else 0) else mistake("{what} has to be from 1 to 30.")
}

fn Settings.boat(self) -> Boat {
  seats = Seats.of(@seats else 0) else mistake("The boat can have from 1 to {max_seats} seats.")
  daylight = hours(@daylight, "Daylight")
  (down, up) = (hours(@down, "The run down"), hours(@up, "The run up"))
  Boat.checked(seats, daylight, down, up) catch reason { mistake(advice_on(reason)) }
}

table advice_on(reason: BadHours) -> Str {
  :leaves_in_the_dark  => "The boat would leave the lodge before first light."
  :not_yet_in_town     => "The boat can't leave town before it has got there."
  :arrives_in_the_dark => "The boat would reach the lodge after dark."
}

fn Settings.checked_cabins(self) -> Map<CabinId, Cabin> {
  if @cabins.is_empty() { mistake("The lodge needs at least one cabin.") }
  var cabins = Map<CabinId, Cabin>()
  for typed in @cabins {
    name = Name.of(unicode.trim(typed.name)) else mistake("Give each cabin a name.")
    if cabins.any((_, other) => unicode.name_key(other.name) == unicode.name_key(name)) {
      mistake("Two cabins are called {name}.")
    }

    beds = Seats.of(typed.beds else 0) else mistake("{name} can have from 1 to {max_seats} beds.")
    cabins[typed.id] = Cabin { name, beds }
  }

  cabins
}

fn typed_hours(saved: Hours) -> TypedHours {
  TypedHours { start: time_at(saved.start), end: time_at(saved.end) }
}

fn time_at(minute: Minute) -> TimeOfDay? { TimeOfDay.of(minute / 60, minute % 60, 0) }

fn hours(typed: TypedHours, what: Str) -> Hours {
  (some(from), some(to)) = (typed.start, typed.end) else mistake("{what} needs both of its times.")
  (start, end) = (from.hour * 60 + from.minute, to.hour * 60 + to.minute)
  if end <= start { mistake("{what} has to end after it starts.") }
  Hours { start, end }
}
