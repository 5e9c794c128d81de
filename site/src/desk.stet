// The page's state: the date and time, and the book as this browser has saved it.
import clock
import locale
import storage
import widgets/toasts
import ./deeds { Deed }
import ./explain
import ./rules/boat { Minute, minutes_a_day }
import ./rules/book { BoatElsewhere, Book, TooLateToRetime, Verdict }
import ./rules/days { Day, day_of }
import ./rules/history { Direction, History }
import ./rules/made { RunHasLeft }
import ./rules/places { CabinId, Id, Stay }
import ./rules/request { Identity, Gist, Offer, Request }
import ./rules/requote { requote }
import ./sample
import ./settings { Settings }
import ./words

const storage_key = "book"

// Why this tab mustn't save over the saved book.
pub type Locked =
  // It has guests without a bed or a seat. That may only be because this device's date is wrong, so
  // it's kept unless the owner replaces it.
  | set_aside
  // Another tab has saved it since this one failed to, so each has work that the other lacks.
  | moved_on

pub table locked_advice(reason: Locked) -> Str {
  :set_aside => "Nothing can be saved while your book is set aside."
  :moved_on  => "The saved book has moved on, so nothing can change in this tab until you reload it."
}

const out_of_date_advice = "That can't be done any more. The page now shows how things stand."
pub const gone_advice = "That can't be done any more. This request has gone from the book."

pub const overtaken_advice = "This has changed since you began, perhaps in another tab."
  + " Save again if you want to replace that change."

pub var today = read_the_date()
pub var now = read_the_time()

var history = History()

// If the history outlasted another tab's change, Undo would erase that change.
live saved = storage.slot(
  storage_key,
  sample.empty_lodge(),
  shows_notice: false,
  on.outside_change: @history = History(),
)

// The slot stops following other tabs once a save has failed, so this goes on listening.
live other_tabs = storage.watch(storage_key, on.outside_change: look_for_other_saves())

// The saved text that this tab's unsaved work, if it has any, was added to.
var built_on: Text? = none
pub var has_moved_on = false

// What's saved may still have an offer that has expired since, or have no room for its guests.
live opened = @saved.value.as_of(@today)

// While her book is set aside, the screens show an empty one. But it's hers that's copied or
// replaced, and that Undo brings back.
pub live book = @opened else sample.empty_lodge()
pub live kept = @opened else @saved.value

pub live is_unreadable = @saved.is_unreadable
pub live has_failed_to_save = @saved.has_failed
pub live is_set_aside = @opened is none
pub live can_undo = @history.can_undo()
pub live can_redo = @history.can_redo()
pub live queue = @book.queue()
pub live unsent_replies = @book.unsent_replies()

fn read_the_date() -> Day {
  date = locale.local_date(Clock.now()) else panic("this device's clock has no date")
  day_of(date) else panic("this device's clock is set to another century")
}

pub fn read_the_time() -> Minute {
  moment = Clock.now()
  offset = locale.utc_offset(moment) else panic("this device's clock has no time zone")
  (moment + offset).ms().floor_div(1m.ms()).floor_mod(minutes_a_day)
}

// If the saved book has only been removed, there's no work there to erase.
fn look_for_other_saves() {
  text = Storage.get(:local, storage_key)
  if not @saved.has_failed {
    @built_on = text
  } else if text is not none and text != @built_on {
    @has_moved_on = true
  }
}

// Returns today's date. Yesterday's verdicts can't be undone, since the boat may have sailed on
// them.
fn catch_up() -> ignorable Day {
  look_for_other_saves()
  @saved.read_again()
  day = read_the_date()
  @now = read_the_time()
  if day != @today {
    @today = day
    @history = History()
  }

  day
}

// Whatever is about to save begins with this. It returns today's date.
fn prepare_to_save() -> Day {
  day = catch_up()
  if @has_moved_on { fail Locked.moved_on }
  day
}

task follow_the_date {
  loop {
    await sleep(1m)
    if read_the_date() != @today { catch_up() }
  }
}

// A screen that goes by `now` runs this, which keeps it right to the minute.
pub fn follow_the_time() {
  loop {
    if read_the_date() == @today { @now = read_the_time() }
    await sleep(1m - Duration.from_ms(Clock.now().ms().floor_mod(1m.ms())))
  }
}

task open_on_the_sample {
  if @saved.found is none and not @saved.is_unreadable { @saved.set(sample.busy_lodge(@today)) }
}

// Every change goes through here. It's made to the newest saved book and by the clock as it is now,
// since the screen may be out of date. It's private, since a closure could assign a whole book.
fn change<R: Owned, E>(deed: Deed, make_change: pure fn(edit Book, Day, Minute) -> R fails E) -> R
    fails E | Locked {
  (day, minute) = (prepare_to_save(), read_the_time())
  before = copy @book
  outcome = @saved.change((edit latest) => {
    latest.open_on(day) catch _ { fail Locked.set_aside }
    make_change(edit latest, day, minute)
  })

  if @book != before {
    name = deed.name(before)
    if deed is :change_stay(_) | :no_show(_) {
      @history.record_stay_change(before, name, minute)
    } else {
      @history.record_change(before, name)
    }
  }

  outcome
}

// Puts another book in this one's place. Returns false, and says why, if it can't be done.
pub fn replace_book(deed: Str, make_book: fn(Book, Day) -> Book) -> ignorable Bool {
  day = prepare_to_save() catch reason {
    say_locked(reason)
    return false
  }

  replacement = make_book(@kept, day).as_of(day) else {
    refuse_copy()
    return false
  }

  if replacement != @kept { @history.record_replacement(copy @kept, deed) }
  @saved.set(replacement)
  true
}

fn say_locked(reason: Locked) { toasts.show(locked_advice(reason), kind: :error) }

pub fn refuse_copy() {
  toasts.show("That file isn't a sound copy of a book. Nothing was changed.", kind: :error)
}

pub fn step(direction: Direction) {
  minute = read_the_time()
  day = prepare_to_save() catch reason { return say_locked(reason) }
  done = if direction == :undo { "undone" } else { "redone" }
  latest_deed = copy @history.deed
  next = @history.step(direction, @kept, day, minute) catch refusal {
    reason = match refusal {
      TooLateToRetime(late) => explain.too_late_to_step(@book, late)
      BoatElsewhere(boat) => explain.boat_elsewhere(boat.landing)
      RunHasLeft(left) => explain.run_has_left(@book, left)
    }

    toasts.show("That can't be {done} now. {reason}", kind: :error, duration: 15s)
    return
  }

  @saved.set(next else return)
  toasts.show("{if direction == :undo { latest_deed } else { @history.deed }} was {done}.")
}

// The page only offers what the rules allow, so a refusal means that it was out of date.
pub fn advice_on_refusal(who: Identity) -> Str {
  if @has_moved_on { return locked_advice(:moved_on) }
  if @book.has(who) { out_of_date_advice } else { gone_advice }
}

fn say_refused(who: Identity) { toasts.show(advice_on_refusal(who), kind: :error) }

pub fn decide(who: Identity, verdict: Verdict) {
  change(
    :verdict(who.id, verdict),
    (edit latest, day, _) => latest.decide(latest.number_of(who), verdict, day),
  ) catch refusal {
    match refusal {
      BoatElsewhere(boat) =>
        toasts.show(explain.boat_elsewhere(boat.landing), kind: :error, duration: 15s)
      else => say_refused(who)
    }
  }
}

pub fn move(who: Identity, cabin: CabinId) {
  change(
    :move(who.id, cabin),
    (edit latest, day, _) => latest.move(latest.number_of(who), cabin, day),
  ) catch _ {
    say_refused(who)
  }
}

// Returns false, and says why, if it can't be done.
pub fn change_stay(who: Identity, was: Stay, stay: Stay) -> Bool {
  change(
    :change_stay(who.id),
    (edit latest, day, minute) => latest.change_stay(latest.number_of(who), was, stay, day, minute),
  ) catch _ {
    if not @has_moved_on
        and @book.has(who)
        and requote(@book, who.id, stay.guests, stay.dates, @today, @now) is some(found)
        and found.obstacle is some(obstacle) {
      toasts.show(explain.obstacle(@book, found, obstacle), kind: :error, duration: 15s)
    } else {
      say_refused(who)
    }

    return false
  }

  true
}

pub fn record_no_show(who: Identity) {
  change(
    :no_show(who.id),
    (edit latest, day, minute) => latest.record_no_show(latest.number_of(who), day, minute),
  ) catch _ {
    say_refused(who)
  }
}

pub fn give_more_time(who: Identity, was: Offer, until: Int) {
  change(
    :more_time(who.id),
    (edit latest, day, _) => latest.give_more_time(latest.number_of(who), was, until, day),
  )
}

pub fn mark_reply_sent(who: Identity, gist: Gist) {
  change(
    :mark_sent(who.id),
    (edit latest, _, _) => latest.mark_reply_sent(latest.number_of(who), gist),
  ) catch _ {
    say_refused(who)
  }
}

// This goes by the newest saved book, since a screen or a form may be out of date.
pub fn has_unsent_cancellation(who: Identity) -> Bool {
  catch_up()
  @book.has(who) and @book.has_unsent_cancellation(who.id)
}

pub fn add(request: Request) -> Id {
  tagged = Request { ..request, tag: "{clock.random_id(Int.max_value())}" }
  change(:add(request.party.name), (edit latest, _, _) => latest.add(tagged))
}

pub fn correct(who: Identity, began_as: Request, request: Request) {
  change(
    :correct(who.id, request.party.name),
    (edit latest, _, _) => latest.correct(latest.number_of(who), began_as, request),
  )
}

pub fn remove(who: Identity, is_warned: Bool) -> Bool {
  change(
    :remove(who.id),
    (edit latest, _, _) => latest.remove(latest.number_of(who), is_warned),
  ) catch _ {
    say_refused(who)
    return false
  }

  true
}

pub fn save_settings(began_as: Settings, typed: Settings) {
  change(:settings, (edit latest, day, minute) => typed.apply(began_as, edit latest, day, minute))
}

pub fn saved_text() -> Text { Storage.get(:local, storage_key) else "" }

pub fn money(amount: Int) -> Text { words.money(amount, @book.terms.currency) }

// A party's price stays in the currency that it was quoted in.
pub fn price_for(id: Id, price: Int) -> Text { words.money(price, @book.currency_of(id)) }

pub fn signed_money(amount: Int) -> Text { words.signed_money(amount, @book.terms.currency) }
