// The page's state: the date and time, and the book as this browser has saved it.
import locale
import storage
import widgets/toasts
import ./deeds { Deed }
import ./refusals { Refused }
import ./rules/boat { Minute, minutes_a_day }
import ./rules/days { Day, day_of }
import ./rules/history { Direction, History }
import ./rules/places { Id }
import ./rules/request { Identity }
import ./sample
import ./words

const storage_key = "book"

// Why this tab mustn't save over the saved book.
pub type Locked =
  // It has guests without a bed or a seat. That may only be because this device's date is wrong, so
  // it's kept unless the owner replaces it.
  | set_aside
  // Another tab has saved it since this one failed to, so each has work that the other lacks.
  | moved_on

// The book that was to replace this one has guests without a bed or a seat.
pub data UnsoundCopy {}

pub var today = read_the_date()
pub var now = read_the_time()

var history = History()

// If the history outlasted another tab's change, Undo would erase that change.
live saved = storage.slot(
  storage_key,
  sample.empty_lodge(),
  shows_notice: false,
  on.outside_change: @history = History(),
)

// The slot stops following other tabs once a save has failed, so this goes on listening.
live other_tabs = storage.watch(storage_key, on.outside_change: look_for_other_saves())

// The saved text that this tab's unsaved work, if it has any, was added to.
var built_on: Text? = none
pub var has_moved_on = false

// What's saved may still have an offer that has expired since, or have no room for its guests.
live opened = @saved.value.as_of(@today)

// While her book is set aside, the screens show an empty one. But it's hers that's copied or
// replaced, and that Undo brings back.
pub live book = @opened else sample.empty_lodge()
pub live kept = @opened else @saved.value

pub live is_unreadable = @saved.is_unreadable
pub live has_failed_to_save = @saved.has_failed
pub live is_set_aside = @opened is none
pub live can_undo = @history.can_undo()
pub live can_redo = @history.can_redo()
pub live queue = @book.queue()
pub live unsent_replies = @book.unsent_replies()

fn read_the_date() -> Day {
  date = locale.local_date(Clock.now()) else panic("this device's clock has no date")
  day_of(date) else panic("this device's clock is set to another century")
}

pub fn read_the_time() -> Minute {
  moment = Clock.now()
  offset = locale.utc_offset(moment) else panic("this device's clock has no time zone")
  (moment + offset).ms().floor_div(1m.ms()).floor_mod(minutes_a_day)
}

// If the saved book has only been removed, there's no work there to erase.
fn look_for_other_saves() {
  text = Storage.get(:local, storage_key)
  if not @saved.has_failed {
    @built_on = text
  } else if text is not none and text != @built_on {
    @has_moved_on = true
  }
}

// Returns today's date. Yesterday's verdicts can't be undone, since the boat may have sailed on
// them.
fn catch_up() -> ignorable Day {
  look_for_other_saves()
  @saved.read_again()
  day = read_the_date()
  @now = read_the_time()
  if day != @today {
    @today = day
    @history = History()
  }

  day
}

// Whatever is about to save begins with this. It returns today's date.
fn prepare_to_save() -> Day {
  day = catch_up()
  if @has_moved_on { fail Locked.moved_on }
  day
}

task follow_the_date {
  loop {
    await sleep(1m)
    if read_the_date() != @today { catch_up() }
  }
}

// A screen that goes by `now` runs this, which keeps it right to the minute.
pub fn follow_the_time() {
  loop {
    if read_the_date() == @today { @now = read_the_time() }
    await sleep(1m - Duration.from_ms(Clock.now().ms().floor_mod(1m.ms())))
  }
}

task open_on_the_sample {
  if @saved.found is none and not @saved.is_unreadable { @saved.set(sample.busy_lodge(@today)) }
}

// Every deed goes through here, and fails with a Refused if it can't be done. It's done to the
// newest saved book and by the clock as it is now, since the screen may be out of date.
pub fn carry_out(deed: Deed) fails Refused {
  {
    if deed is :replace(_) { replace_book(deed) } else { change(deed) }
  } catch problem {
    fail refusals.of_deed(deed, () => fail problem)
  }
}

// The same, for a button that has nothing more to do either way.
pub fn attempt(deed: Deed) {
  carry_out(deed) catch refused { refused.show() }
}

fn change(deed: Deed) {
  (day, minute) = (prepare_to_save(), read_the_time())
  before = copy @book
  @saved.change((edit latest) => {
    latest.open_on(day) catch _ { fail Locked.set_aside }
    deed.apply(edit latest, day, minute)
  })

  if @book == before { return }
  name = deed.name(before)
  if deed is :change_stay(_, _, _) | :no_show(_) {
    @history.record_stay_change(before, name, minute)
  } else {
    @history.record_change(before, name)
  }
}

// This works even while the book is set aside, or can't be read.
fn replace_book(deed: Deed) {
  require deed is :replace(_)

  day = prepare_to_save()
  var next = copy @kept
  deed.apply(edit next, day, @now)
  replacement = next.as_of(day) else fail UnsoundCopy {}
  if replacement != @kept { @history.record_replacement(copy @kept, deed.name(@kept)) }
  @saved.set(replacement)
}

pub fn step(direction: Direction) {
  go_through_history(direction) catch problem {
    refusals.of_step(direction, () => fail problem).show()
  }
}

fn go_through_history(direction: Direction) {
  (minute, day) = (read_the_time(), prepare_to_save())
  latest_deed = copy @history.deed
  @saved.set(@history.step(direction, @kept, day, minute) else return)
  deed = if direction == :undo { latest_deed } else { @history.deed }
  toasts.show("{deed} was {direction.done}.")
}

// This goes by the newest saved book, since a screen or a form may be out of date.
pub fn has_unsent_cancellation(who: Identity) -> Bool {
  catch_up()
  @book.has(who) and @book.has_unsent_cancellation(who.id)
}

pub fn saved_text() -> Text { Storage.get(:local, storage_key) else "" }

pub fn money(amount: Int) -> Text { words.money(amount, @book.terms.currency) }

// A party's price stays in the currency that it was quoted in.
pub fn price_for(id: Id, price: Int) -> Text { words.money(price, @book.currency_of(id)) }

pub fn signed_money(amount: Int) -> Text { words.signed_money(amount, @book.terms.currency) }
