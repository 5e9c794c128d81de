// The book that the screens show, and their way to change it.
import ../rules/days { Day }
import ../rules/request { Identity }
import ../sample
import ./clock
import ./deeds { Deed }
import ./refusals { Refused }
import ./shelf
import ./undo

// Why this tab mustn't save over the saved book.
pub type Locked =
  // It has guests without a bed or a seat. That may only be because this device's date is wrong, so
  // it's kept unless the owner replaces it.
  | set_aside
  | moved_on

// The book that was to replace this one has guests without a bed or a seat.
pub data UnsoundCopy {}

// What's saved may still have an offer that has expired since, or have no room for its guests.
live opened = shelf.book.as_of(clock.today)

// While her book is set aside, the screens show an empty one. But it's hers that's copied or
// replaced, and that Undo brings back.
pub live book = @opened else sample.empty_lodge()
pub live kept = @opened else shelf.book

pub live is_set_aside = @opened is none
pub live queue = @book.queue()
pub live unsent_replies = @book.unsent_replies()

// Returns today's date. Yesterday's verdicts can't be undone, since the boat may have sailed on
// them.
fn catch_up() -> ignorable Day {
  shelf.read_again()
  day = clock.read_the_date()
  if day != clock.today { undo.forget() }
  clock.turn_to(day)
  day
}

task follow_the_date {
  loop {
    await sleep(1m)
    if clock.read_the_date() != clock.today { catch_up() }
  }
}

// Each deed, Undo and Redo begins with this, since the screen may be out of date. It returns
// today's date.
internal fn prepare_to_save() -> Day {
  day = catch_up()
  if shelf.has_moved_on { fail Locked.moved_on }
  day
}

// Every deed goes through here. It's done to the newest saved book, by the clock as it is now.
pub fn carry_out(deed: Deed) fails Refused {
  {
    if deed is :replace(_) { replace_book(deed) } else { change(deed) }
  } catch problem {
    fail refusals.of_deed(deed, () => fail problem)
  }
}

// The same, for a button that has nothing more to do either way.
pub fn attempt(deed: Deed) {
  carry_out(deed) catch refused { refused.show() }
}

fn change(deed: Deed) {
  (day, minute) = (prepare_to_save(), clock.read_the_time())
  before = copy @book
  shelf.change((edit latest) => {
    latest.open_on(day) catch _ { fail Locked.set_aside }
    deed.apply(edit latest, day, minute)
  })

  if @book != before { undo.record_change(deed, before, minute) }
}

// This works even while the book is set aside, or can't be read.
fn replace_book(deed: Deed) {
  proved require deed is :replace(_)

  day = prepare_to_save()
  var next = copy @kept
  deed.apply(edit next, day, clock.now)
  replacement = next.as_of(day) else fail UnsoundCopy {}
  if replacement != @kept { undo.record_replacement(deed, copy @kept) }
  shelf.replace(replacement)
}

// This goes by the newest saved book, since a screen or a form may be out of date.
pub fn has_unsent_cancellation(who: Identity) -> Bool {
  catch_up()
  @book.has(who) and @book.has_unsent_cancellation(who.id)
}
