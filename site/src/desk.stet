// The page's state: today's date, and the book as this browser has saved it.
import locale
import storage
import widgets/toasts
import ./rules/book { Book, Verdict }
import ./rules/days { Day, day_of }
import ./rules/places { Id }
import ./sample
import ./words

pub var today = read_the_date()

live saved = storage.slot("book", sample.empty_lodge())

// What's saved may still have an offer that has expired since.
pub live book = as_of(@saved.value, @today)
pub live queue = @book.queue()
pub live unsent_replies = @book.unsent_replies()

fn read_the_date() -> Day {
  date = locale.local_date(Clock.now()) else panic("this device's clock has no date")
  day_of(date) else panic("this device's clock is set to another century")
}

fn as_of(take later: Book, day: Day) -> Book {
  later.expire_offers(day)
  later
}

task follow_the_date {
  loop {
    await sleep(20s)
    @today = read_the_date()
  }
}

task open_on_the_sample {
  if @saved.found is none and not @saved.is_unreadable { @saved.set(sample.busy_lodge(@today)) }
}

// Every change goes through here. It's made to the newest saved book and by the clock as it is now,
// since the screen may be out of date.
pub fn change<R: Owned, E>(make_change: pure fn(edit Book, Day) -> R fails E) -> R fails E {
  day = read_the_date()
  @today = day
  @saved.change((edit latest) => {
    latest.expire_offers(day)
    make_change(edit latest, day)
  })
}

// The page only offers what the rules allow, so a refusal means that it was out of date.
pub fn attempt<E>(make_change: pure fn(edit Book, Day) fails E) -> ignorable Bool {
  change(make_change) catch _ {
    toasts.show("That can't be done any more. The page now shows how things stand.", kind: :error)
    return false
  }

  true
}

pub fn decide(id: Id, verdict: Verdict) {
  attempt((edit latest, day) => latest.decide(id, verdict, day))
}

pub fn money(amount: Int) -> Text { words.money(amount, @book.terms.currency) }

pub fn signed_money(amount: Int) -> Text { words.signed_money(amount, @book.terms.currency) }
