import ./fixtures { asking, boat_of, book_with, cabins_of, dates, empty_book, stay, today }
import ./places { Shortage }

test "an accepted party gets its places at the day's rate" {
  var book = empty_book()
  id = book.add(asking(2, 5, 8))
  book.decide(id, :accept(2), today)
  book.terms.nightly_rate = 999
  expect book.entries[id].status == :accepted(600)
  expect book.places.stays[id] == stay(2, 2, 5, 8)
  expect book.queue().is_empty()
  expect book.decide(id, :accept(1), today) fails Refusal.out_of_date
}

test "a stay can't be booked or canceled once its first day has come" {
  var book = book_with([stay(2, 1, 1, 4)])
  id = book.add(asking(2, 1, 4))
  expect book.decide(id, :accept(2), today + 1) fails Refusal.too_late
  expect book.decide(1, :cancel, today + 1) fails Refusal.too_late
  book.decide(id, :accept(2), today)
  book.decide(1, :cancel, today)
  expect book.places.stays.keys() == [id]
}

test "an offer holds its places through its last day, and then goes back in the queue" {
  var book = empty_book()
  (first, second) = (book.add(asking(4, 9, 12)), book.add(asking(4, 10, 13)))
  book.decide(first, :offer(3, dates(10, 13)), today)
  expect book.entries[first].status == :offered(1200, today + 3)

  book.expire_offers(today + 3)
  expect book.decide(second, :accept(3), today + 3) fails Shortage.cabin_taken
  expect book.decide(first, :offer_taken, today + 4) fails Refusal.out_of_date

  book.expire_offers(today + 4)
  expect book.queue() == [first, second]
  book.decide(second, :accept(3), today + 4)
}

test "an offer for the day after tomorrow expires tomorrow" {
  var book = empty_book()
  id = book.add(asking(2, 9, 12))
  book.decide(id, :offer(1, dates(2, 4)), today)
  expect book.entries[id].status == :offered(400, today + 1)
}

test "an offer for tomorrow can be taken today, and no later" {
  var book = empty_book()
  id = book.add(asking(2, 9, 12))
  book.decide(id, :offer(1, dates(1, 4)), today)
  expect book.decide(id, :offer_taken, today + 1) fails Refusal.out_of_date
  book.decide(id, :offer_taken, today)
  expect book.entries[id].status == :accepted(600)
}

test "an offer that's taken keeps its dates and its price" {
  var book = empty_book()
  id = book.add(asking(2, 9, 12))
  book.decide(id, :offer(1, dates(10, 12)), today)
  book.terms.nightly_rate = 999
  book.decide(id, :offer_taken, today + 3)
  book.expire_offers(today + 9)
  expect book.entries[id].status == :accepted(400)
  expect book.places.stays[id].dates == dates(10, 12)
}

test "a party with places can be renamed, but not enlarged or removed" {
  var book = book_with([stay(1, 1, 5, 8)])
  expect book.correct(1, asking(2, 5, 8)) fails Refusal.out_of_date
  expect book.correct(1, asking(1, 5, 9)) fails Refusal.out_of_date
  expect book.remove(1) fails Refusal.out_of_date
  book.correct(1, asking(1, 5, 8, name: "Bo"))
  expect book.name_of(1) == "Bo" and book.entries[1].status == :accepted(300)
}

test "a party can be moved to a free cabin until it arrives" {
  var book = book_with([stay(2, 1, 1, 4), stay(2, 2, 3, 6)])
  expect book.move(1, 2, today) fails Shortage.cabin_taken
  expect book.move(1, 3, today + 1) fails Refusal.too_late
  book.move(1, 3, today)
  expect book.places.stays[1] == stay(2, 3, 1, 4)
}

test "a party that's already here can be recorded, if it has its places" {
  var book = book_with([stay(4, 3, -1, 4)])
  (here, to_come) = (book.add(asking(2, -2, 4)), book.add(asking(1, 1, 3)))
  expect book.decide(here, :already_here(1), today) fails Shortage.no_seats(_)
  expect book.decide(to_come, :already_here(1), today) fails Refusal.out_of_date
  book.correct(here, asking(2, -2, 3))
  book.decide(here, :already_here(1), today)
  expect book.places.stays[here] == stay(2, 1, -2, 3)
}

test "a book that was fitted to a smaller boat only opens on days when everyone has a seat" {
  var book = book_with([stay(4, 3, 1, 4)])
  book.refit(boat_of(3), cabins_of([2, 2, 4]), today + 9)
  expect book.as_of(today + 4) is none
  expect book.as_of(today + 5)?.places.fitted_on == today + 5
  expect book.as_of(today + 10) == book
}

test "a book that has lost a cabin only opens once its last guests have left it" {
  var book = book_with([stay(4, 3, 1, 4)])
  book.refit(boat_of(5), cabins_of([2, 2]), today + 9)
  expect book.as_of(today + 3) is none
  expect book.as_of(today + 4)?.places.stays == book.places.stays
}

test "sending the reply to an earlier verdict doesn't tick off the latest" {
  var book = book_with([stay(2, 1, 5, 8)])
  book.decide(1, :cancel, today)
  expect book.mark_reply_sent(1, :accepted(600)) fails Refusal.out_of_date
  expect book.unsent_replies() == [1]
}

test "the queue has the oldest request first" {
  var book = empty_book()
  newer = book.add(asking(1, 2, 3))
  older = book.add(Request { ..asking(1, 8, 9), received: today - 1 })
  expect book.queue() == [older, newer]
}

type Small = Int where 0 <= it <= 3

type Step =
  | ask(guests: Small, arrive: Small, nights: Small)
  | accept(id: Small, cabin: Small)
  | offer(id: Small, cabin: Small, arrive: Small)
  | take_offer(id: Small)
  | refuse_offer(id: Small)
  | cancel(id: Small)

fn take_step(edit book: Book, step: Step, day: Int) {
  (index, verdict) = match step {
    :ask(guests, arrive, nights) => {
      _ = book.add(asking(guests + 1, day + arrive, day + arrive + nights + 1))
      return
    }
    :accept(id, cabin) => (id, Verdict.accept(cabin + 1))
    :offer(id, cabin, arrive) =>
      (id, Verdict.offer(cabin + 1, dates(day + arrive, day + arrive + 2)))
    :take_offer(id) => (id, Verdict.offer_taken)
    :refuse_offer(id) => (id, Verdict.offer_refused)
    :cancel(id) => (id, Verdict.cancel)
  }

  // The steps act on the latest few requests, so that they often meet.
  book.decide(max(1, book.entries.size - index), verdict, today + day) catch _ {}
}

// Each run up to this day, with how many were aboard.
fn history(book: Book, day: Int) -> List<(Int, Int)> {
  made = book.places.timetable().filter(run => run.day <= today + day)
  made.map(run => (run.half_day(), book.places.seats_taken(run)))
}

// Recording a party that's already here is left out, since its whole point is to add a past run.
test "nothing changes a run once its day has begun" (days: List<List<Step>>) {
  var book = book_with([stay(2, 1, 1, 4), stay(1, 2, 2, 7)])
  for day, steps in days {
    until_yesterday = history(book, day - 1)
    book.expire_offers(today + day)
    expect history(book, day - 1) == until_yesterday

    until_today = history(book, day)
    for step in steps {
      take_step(edit book, step, day)
      expect history(book, day) == until_today
    }
  }

  expect json.try_decode<Book>(json.encode(book)) == book
}
