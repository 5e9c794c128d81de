import ../fixtures { asking, boat_of, dates, empty_book, stay, today }

// Party 1 is offered days 10 to 12 in cabin 1, for $400, until day 3. The book is opened on `day`.
fn offered(day: Int) -> Book {
  var book = empty_book()
  {
    book.decide(book.add(asking(2, 9, 12)), :offer(1, dates(10, 12)), today)
    book.open_on(today + day)
  } catch _ {
    panic("the lodge is empty")
  }

  book
}

fn give(edit book: Book, until: Int, day: Int) {
  book.give_more_time(
    1,
    book.offer_to(1) else panic("there's an offer"),
    today + until,
    today + day,
  )
}

test "the last day can be any that's later, from today until the eve of the stay" {
  (day, until) = (each(0..=11), each(-1..=11))
  var book = offered(day)
  give(edit book, until, day) catch _ {}
  if day <= until and 4 <= until <= 9 {
    expect book.entries[1].status == :offered(400, today + until)
    expect book.places.stays[1] == stay(2, 1, 10, 12) and book.unsent_replies() == [1]
  } else {
    expect book == offered(day)
  }
}

test "the price and its currency outlast new terms, from before or after the offer expired" {
  (changed_on, given_on) = each((0, 0), (0, 5), (5, 5))
  var book = offered(changed_on)
  book.set_terms(Terms { ..book.terms, nightly_rate: 999, currency: :brl }, today + changed_on, 0)
  book.open_on(today + given_on)
  give(edit book, 6, given_on)
  book.set_terms(Terms { ..book.terms, currency: :eur }, today + 6, 0)
  book.open_on(today + 7)
  give(edit book, 7, 7)
  book.decide(1, :offer_taken, today + 7)
  expect (book.entries[1].status, book.currency_of(1)) == (Status.accepted(400), Currency.usd)
}

test "an expired offer gets its own cabin back, even if that isn't the best" {
  var book = offered(0)
  book.move(1, 3, today)
  book.open_on(today + 4)
  give(edit book, 5, 4)
  expect book.places.stays[1] == stay(2, 3, 10, 12)
}

test "it gets another if its own has been taken, shrunk or removed" {
  var book = offered(4)
  var cabins = copy book.places.cabins
  match each("taken", "shrunk", "removed") {
    "taken" => book.decide(book.add(asking(1, 8, 14)), :accept(1), today + 4)
    "shrunk" => cabins[1].beds = 1
    else => _ = cabins.swap_remove(1)
  }

  book.refit(boat_of(5), cabins, today + 4, 0)
  give(edit book, 5, 4)
  expect book.places.stays[1] == stay(2, 2, 10, 12)
}

test "it's refused if its seats either way, or all of the cabins, have gone" {
  var book = offered(4)
  (others, reason) = each(
    (List.filled(1, stay(4, 3, 10, 14)), Obstacle.no_seats(Run { day: today + 10, way: :up })),
    (List.filled(1, stay(4, 3, 8, 12)), Obstacle.no_seats(Run { day: today + 12, way: :down })),
    (List.filled_by(3, i => stay(1, i + 1, 11, 14)), Obstacle.no_cabin_free),
  )

  for other in others {
    id = book.add(asking(other.guests, 20, 22))
    book.decide(id, :offer(other.cabin, other.dates), today + 4)
  }

  before = copy book
  expect give(edit book, 5, 4) fails NoMoreTime.no_places(found) and found == reason
  expect book == before
}

test "it's refused while the request is for another number of guests, but not for other dates" {
  var book = offered(4)
  book.correct(1, asking(2, 9, 12), asking(1, 20, 25))
  expect give(edit book, 5, 4) fails NoMoreTime.other_number_of_guests
  book.correct(1, asking(1, 20, 25), asking(2, 20, 25))
  give(edit book, 5, 4)
  expect book.places.stays[1] == stay(2, 1, 10, 12) and book.entries[1].request == asking(2, 20, 25)
}

test "only the offer that she saw gets more time" {
  var book = offered(0)
  seen = book.offer_to(1) else panic("there's an offer")
  book.decide(1, :offer_refused, today)
  expect book.give_more_time(1, seen, today + 5, today) fails Refusal.out_of_date
  book.decide(1, :offer(1, dates(11, 13)), today)
  expect book.give_more_time(1, seen, today + 5, today) fails Overtaken {}
}

test "sending the letter with the old last day doesn't tick off the new one" {
  var book = offered(0)
  earlier = book.gist_of(1)
  give(edit book, 5, 0)
  expect book.mark_reply_sent(1, earlier) fails Refusal.out_of_date
}
