import ./fixtures { asking, book_with, dates, stay, today }
import ./terms { Terms }

fn suggested(book: Book, guests: Int, arrive: Int, leave: Int) -> List<Text> {
  asked = quote(book, guests, dates(arrive, leave), today)
  suggestions(book, asked, today).map(it => {
    "{it.dates.arrive - today} to {it.dates.leave - today}: {it.extra_runs()}"
  })
}

test "a party that's a day out is pointed to its neighbor's dates" {
  expect suggested(book_with([stay(2, 1, 10, 13)]), 2, 11, 14)[0] == "10 to 13: 0"
}

test "nothing is suggested if the dates are already the best, or there's no boat to share" {
  expect suggested(book_with([stay(2, 1, 10, 13)]), 2, 10, 13).is_empty()
  expect suggested(book_with([]), 2, 10, 13).is_empty()
  expect suggested(book_with([stay(2, 1, 18, 21)]), 2, 10, 13).is_empty()
  expect suggested(book_with([stay(2, 1, 17, 20)]), 2, 10, 13) == ["17 to 20: 0"]
}

test "a party can ride the other half of a trip to town" {
  // The boat is full on its way up on day 10, and on its way down on day 15.
  book = book_with([stay(4, 3, 10, 15), stay(1, 1, 10, 15)])
  expect suggested(book, 2, 11, 14)[..2] == ["7 to 10: 2", "15 to 18: 2"]
}

test "the nearest better dates are listed, even behind three cheaper ones" {
  book = book_with([stay(1, 1, 4, 7), stay(1, 1, 7, 10), stay(1, 1, 10, 17), stay(1, 1, 17, 20)])
  expect suggested(book, 2, 11, 14) == ["7 to 10: 0", "17 to 20: 0", "10 to 13: 2"]
}

test "a shorter stay isn't suggested if it loses more than it saves" {
  var book = book_with([stay(2, 1, 10, 13)])
  expect suggested(book, 2, 10, 14) == ["10 to 13: 0"]
  book.set_terms(Terms { ..book.terms, nightly_rate: 251 }, today, 0)
  expect suggested(book, 2, 10, 14).is_empty()
}

test "a party that can't come is offered dates that fit, even with no boat to share" {
  expect suggested(book_with([]), 2, 0, 3)[0] == "1 to 4: 2"
  expect suggested(book_with([]), 5, 10, 13).is_empty()
}

type Small = Int where 1 <= it <= 4
type Soon = Int where 0 <= it <= 12

test "every suggestion is near, and can be offered" (requests: [(Small, Soon, Small)]) {
  var book = book_with([])
  for (guests, arrive, nights) in requests[..min(requests.size, 8)] {
    id = book.add(asking(guests, arrive, arrive + nights))
    asked = quote(book, guests, dates(arrive, arrive + nights), today)
    for found in suggestions(book, asked, today) {
      expect 0 < upheaval(asked.dates, found.dates)
      expect (found.dates.arrive - asked.dates.arrive).abs() <= 7
      expect asked.obstacle is not none or found.extra_runs() <= asked.extra_runs()
      var trial = copy book
      trial.decide(id, :offer(found.cabins[0].id, found.dates), today)
    }

    if asked.obstacle is none { book.decide(id, :accept(asked.cabins[0].id), today) }
  }
}
