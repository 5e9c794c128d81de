// The boat goes down at 07:00, and up at 12:00.
import json
import ./book { Book, Refusal }
import ./fixtures { asking, book_with, dates, stay, today }
import ./quote { quote }
import ./tally { tally }

const noon = 720

fn runs(book: Book) -> Text {
  book.places.timetable().map(run => "{run.way.name} {run.day - today}").join(", ")
}

test "a no-show's runs go, unless they have left" {
  var book = book_with([stay(2, 1, -2, 5), stay(2, 2, 0, 3)])
  expect runs(book) == "up -2, down 0, up 0, down 3, up 4, down 5"
  (now, expected) = each(
    (419, "up -2, down 5"),
    (420, "up -2, down 0, up 4, down 5"),
    (719, "up -2, down 0, up 4, down 5"),
    (720, "up -2, down 0, up 0, down 5"),
  )

  book.record_no_show(2, today, now)
  expect runs(book) == expected
  expect book.entries[2].status == :canceled(dates(0, 3)) and book.has_unsent_cancellation(2)
}

test "a party is only a no-show from its first day until its run down leaves" {
  var book = book_with([stay(2, 1, 1, 4)])
  expect book.record_no_show(1, today, 1439) fails Refusal.out_of_date
  expect book.record_no_show(1, today + 4, 420) fails Refusal.out_of_date
  book.record_no_show(1, today + 4, 419)
  expect runs(book) == "up 1"
  expect book.record_no_show(1, today + 4, 419) fails Refusal.out_of_date
}

test "a spare run is counted, saved and planned from, even once its request is deleted" {
  var book = book_with([stay(2, 1, 0, 3)])
  book.record_no_show(1, today, noon)
  book.remove(1, true)
  restored = json.decode<Book>(json.encode(book))
  total = tally(restored, today, today + 9, today)
  expect (runs(restored), total.runs, total.takings) == ("up 0", 1, 0)

  // The boat is at the lodge, so it has to go down for the next party.
  expect quote(restored, 2, dates(4, 6), today).extra_runs() == 3
}

test "a party that's already here can have come on a spare run, or before one" {
  var book = book_with([stay(2, 1, -1, 3)])
  book.record_no_show(1, today, noon)
  book.decide(book.add(asking(2, -1, 1)), :already_here(1, noon), today)
  expect runs(book) == "up -1, down 1"
  book.decide(book.add(asking(2, -3, 1)), :already_here(2, noon), today)
  expect runs(book) == "up -3, down -1, up -1, down 1"
}

test "a no-show doesn't fix the other empty runs against a party that's already here" {
  var book = book_with([stay(1, 1, -9, -8), stay(1, 2, -9, -2), stay(1, 1, 0, 2)])
  book.record_no_show(3, today, 0)
  expect runs(book) == "up -9, down -8, up -3, down -2"
  book.decide(book.add(asking(1, -5, 2)), :already_here(3, 0), today)
  expect runs(book) == "up -9, down -8, up -5, down -2, up 1, down 2"
}
