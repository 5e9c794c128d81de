import ./fixtures { book_with, dates, stay, today }
import ./terms { Terms }

test "a night between two stays is unsellable, but two nights aren't" {
  book = book_with([stay(2, 1, 9, 11), stay(2, 1, 3, 5), stay(2, 1, 6, 7)])
  expect unsellable_nights(book, 1, today) == [today + 5]
  expect unsellable_nights(book, 2, today).is_empty()
}

test "a stay can strand a night on each side" {
  book = book_with([stay(2, 1, 1, 3), stay(2, 1, 8, 10)])
  expect nights_stranded_by(book, 1, dates(4, 7), today) == [today + 3, today + 7]
  expect nights_stranded_by(book, 1, dates(3, 8), today).is_empty()
}

test "a stay isn't blamed for nights that were unsellable already" {
  var book = book_with([stay(2, 1, 1, 3), stay(2, 1, 5, 7)])
  book.set_terms(Terms { ..book.terms, shortest_stay: 3 }, today, 0)
  expect nights_stranded_by(book, 1, dates(3, 4), today).is_empty()
}

type Offset = Int where -3 <= it <= 14
type Length = Int where 1 <= it <= 4

test "a free night is unsellable if no stay fits over it" (
  stays: [(Offset, Length)],
  shortest: Length,
) {
  booked = stays.map(((arrive, nights)) => dates(arrive, arrive + nights))
  var expected = List<Int>()
  for night in 1..25 {
    var can_be_sold = false
    for arrive in max(1, night - shortest + 1)..=night {
      if not booked.any(other => other.overlaps(dates(arrive, arrive + shortest))) {
        can_be_sold = true
      }
    }

    if not can_be_sold and not booked.any(other => other.has_night(today + night)) {
      expected.push(today + night)
    }
  }

  expect short_gaps(booked, shortest, today) == expected
}
