import ./fixtures { asking, book_with, changes_of, dates, stay, today }
import ./timetable { run_down, run_up }

test "two people on the wrong days cost more than they pay" {
  found = quote(book_with([stay(2, 1, 1, 9)]), 2, dates(3, 6), today)
  expect changes_of(found) == "down 3 added_empty, up 3 added, down 6 added, up 8 added_empty"
  expect (found.extra_runs(), found.price, found.margin()) == (4, 600, -400)
  expect not found.shares_a_trip()
}

test "a party on another's dates needs no extra run" {
  found = quote(book_with([stay(2, 1, 1, 4)]), 2, dates(1, 4), today)
  expect changes_of(found) == "up 1 shared, down 4 shared"
  expect found.margin() == 600 and found.shares_a_trip()
}

test "a party can ride on an empty run, or take its place on another day" {
  book = book_with([stay(2, 1, 1, 4), stay(2, 2, 1, 9)])
  expect changes_of(quote(book, 2, dates(8, 9), today)) == "up 8 filled, down 9 shared"
  moved = quote(book, 2, dates(5, 9), today)
  expect changes_of(moved) == "up 5 added, up 8 dropped, down 9 shared"
  expect moved.extra_runs() == 0
}

test "the best cabin strands the fewest nights, and then is the smallest" {
  book = book_with([stay(2, 1, 1, 4)])
  expect quote(book, 2, dates(5, 8), today).cabins.map(cabin => cabin.id) == [2, 3, 1]
  expect quote(book, 3, dates(5, 8), today).cabins.map(cabin => cabin.id) == [3]
}

test "a quote says what's in the way" {
  book = book_with([stay(4, 3, 2, 5)])
  expect quote(book, 5, dates(9, 11), today).obstacle == :party_too_large
  expect quote(book, 2, dates(0, 3), today).obstacle == :too_late
  expect quote(book, 3, dates(4, 7), today).obstacle == :no_cabin_free
  expect quote(book, 2, dates(2, 4), today).obstacle == :no_seats(run_up(dates(2, 4)))
  expect quote(book, 2, dates(3, 5), today).obstacle == :no_seats(run_down(dates(3, 5)))
}

test "a boat that's shared with an offer may not stay shared" {
  var book = book_with([])
  book.decide(book.add(asking(2, 4, 7)), :offer(1, dates(5, 8)), today)
  expect quote(book, 2, dates(5, 8), today).extra_runs() == 0
  expect quote(book, 2, dates(5, 8), today).extra_runs_if_offers_lapse(book, today, 0) == 2
}

type Small = Int where 1 <= it <= 4
type Soon = Int where 0 <= it <= 9

test "a quote foretells its runs if every offer is turned down" (
  others: [(Soon, Small, Bool)],
  arrive: Soon,
  nights: Small,
) {
  var book = book_with([]), offers = List<Int>()
  for i, (first, length, is_offer) in others {
    id = book.add(asking(1, first, first + length))
    (cabin, asked) = (i % 3 + 1, dates(first, first + length))
    book.decide(id, if is_offer { :offer(cabin, asked) } else { :accept(cabin) }, today) catch _ {
      continue
    }

    if is_offer { offers.push(id) }
  }

  wanted = dates(arrive, arrive + nights)
  foretold = quote(book, 1, wanted, today).extra_runs_if_offers_lapse(book, today, 0)
  for id in offers { book.decide(id, :offer_refused, today) }
  expect quote(book, 1, wanted, today).extra_runs() == foretold
}

test "a quote foretells what accepting does" (requests: [(Small, Soon, Small)]) {
  var book = book_with([])
  for (guests, arrive, nights) in requests {
    found = quote(book, guests, dates(arrive, arrive + nights), today)
    id = book.add(asking(guests, arrive, arrive + nights))
    if found.obstacle is not none {
      for cabin in 1..=3 { expect book.decide(id, :accept(cabin), today) fails _ }
      continue
    }

    runs_before = book.places.timetable().size
    book.decide(id, :accept(found.cabins[0].id), today)
    expect book.places.timetable().size - runs_before == found.extra_runs()
    expect book.entries[id].status == :accepted(found.price)
  }
}
