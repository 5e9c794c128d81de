import ./book { Verdict }
import ./fixtures { asking, book_with, changes_of, dates, stay, today }
import ./suggest
import ./terms { Terms }

fn tried(book: Book, id: Id, guests: Seats, arrive: Int, leave: Int, now: Minute = 0) -> Quote {
  requote(book, id, guests, dates(arrive, leave), today, now) else panic("the party is accepted")
}

test "a party's own places count as free, and its cabin comes first while it suits" {
  book = book_with([stay(2, 3, 2, 5), stay(2, 1, 2, 5), stay(1, 2, 2, 4)])
  same = tried(book, 1, 2, 2, 5)
  expect same.obstacle is none and same.is_as_booked() and same.margin() == 0
  expect tried(book, 1, 3, 2, 5).obstacle == :no_seats(run_up(dates(2, 5)))
  expect tried(book, 1, 2, 9, 11).cabins.map(it => it.id) == [3, 1, 2]
  expect tried(book, 2, 3, 9, 11).cabins.map(it => it.id) == [3]
  expect tried(book, 2, 5, 9, 11).obstacle == :party_too_large
}

test "a change lists the runs that it adds, saves or leaves empty" {
  book = book_with([stay(2, 1, 1, 9), stay(2, 2, 3, 6)])
  found = tried(book, 2, 2, 1, 6)
  expect changes_of(found) == "up 1 shared, down 3 saved, up 3 saved, down 6 kept"
  expect (found.price, found.margin()) == (1000, 900)

  chained = book_with([stay(2, 1, -2, 2), stay(2, 2, 2, 6)])
  expect changes_of(tried(chained, 1, 2, -2, 6)) == "down 2 emptied, down 6 shared"
}

test "a change counts the unsellable nights beside the new stay, and where the old one was" {
  book = book_with([stay(2, 1, 4, 5), stay(2, 1, 1, 4), stay(2, 1, 5, 8), stay(2, 2, 1, 3)])
  nights = tried(book, 1, 2, 4, 5).cabins.map(it => (Int(it.id), it.unsellable_nights()))
  expect nights == [(1, []), (3, [today + 4]), (2, [today + 3, today + 4])]
  expect tried(book, 2, 2, 1, 3).cabins[0].unsellable_nights() == [today + 3]
}

test "a change that needs an empty run can be made until that run should leave" {
  book = book_with([stay(2, 1, -3, 4), stay(2, 2, -3, 0)])
  expect changes_of(tried(book, 1, 2, -3, 1, now: 719))
    == "up 0 added_empty, down 1 added, up 3 saved, down 4 saved"
  expect tried(book, 1, 2, -3, 1, now: 719).obstacle is none
  expect tried(book, 1, 2, -3, 1, now: 720).obstacle
    == :boat_elsewhere(:missed(run_up(dates(0, 1))))
}

fn suggested(book: Book, arrive: Int, leave: Int) -> List<Dates> {
  suggest.other_changes(book, tried(book, 2, 2, arrive, leave), today, 0).map(it => it.dates)
}

test "dates near those that are tried are suggested, but not the ones that they have" {
  book = book_with([stay(2, 1, 20, 23), stay(2, 2, 20, 23), stay(2, 1, 40, 43)])
  expect suggested(book, 41, 44)[0] == dates(40, 43)
  expect not suggested(book, 21, 24).has(dates(20, 23))
}

test "a lower price isn't set against runs in another currency" {
  var book = book_with([stay(2, 1, 10, 13), stay(2, 2, 30, 34)])
  expect suggested(book, 10, 14) == [dates(10, 13)]
  book.set_terms(Terms { ..book.terms, currency: :cop, run_cost: 900_000 }, today, 0)
  expect suggested(book, 10, 14).is_empty()
}

type Small = Int where 1 <= it <= 3
type Near = Int where -2 <= it <= 4
type Hour = Int where 6 <= it <= 12

test "a quote foretells what changing does, with the offers and without" (
  parties: [(Small, Near, Small, Bool); 4],
  tries: [(Small, Small?, Near?, Near, Hour)],
) {
  var book = book_with([])
  for i, (guests, arrive, nights, is_offer) in parties {
    id = book.add(asking(guests, arrive, arrive + nights))
    cabin = if guests == 3 { 3 } else { i % 3 + 1 }
    (verdict, day) = if is_offer and arrive > 0 {
      (Verdict.offer(cabin, dates(arrive, arrive + nights)), today)
    } else {
      (Verdict.accept(cabin), today - 9)
    }

    book.decide(id, verdict, day) catch _ {}
  }

  for (id, guests, arrive, leave, hour) in tries.sorted_by(it => it.4) {
    was = copy book.places.stays.get(id) else continue
    wanted =
      Dates.between(arrive.map(it => today + it) else was.dates.arrive, today + leave) else continue
    now = 60 * hour
    found = requote(book, id, guests else was.guests, wanted, today, now) else {
      expect book.entries[id].status is :offered(_, _)
      continue
    }

    var possible = List<Int>()
    for cabin in 1..=3 {
      var trial = copy book
      trial.change_stay(
        id,
        was,
        Stay { guests: found.guests, cabin, dates: wanted },
        today,
        now,
      ) catch _ {
        continue
      }

      possible.push(cabin)
    }

    expect possible
      == if found.obstacle is none { found.cabins.map(it => Int(it.id)).sorted() } else { [] }
    if possible.is_empty() { continue }

    var lapsed = copy book
    lapsed.expire_offers(today + 9)
    expect requote(lapsed, id, found.guests, wanted, today, now)?.extra_runs()
      == found.extra_runs_if_offers_lapse(book, today, now)

    before = book.places.timetable()
    book.change_stay(
      id,
      was,
      Stay { guests: found.guests, cabin: possible[0], dates: wanted },
      today,
      now,
    )
    expect book.places.timetable() == found.runs_after(before)
    expect book.places.timetable().size - before.size == found.extra_runs()
    expect book.entries[id].status == :accepted(found.price)
  }
}
