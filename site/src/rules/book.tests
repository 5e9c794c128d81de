import ./boat { Hours }
import ./fixtures { asking, boat_of, book_with, cabins_of, dates, empty_book, stay, today }
import ./made { RunHasLeft }
import ./places { Lateness, Shortage }

const midnight = 0

test "an accepted party gets its places at the day's rate" {
  var book = empty_book()
  id = book.add(asking(2, 5, 8))
  book.decide(id, :accept(2), today)
  book.set_terms(Terms { ..book.terms, nightly_rate: 999 }, today, midnight)
  expect book.entries[id].status == :accepted(600)
  expect book.places.stays[id] == stay(2, 2, 5, 8)
  expect book.queue().is_empty()
  expect book.decide(id, :accept(1), today) fails Refusal.out_of_date
}

test "a stay can't be booked or canceled once its first day has come" {
  var book = book_with([stay(2, 1, 1, 4)])
  id = book.add(asking(2, 1, 4))
  expect book.decide(id, :accept(2), today + 1) fails Refusal.too_late
  expect book.decide(1, :cancel, today + 1) fails Refusal.too_late
  book.decide(id, :accept(2), today)
  book.decide(1, :cancel, today)
  expect book.places.stays.keys() == [id]
}

test "an offer holds its places through its last day, and then goes back in the queue" {
  var book = empty_book()
  (first, second) = (book.add(asking(4, 9, 12)), book.add(asking(4, 10, 13)))
  book.decide(first, :offer(3, dates(10, 13)), today)
  expect book.entries[first].status == :offered(1200, today + 3)

  book.expire_offers(today + 3)
  expect book.decide(second, :accept(3), today + 3) fails Shortage.cabin_taken
  expect book.decide(first, :offer_taken, today + 4) fails Refusal.out_of_date
  expect book.decide(first, :offer_refused, today + 4) fails Refusal.out_of_date

  book.expire_offers(today + 4)
  expect book.queue() == [first, second]
  book.decide(second, :accept(3), today + 4)
}

test "an offer for the day after tomorrow expires tomorrow" {
  var book = empty_book()
  id = book.add(asking(2, 9, 12))
  book.decide(id, :offer(1, dates(2, 4)), today)
  expect book.entries[id].status == :offered(400, today + 1)
}

test "an offer for tomorrow can be taken today, and no later" {
  var book = empty_book()
  id = book.add(asking(2, 9, 12))
  book.decide(id, :offer(1, dates(1, 4)), today)
  expect book.decide(id, :offer_taken, today + 1) fails Refusal.out_of_date
  book.decide(id, :offer_taken, today)
  expect book.entries[id].status == :accepted(600)
}

test "an offer that's taken keeps its dates and its price" {
  var book = empty_book()
  id = book.add(asking(2, 9, 12))
  book.decide(id, :offer(1, dates(10, 12)), today)
  book.set_terms(Terms { ..book.terms, nightly_rate: 999 }, today, midnight)
  book.decide(id, :offer_taken, today + 3)
  book.expire_offers(today + 9)
  expect book.entries[id].status == :accepted(400)
  expect book.places.stays[id].dates == dates(10, 12)
}

test "an expired offer is remembered as it last stood, until the next verdict" {
  var book = empty_book()
  id = book.add(asking(2, 9, 12))
  book.decide(id, :offer(1, dates(10, 12)), today)
  book.move(id, 3, today)
  book.open_on(today + 4)
  book.set_terms(Terms { ..book.terms, nightly_rate: 999, currency: :brl }, today + 4, midnight)
  book.correct(id, asking(2, 9, 12), asking(1, 20, 21))
  expect json.decode<Book>(json.encode(book)).offer_to(id)
    == Offer { stay: stay(2, 3, 10, 12), price: 400, currency: :usd, until: today + 3 }

  book.refit(boat_of(5), cabins_of([2, 2]), today + 4, midnight)
  expect book.unused_cabin_id() == 4
  for verdict in [Verdict.decline, Verdict.reopen(false)] { book.decide(id, verdict, today + 4) }
  expect book.offer_to(id) is none and book.unused_cabin_id() == 3
}

test "a book that was saved before expired offers were remembered opens without them" {
  saved = `{"terms":{"lodge":"Três Botos Lodge","town":"Tefé","currency":"usd","nightly_rate":110,`
    + `"run_cost":260,"shortest_stay":2,"hold_days":3},"is_sample":false,"places":{"boat":{`
    + `"seats":8,"daylight":{"start":360,"end":1080},"down":{"start":420,"end":660},"up":{`
    + `"start":720,"end":1020}},"cabins":[[1,{"name":"Arara","beds":2}]],"stays":[],"fitted_on":0,`
    + `"spare_runs":[]},"entries":[[1,{"request":{"party":{"name":"Luc Dubois","email":"",`
    + `"language":"english","companions":[],"note":""},"guests":2,"wanted":{"arrive":20004,`
    + `"leave":20007},"received":19990},"status":{"lapsed":19995},"is_reply_sent":false,`
    + `"is_changed":false}]],"next_id":2}`
  var book = json.decode<Book>(saved)
  book.open_on(today)
  expect book.queue() == [1] and book.offer_to(1) is none
}

test "a party with places can be renamed, but not enlarged or removed" {
  var book = book_with([stay(1, 1, 5, 8)])
  expect book.correct(1, asking(1, 5, 8), asking(2, 5, 8)) fails Refusal.out_of_date
  expect book.correct(1, asking(1, 5, 8), asking(1, 5, 9)) fails Refusal.out_of_date
  expect book.remove(1, true) fails Refusal.out_of_date
  book.correct(1, asking(1, 5, 8), asking(1, 5, 8, name: "Bo"))
  expect book.name_of(1) == "Bo" and book.entries[1].status == :accepted(300)
}

test "a request is the same one however it's corrected, and no other has its identity" (
  tag: Text?,
  corrections: List<Request>,
) {
  var book = empty_book(), other = empty_book()
  ana = Request { ..asking(1, 5, 8), tag }
  who = ana.identity(book.add(ana))
  for request in corrections {
    book.correct(1, copy book.entries[1].request, request)
    expect json.decode<Book>(json.encode(book)).number_of(who) == 1
  }

  expect not other.has(who)
  _ = other.add(
    each(
      asking(1, 5, 8, name: "Bo"),
      Request { ..asking(1, 5, 8), received: today - 1 },
      Request { ..ana, tag: "{tag else ""}2" },
    )
  )

  expect other.number_of(who) fails Refusal.out_of_date
}

test "a party can be moved to a free cabin until it arrives" {
  var book = book_with([stay(2, 1, 1, 4), stay(2, 2, 3, 6)])
  expect book.move(1, 2, today) fails Shortage.cabin_taken
  expect book.move(1, 3, today + 1) fails Refusal.too_late
  book.move(1, 3, today)
  expect book.places.stays[1] == stay(2, 3, 1, 4)
}

test "a party that's already here can be recorded, if it has its places" {
  var book = book_with([stay(4, 3, -1, 4)])
  (here, to_come) = (book.add(asking(2, -2, 4)), book.add(asking(1, 1, 3)))
  expect book.decide(here, :already_here(1, midnight), today) fails Shortage.no_seats(_)
  expect book.decide(to_come, :already_here(1, midnight), today) fails Refusal.out_of_date
  book.correct(here, asking(2, -2, 4), asking(2, -2, 3))
  book.decide(here, :already_here(1, midnight), today)
  expect book.places.stays[here] == stay(2, 1, -2, 3)
}

test "a book that was fitted to a smaller boat only opens on days when everyone has a seat" {
  var book = book_with([stay(4, 3, 1, 4)])
  book.refit(boat_of(3), cabins_of([2, 2, 4]), today + 9, midnight)
  expect book.as_of(today + 4) is none
  expect book.as_of(today + 5)?.places.fitted_on == today + 5
  expect book.as_of(today + 10) == book
}

test "a book that has lost a cabin only opens once its last guests have left it" {
  var book = book_with([stay(4, 3, 1, 4)])
  book.refit(boat_of(5), cabins_of([2, 2]), today + 9, midnight)
  expect book.as_of(today + 3) is none
  expect book.as_of(today + 4)?.places.stays == book.places.stays
}

test "new hours on a run call for a new reply to those who have yet to ride it" {
  var book = book_with([stay(1, 1, -3, -1), stay(1, 2, -3, 0), stay(1, 3, 2, 5)])
  for id in 1..=3 { book.mark_reply_sent(id, book.gist_of(id)) }
  book.refit(boat_of(6), cabins_of([2, 2, 4]), today, midnight)
  expect book.unsent_replies().is_empty()

  earlier_down = Boat { ..boat_of(6), down: Hours { start: 400, end: 660 } }
  later_up = Boat { ..boat_of(6), up: Hours { start: 720, end: 1040 } }
  for boat in [earlier_down, later_up] {
    var changed = copy book
    changed.refit(boat, cabins_of([2, 2, 4]), today, midnight)
    expect changed.unsent_replies() == if boat == earlier_down { [2, 3] } else { [3] }
  }
}

test "the hours can change before today's run, after it, or on a day with none" {
  book = book_with([stay(1, 1, -3, 0)])
  later_down = Boat { ..boat_of(5), down: Hours { start: 450, end: 700 } }
  for now in [419, 420, 659, 699, 700] {
    var changed = copy book
    changed.refit(later_down, book.places.cabins, today, now) catch _ {}
    expect (changed.places.boat == later_down) == (now is 419 | 700)
    changed = copy book
    expect changed.refit(boat_of(6), book.places.cabins, today, now) succeeds
    expect changed.refit(later_down, book.places.cabins, today + 1, now) succeeds
  }
}

test "sending the reply to an earlier verdict doesn't tick off the latest" {
  var book = book_with([stay(2, 1, 5, 8)])
  acceptance = book.gist_of(1)
  book.decide(1, :cancel, today)
  expect book.mark_reply_sent(1, acceptance) fails Refusal.out_of_date
  expect book.unsent_replies() == [1]
}

test "the queue has the oldest request first" {
  var book = empty_book()
  newer = book.add(asking(1, 2, 3))
  older = book.add(Request { ..asking(1, 8, 9), received: today - 1 })
  expect book.queue() == [older, newer]
}

type Small = Int where 0 <= it <= 3

type Step =
  | ask(guests: Small, arrive: Small, nights: Small)
  | accept(id: Small, cabin: Small)
  | offer(id: Small, cabin: Small, arrive: Small)
  | take_offer(id: Small)
  | refuse_offer(id: Small)
  | more_time(id: Small, days_from_now: Small)
  | cancel(id: Small)
  | reopen(id: Small)
  | move(id: Small, cabin: Small)
  | refit(seats: Small, beds: Small)
  | already_here(guests: Small, cabin: Small, days_ago: Small, nights_left: Small)

// Its offer ends well before its stay, unlike those that the steps make, so it can have more time.
fn book_under_way() -> Book {
  var book = book_with([stay(2, 1, 1, 4), stay(1, 2, 2, 7)])
  book.decide(book.add(asking(2, 4, 6)), :offer(1, dates(5, 7)), today - 3) catch _ {
    panic("the offer fits")
  }

  book
}

// The steps act on the latest few requests, so that they often meet.
fn latest(book: Book, index: Small) -> Id { max(1, book.entries.size - index) }

fn take_step(edit book: Book, step: Step, day: Int) {
  (index, verdict) = match step {
    :ask(guests, arrive, nights) => {
      _ = book.add(asking(guests + 1, day + arrive, day + arrive + nights + 1))
      return
    }
    :accept(id, cabin) => (id, Verdict.accept(cabin + 1))
    :offer(id, cabin, arrive) =>
      (id, Verdict.offer(cabin + 1, dates(day + arrive, day + arrive + 2)))
    :take_offer(id) => (id, Verdict.offer_taken)
    :refuse_offer(id) => (id, Verdict.offer_refused)
    :more_time(index, days_from_now) => {
      id = latest(book, index)
      offer = book.offer_to(id) else return
      book.give_more_time(id, offer, today + day + days_from_now, today + day) catch _ {}
      return
    }
    :cancel(id) => (id, Verdict.cancel)
    :reopen(id) => (id, Verdict.reopen(true))
    :move(id, cabin) => {
      book.move(latest(book, id), cabin + 1, today + day) catch _ {}
      return
    }
    :refit(seats, beds) => {
      book.refit(
        boat_of(2 * seats + 1),
        cabins_of([2, beds + 1, 4]),
        today + day,
        midnight,
      ) catch _ {}
      return
    }
    :already_here(guests, cabin, days_ago, nights_left) => {
      _ = book.add(asking(guests + 1, day - days_ago, day + nights_left + 1))
      (0, Verdict.already_here(cabin + 1, midnight))
    }
  }

  book.decide(latest(book, index), verdict, today + day) catch _ {}
}

// Each run up to this day, with the parties aboard and their cabins.
fn history(book: Book, day: Int) -> List<(Run, List<(Id, Stay)>)> {
  made = book.places.timetable().filter(run => run.day <= today + day)
  made.map(run => (run, book.riders(run).map(id => (id, book.places.stays[id]))))
}

test "nothing changes a run once its day has begun" (days: List<List<Step>>) {
  var book = book_under_way()
  for day, steps in days {
    until_yesterday = history(book, day - 1)
    book.open_on(today + day)
    expect history(book, day - 1) == until_yesterday

    for step in steps {
      // Recording a party that's already here adds its run up, so the runs since then may change.
      settled = if step is :already_here(_, _, days_ago, _) { day - days_ago - 1 } else { day }
      (until_settled, until_today) = (history(book, settled), history(book, day))
      take_step(edit book, step, day)
      expect history(book, settled) == until_settled

      // Even then, everyone keeps the rides that they've had.
      now = history(book, day)
      for (run, parties) in until_today {
        expect parties.all(party => now.any(made => made.0 == run and made.1.has(party)))
      }
    }
  }

  expect json.try_decode<Book>(json.encode(book)) == book
}

// The boatman makes each day's runs as the timetable has them on that morning, and remembers where
// he left the boat. Any party that was already here was recorded on the first day.
test "the real boat can make every run, and brings everyone home" (days: List<List<Step>>) {
  var book = book_under_way()
  for step in days.first() else [] { take_step(edit book, step, 0) }

  var is_in_town = book.places.stays.all((_, stay) => stay.dates.arrive > today)
  var at_the_lodge =
    book.places.stays.keys().filter(id => book.places.stays[id].dates.arrive <= today)
  for day in 1..days.size + 9 {
    book.open_on(today + day)
    for run in book.places.timetable().filter(run => run.day == today + day) {
      expect is_in_town == (run.way == :up)
      is_in_town = not is_in_town
      aboard = book.riders(run)
      expect aboard.sum(id => book.entries[id].request.guests) <= book.places.boat.seats
      for id in aboard {
        expect book.entries[id].status is :accepted(_)
        expect at_the_lodge.has(id) == (run.way == :down)
        if run.way == :up { at_the_lodge.push(id) } else { at_the_lodge.retain(it => it != id) }
      }
    }

    for step in days.get(day) else [] {
      if step is not :already_here(_, _, _, _) { take_step(edit book, step, day) }
    }
  }

  expect at_the_lodge.is_empty() and is_in_town
}

test "a party that's already here is given its run up, and the boat is then at the lodge" {
  var book = book_with([stay(2, 1, -6, -3), stay(2, 1, 2, 5)])
  book.decide(book.add(asking(2, -1, 2)), :already_here(2, midnight), today)
  expect book.places.timetable().map(run => "{run.way.name} {run.day - today}")
    == ["up -6", "down -3", "up -1", "down 2", "up 2", "down 5"]
}

test "a price keeps its currency through later changes, until the party is quoted afresh" {
  var book = book_with([stay(2, 1, 5, 8)])
  for currency in [Currency.brl, Currency.eur] {
    book.set_terms(Terms { ..book.terms, currency }, today, midnight)
  }

  expect json.try_decode<Book>(json.encode(book))?.currency_of(1) == :usd
  for verdict in [Verdict.cancel, Verdict.reopen(true), Verdict.accept(1)] {
    book.decide(1, verdict, today)
  }

  expect book.currency_of(1) == :eur
}

type Hour = Int where 0 <= it < 24

test "whenever a party is recorded as here, the boat's next run starts from where it is" (
  others: List<(Small, Small)>,
  days_ago: Small,
  nights_left: Small,
  hour: Hour,
) {
  // Each of these has a cabin to itself, and some have left already.
  var book = book_with([])
  for i, (arrive, nights) in others[..min(others.size, 2)] {
    id = book.add(asking(1, arrive - 3, arrive - 2 + nights))
    book.decide(id, :accept(i + 1), today - 9)
  }

  now = 60 * hour
  moored_at = book.places.timetable().last_where(run => has_left(run, now))?.way.to else :town
  id = book.add(asking(1, -days_ago, nights_left + 1))
  book.decide(id, :already_here(3, now), today) catch _ {
    // A party that came before today and stays two more nights leaves the boat time to move.
    expect days_ago == 0 or nights_left == 0
    return
  }

  runs = book.places.timetable()
  next = runs.find_where(run => not has_left(run, now)) else panic("they have yet to go down")
  came_last = next > 0 and runs[next - 1] == Run { day: today - days_ago, way: :up }
  expect runs[next].way.from == if came_last { :lodge } else { moored_at }
}

fn has_left(run: Run, now: Minute) -> Bool {
  (run.day, boat_of(5).hours(run.way).start) <= (today, now)
}

fn change(edit book: Book, id: Id, to: Stay, now: Minute) {
  book.change_stay(id, copy book.places.stays[id], to, today, now)
}

test "a change keeps the rate and the currency that the party was booked at" {
  var book = book_with([stay(2, 1, 5, 8)])
  book.set_terms(Terms { ..book.terms, nightly_rate: 999, currency: :brl }, today, midnight)
  change(edit book, 1, stay(3, 3, 6, 11), midnight)
  expect (book.entries[1].status, book.currency_of(1)) == (Status.accepted(1500), Currency.usd)
  change(edit book, 1, stay(1, 1, 6, 7), midnight)
  expect book.entries[1].status == :accepted(100)
}

test "an offer can't be changed, and nor can a stay that isn't the one that she saw" {
  var book = book_with([stay(2, 1, 5, 8)])
  book.decide(book.add(asking(2, 9, 12)), :offer(2, dates(5, 8)), today)
  expect change(edit book, 2, stay(2, 2, 5, 9), midnight) fails Refusal.out_of_date
  expect book.change_stay(
    1,
    stay(1, 1, 5, 8),
    stay(1, 1, 5, 9),
    today,
    midnight,
  ) fails Refusal.out_of_date
}

test "a party that comes today can change anything until its run up leaves" {
  var book = book_with([stay(2, 1, 0, 3)])
  for other in [stay(1, 1, 0, 3), stay(2, 2, 0, 3), stay(2, 1, 1, 3)] {
    expect change(edit book, 1, other, 720) fails Lateness.come_up
  }

  change(edit book, 1, stay(4, 3, 0, 4), 719)
  change(edit book, 1, stay(4, 3, 1, 4), 719)
  expect change(edit book, 1, stay(4, 3, 0, 4), 719) fails Lateness.arrival
}

test "a party can leave today if the run down is still to come, and the boat is at the lodge" {
  var book = book_with([stay(2, 1, -3, 3)])
  expect change(edit book, 1, stay(2, 1, -3, 0), 420) fails Lateness.departure
  change(edit book, 1, stay(2, 1, -3, 0), 419)
  expect change(edit book, 1, stay(2, 1, -3, 3), 420) fails Lateness.gone_down

  book = book_with([stay(2, 1, -3, 3), stay(2, 2, -3, -1)])
  expect change(edit book, 1, stay(2, 1, -3, 0), midnight) fails RunHasLeft.missed(_)
}

test "a party that came up on a larger boat can still stay longer" {
  var book = book_with([stay(2, 1, -1, 3), stay(3, 3, -1, 5)])
  book.refit(boat_of(3), cabins_of([2, 2, 4]), today, midnight)
  expect change(edit book, 1, stay(2, 1, -1, 5), midnight) fails Shortage.no_seats(_)
  change(edit book, 1, stay(2, 1, -1, 6), midnight)
}

test "sending a letter doesn't tick off a later change, even at the same price" {
  var book = book_with([stay(2, 1, 5, 8)])
  for other in [stay(2, 1, 6, 9), stay(2, 1, 7, 10)] {
    earlier = book.gist_of(1)
    change(edit book, 1, other, midnight)
    expect book.mark_reply_sent(1, earlier) fails Refusal.out_of_date
  }

  book.mark_reply_sent(1, book.gist_of(1))
  change(edit book, 1, stay(2, 2, 7, 10), midnight)
  expect book.unsent_replies().is_empty()
}

test "a book that was saved before stays could change opens, and its stays can" {
  saved = `{"terms":{"lodge":"Três Botos Lodge","town":"Tefé","currency":"brl","nightly_rate":600,`
    + `"run_cost":260,"shortest_stay":2,"hold_days":3},"is_sample":false,"places":{"boat":{`
    + `"seats":8,"daylight":{"start":360,"end":1080},"down":{"start":420,"end":660},"up":{`
    + `"start":720,"end":1020}},"cabins":[[1,{"name":"Arara","beds":2}]],"stays":[[1,{"guests":2,`
    + `"cabin":1,"dates":{"arrive":20004,"leave":20007}}]],"fitted_on":0},"entries":[[1,{`
    + `"request":{"party":{"name":"Yuki Tanaka","email":"","language":"english","companions":[],`
    + `"note":""},"guests":2,"wanted":{"arrive":20004,"leave":20007},"received":19990},`
    + `"status":{"accepted":660},"is_reply_sent":false,"quoted_in":"usd"}]],"next_id":2}`
  var book = json.decode<Book>(saved)
  expect not book.entries[1].letter.is_about_change
  change(edit book, 1, stay(2, 1, 4, 8), midnight)
  expect (book.entries[1].status, book.currency_of(1)) == (Status.accepted(880), Currency.usd)
}
