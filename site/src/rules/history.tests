import ./boat { Boat, Hours }
import ./fixtures { asking, boat_of, book_with, stay, today }
import ./terms { Terms }

type Small = Int where 0 <= it <= 2
type HalfHour = Int where 11 <= it <= 37

// The party of each verdict asks for a stay that it suits.
type Change =
  | retime(down: Small, up: Small)
  | already_here(days_ago: Small, nights_left: Small)
  | accept
  | replace(down: Small, up: Small)

// Nobody rides today, or the boat goes down, or up, or both ways.
fn lodge(has_run_down: Bool, has_run_up: Bool) -> Book {
  book_with([
    stay(1, 1, -4, if has_run_down { 0 } else { -3 }),
    stay(1, 1, if has_run_up { 0 } else { 5 }, 6),
  ])
}

// Each run is half an hour early, on time or half an hour late.
fn retimed(down: Small, up: Small) -> Boat {
  Boat {
    ..boat_of(5),
    down: Hours { start: 390 + 30 * down, end: 630 + 30 * down },
    up: Hours { start: 690 + 30 * up, end: 990 + 30 * up },
  }
}

fn by_hand(take book: Book, change: Change, now: Minute) -> Book? {
  cabin = if book.places.stays.size % 2 == 0 { 2 } else { 3 }
  {
    match change {
      :retime(down, up) => book.refit(retimed(down, up), copy book.places.cabins, today, now)
      :already_here(days_ago, nights_left) => book.decide(
        book.add(asking(1, -days_ago, nights_left + 1)),
        :already_here(cabin, now),
        today,
      )
      :accept => book.decide(book.add(asking(1, 1, 2)), :accept(cabin), today)
      :replace(down, up) => {
        book = book_with([stay(1, 2, -1, 1)])
        book.refit(retimed(down, up), copy book.places.cabins, today, 0)
      }
    }
  } catch _ {
    return none
  }

  book
}

// Each change that was made, with the book before it and the book after.
data Made { change: Change, before: Book, after: Book }

// What the step should lead to, or none if it should be refused.
fn expected(made: Made, direction: Direction, now: Minute) -> Book? {
  if direction == :redo { return by_hand(made.before, made.change, now) }
  var book = copy made.after
  if made.change is :retime(_, _) {
    book.refit(made.before.places.boat, made.before.places.cabins, today, now) catch _ {
      return none
    }
  }

  made.before
}

type Act = change(Change) | step(Direction)

test "a step is refused just when it would be by hand, and is then still there" (
  has_run_down: Bool,
  has_run_up: Bool,
  at_dawn: List<Change>,
  acts: List<(Act, HalfHour)>,
) {
  var book = lodge(has_run_down, has_run_up), history = History()
  var made = List<Made>(), done = 0
  for (act, half_hour) in at_dawn.map(change => (Act.change(change), HalfHour(11))) + acts {
    now = 30 * half_hour
    match act {
      :change(change) => {
        after = by_hand(book, change, now) else continue
        if change is :replace(_, _) {
          history.record_replacement(book, "A restore")
        } else {
          history.record_change(book, "A change")
        }

        made.truncate(done)
        made.push(Made { change, before: book, after })
        if made.size > 50 { made.remove(0) }  // Only that many steps are kept.
        (book, done) = (after, made.size)
      }
      :step(direction) => {
        (at, then_done) = if direction == :undo { (done - 1, done - 1) } else { (done, done + 1) }
        next = history.step(direction, book, today, now) catch _ { none }
        expect next == if made.get(at) is some(it) { expected(it, direction, now) } else { none }
        if next is some(restored) { (book, done) = (restored, then_done) }
      }
    }

    expect (history.can_undo(), history.can_redo()) == (done > 0, done < made.size)
  }
}

fn with_settings(take book: Book, boat: Boat, has_new_town: Bool, now: Minute) -> Book? {
  book.refit(boat, copy book.places.cabins, today, now) catch _ { return none }
  if has_new_town {
    book.set_terms(Terms { ..book.terms, town: "Manaus" }, today, now)
  }

  book
}

test "a Redo of new settings writes the letters that saving them at that hour would" (
  down: Small,
  up: Small,
  has_new_town: Bool,
  times: (HalfHour, HalfHour),
) {
  var before = lodge(true, true), history = History()
  for id in [1, 2] { before.mark_reply_sent(id, before.gist_of(id)) }
  (first, later) = (30 * min(times.0, times.1), 30 * max(times.0, times.1))
  after = with_settings(before, retimed(down, up), has_new_town, first) else return
  history.record_change(before, "New settings")
  expect history.step(:undo, after, today, first) == before
  redone = history.step(:redo, before, today, later) catch _ { none }
  expect redone == with_settings(before, retimed(down, up), has_new_town, later)
}

// Party 2 comes up at noon today, with or without party 1.
fn no_show_at(now: Minute, has_company: Bool) -> (History, Book, Book) {
  before = book_with([stay(1, 1, if has_company { 0 } else { 5 }, 6), stay(1, 2, 0, 3)])
  var after = copy before, history = History()
  after.record_no_show(2, today, now) catch _ { panic("it's their first day") }
  history.record_stay_change(before, "A no-show", now)
  (history, before, after)
}

const run_up_today = Run { day: today, way: :up }

test "a no-show can't be undone or redone once a run has left without them, or should have" {
  has_company = each(false, true)
  (recorded, before, after) = no_show_at(660, has_company)
  var history = recorded
  refusal = history.step(:undo, after, today, 720) catch RunHasLeft(it) {
    expect it == if has_company { :boarded(run_up_today) } else { :missed(run_up_today) }
    none
  }

  expect refusal is none
  expect history.step(:undo, after, today, 719) == before
  again = history.step(:redo, before, today, 720) catch RunHasLeft(it) {
    expect it == if has_company { :boarded(run_up_today) } else { :made(run_up_today) }
    none
  }

  expect again is none
  expect history.step(:redo, before, today, 719) == after
}

test "a no-show that's recorded after their run up has left can be undone and redone" {
  (recorded, before, after) = no_show_at(720, each(false, true))
  var history = recorded
  expect history.step(:undo, after, today, 1000) == before
  expect history.step(:redo, before, today, 1439) == after
}
