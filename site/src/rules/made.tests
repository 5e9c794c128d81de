// The boat goes down at 07:00, and up at 12:00.
import json
import ./days { Dates }
import ./book { Book, Refusal }
import ./fixtures { asking, book_with, dates, stay, today }
import ./history { Direction, History }
import ./places { Id, Stay }
import ./quote { quote }
import ./tally { tally }

const noon = 720

fn runs(book: Book) -> Text {
  book.places.timetable().map(run => "{run.way.name} {run.day - today}").join(", ")
}

test "a no-show's runs go, unless they have left" {
  var book = book_with([stay(2, 1, -2, 5), stay(2, 2, 0, 3)])
  expect runs(book) == "up -2, down 0, up 0, down 3, up 4, down 5"
  (now, expected) = each(
    (419, "up -2, down 5"),
    (420, "up -2, down 0, up 4, down 5"),
    (719, "up -2, down 0, up 4, down 5"),
    (720, "up -2, down 0, up 0, down 5"),
  )

  book.record_no_show(2, today, now)
  expect runs(book) == expected
  expect book.entries[2].status == :canceled(dates(0, 3)) and book.has_unsent_cancellation(2)
}

test "a party is only a no-show from its first day until its run down leaves" {
  var book = book_with([stay(2, 1, 1, 4)])
  expect book.record_no_show(1, today, 1439) fails Refusal.out_of_date
  expect book.record_no_show(1, today + 4, 420) fails Refusal.out_of_date
  book.record_no_show(1, today + 4, 419)
  expect runs(book) == "up 1"
  expect book.record_no_show(1, today + 4, 419) fails Refusal.out_of_date
}

test "a spare run is counted, saved and planned from, even once its request is deleted" {
  var book = book_with([stay(2, 1, 0, 3)])
  book.record_no_show(1, today, noon)
  book.remove(1, true)
  restored = json.decode<Book>(json.encode(book))
  total = tally(restored, today, today + 9, today)
  expect (runs(restored), total.runs, total.takings) == ("up 0", 1, 0)

  // The boat is at the lodge, so it has to go down for the next party.
  expect quote(restored, 2, dates(4, 6), today).extra_runs() == 3
}

test "a copy is refused if it has a spare run that no timetable could lead up to" {
  var book = book_with([stay(2, 1, 0, 3)])
  book.record_no_show(1, today, noon)
  damaged = json.encode(book).replace(`{"day":20000,"way":"up"}`, `{"day":10957,"way":"down"}`)
  expect json.try_decode<Book>(damaged) is none
}

test "a party that's already here can have come on a spare run, or before one" {
  var book = book_with([stay(2, 1, -1, 3)])
  book.record_no_show(1, today, noon)
  book.decide(book.add(asking(2, -1, 1)), :already_here(1, noon), today)
  expect runs(book) == "up -1, down 1"
  book.decide(book.add(asking(2, -3, 1)), :already_here(2, noon), today)
  expect runs(book) == "up -3, down -1, up -1, down 1"
}

test "a no-show doesn't fix the other empty runs against a party that's already here" {
  var book = book_with([stay(1, 1, -9, -8), stay(1, 2, -9, -2), stay(1, 1, 0, 2)])
  book.record_no_show(3, today, 0)
  expect runs(book) == "up -9, down -8, up -3, down -2"
  book.decide(book.add(asking(1, -5, 2)), :already_here(3, 0), today)
  expect runs(book) == "up -9, down -8, up -5, down -2, up 1, down 2"
}

// The rest of this file follows a boatman, who makes each run that the timetable has as its hour
// comes, and remembers it. What should be refused is worked out from the owner's words and from
// where he has left the boat.
type Small = Int where 0 <= it <= 2
type Shift = Int where -2 <= it <= 2

type Act =
  | change(party: Small, arrive: Shift, leave: Shift, guests: Small?, cabin: Small?)
  | leave(party: Small, days_from_now: Small)
  | no_show(party: Small)
  | accept(arrive: Small, nights: Small, cabin: Small)
  | step(Direction)
  | wait

// He looks at the clock a minute before each run's hour, and on it.
const times: List<Minute> = [419, 420, 719, 720]

// A step that can be undone. It's timed if it was a change or a no-show.
data Done { before: Book, after: Book, made_at: Int? }

data Lodge {
  book: Book,
  history: History = History(),
  steps: List<Done> = [],
  steps_done: Int = 0,
  tick: Int = 0,
  sailed: List<Run> = [],
}

fn Lodge.day(self) -> Int { today + @tick / 4 }
fn Lodge.now(self) -> Minute { times[@tick % 4] }

fn tick_of(run: Run) -> Int {
  4 * (run.day - today) + (if run.way == :up { 3 } else { 1 })
}

fn Lodge.is_in_town(self) -> Bool { @sailed.size % 2 == 0 }

fn Lodge.wait(edit self) {
  @tick += 1
  if @tick % 4 == 0 { (@history, @steps, @steps_done) = (History(), [], 0) }
  run = @book.places.timetable().first_where(it => tick_of(it) == @tick) else return
  expect @is_in_town() == (run.way == :up)
  @sailed.push(run)
}

fn rides(stay: Stay) -> List<Run> {
  [Run { day: stay.dates.arrive, way: :up }, Run { day: stay.dates.leave, way: :down }]
}

fn Lodge.allows(self, id: Id, stay: Stay) -> Bool {
  was = @book.places.stays[id]
  if tick_of(rides(was)[1]) <= @tick or tick_of(rides(stay)[1]) <= @tick { return false }
  if tick_of(rides(was)[0]) <= @tick and stay != Stay { ..was, dates: stay.dates } { return false }
  if stay.dates.arrive != was.dates.arrive
      and (stay.dates.arrive <= @day() or tick_of(rides(was)[0]) <= @tick) {
    return false
  }

  stays = @book.places.stays.map((other, it) => if other == id { stay } else { it })
  for night in stay.dates.arrive..stay.dates.leave {
    if stays.count(it => it.cabin == stay.cabin and it.dates.has_night(night)) > 1 { return false }
  }

  for run in rides(stay) {
    if stays.filter(it => rides(it).has(run)).sum(it => it.guests) > 5 { return false }
  }

  // If the boat is at the wrong end for the next guests, it needs the half day before theirs.
  next = stays.flat_map(rides).filter(run => tick_of(run) > @tick).min_by(tick_of)
    else panic("this party has yet to go down")
  stay.guests <= [2, 2, 4][stay.cabin - 1]
    and (@is_in_town() == (next.way == :up) or tick_of(next) - 2 > @tick)
}

fn passenger_list(book: Book, run: Run) -> List<(Id, Int, Int)>? {
  if not book.places.timetable().has(run) { return none }
  book.riders(run)
    .map(id => (id, Int(book.places.stays[id].guests), Int(book.places.stays[id].cabin)))
}

fn Lodge.record(edit self, before: Book, is_timed: Bool) {
  if is_timed {
    @history.record_stay_change(before, "A change of stay", @now())
  } else {
    @history.record_change(before, "A verdict")
  }

  @steps.truncate(@steps_done)
  @steps.push(Done { before, after: @book, made_at: if is_timed { @tick } else { none } })
  if @steps.size > 50 { @steps.remove(0) }  // Only that many steps are kept.
  @steps_done = @steps.size
}

fn Lodge.change(edit self, id: Id, stay: Stay) {
  (before, is_allowed, day, now) = (copy @book, @allows(id, stay), @day(), @now())
  @book.change_stay(id, before.places.stays[id], stay, day, now) catch _ {
    expect not is_allowed and @book == before
    return
  }

  expect is_allowed
  expect @book.entries[id].status == :accepted(100 * stay.guests * stay.dates.nights())
  @record(before, true)
}

fn Lodge.step(edit self, direction: Direction) {
  done = copy @steps.get(if direction == :undo { @steps_done - 1 } else { @steps_done }) else return
  (day, now) = (@day(), @now())
  since = [Run { day, way: :down }, Run { day, way: :up }].filter(
    run => done.made_at is some(at) and at < tick_of(run) <= @tick
  )
  is_allowed = since.all(run => passenger_list(done.before, run) == passenger_list(done.after, run))
  next = @history.step(direction, @book, day, now) catch _ { none }
  expect next
    == if not is_allowed { none } else if direction == :undo { done.before } else { done.after }
  @book = next else return
  @steps_done += if direction == :undo { -1 } else { 1 }
}

fn Lodge.act(edit self, act: Act) {
  (before, day, now) = (copy @book, @day(), @now())
  to_come = before.places.stays.keys().filter(id => before.places.stays[id].dates.leave >= day)
  match act {
    :change(party, arrive, leave, guests, cabin) => {
      id = to_come.get(party) else return
      was = before.places.stays[id]
      @change(id, Stay {
        guests: guests.map(it => it + 1) else was.guests,
        cabin: cabin.map(it => it + 1) else was.cabin,
        dates: Dates.between(was.dates.arrive + arrive, was.dates.leave + leave) else return,
      })
    }
    :leave(party, days_from_now) => {
      id = to_come.get(party) else return
      was = before.places.stays[id]
      @change(id, Stay {
        ..was,
        dates: Dates.between(was.dates.arrive, day + days_from_now) else return,
      })
    }
    :no_show(party) => {
      id = to_come.get(party) else return
      was = before.places.stays[id]
      @book.record_no_show(id, day, now) catch _ {
        expect day < was.dates.arrive or tick_of(rides(was)[1]) <= @tick
        return
      }

      @record(before, true)
    }
    :accept(arrive, nights, cabin) => {
      first = day - today + 1 + arrive
      id = @book.add(asking(2, first, first + 1 + nights))
      @book.decide(id, :accept(cabin + 1), day) catch _ {}
      @record(before, false)
    }
    :step(direction) => @step(direction)
    :wait => @wait()
  }
}

fn Lodge.expect_timetable_has_what_was_sailed(self) {
  expect @book.places.timetable().filter(run => tick_of(run) <= @tick) == @sailed
}

// Drawn acts seldom fall just after a run has left, so this tries the likeliest at each time that's
// left today, with the latest step both done and undone.
fn Lodge.try_the_rest_of_the_day(self) {
  var undone = copy self
  undone.step(:undo)
  for start in [self, undone] {
    var later = copy start
    while later.day() == @day() {
      for act in [
        Act.step(:undo), Act.step(:redo), Act.leave(0, 0), Act.leave(1, 1), Act.no_show(2),
      ] {
        var trial = copy later
        trial.act(act)
        trial.expect_timetable_has_what_was_sailed()
      }

      later.wait()
    }
  }
}

test "the boat goes on from where it really is, and nothing is refused that it could serve" (
  stays: [(Shift, Small); 3],
  acts: List<Act>,
) {
  var booked = List<Stay>()
  for i, (arrive, nights) in stays {
    booked.push(stay(i / 2 + 1, i + 1, arrive, arrive + 1 + nights))
  }

  var lodge = Lodge { book: book_with(booked) }
  lodge.sailed = lodge.book.places.timetable().filter(run => run.day < today)
  for at, act in acts {
    lodge.act(act)
    lodge.expect_timetable_has_what_was_sailed()
    if at < 20 { lodge.try_the_rest_of_the_day() }
  }

  planned = lodge.book.places.timetable()
  while lodge.sailed.size < planned.size { lodge.wait() }
  expect lodge.sailed == planned
  expect json.try_decode<Book>(json.encode(lodge.book)) == lodge.book
}
