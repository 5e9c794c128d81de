// The cabins and the boat's seats, and who has them. A stay takes the same places whether it has
// been accepted or is only on offer.
import json { Json }
import ./boat { Boat, Minute, Run, Seats }
import ./days { Dates, Day, first_day }
import ./made { check_runs_made, left_but_lacking, same_runs_made }
import ./timetable { run_down, run_up }

// A request's number, which its stay also goes by.
pub type Id = Int where 1 <= it <= 1_000_000_000
pub type CabinId = Int where 1 <= it <= 1_000_000_000
pub type Name = Text where not it.is_blank()

pub data Cabin { name: Name, beds: Seats }

// A party has one cabin from its first night to its last, and a seat for each guest on both runs.
pub data Stay { guests: Seats, cabin: CabinId, dates: Dates }

pub fn Stay.rides(self, run: Run) -> Bool { run.carries(@dates) }

pub type Shortage = too_few_beds | cabin_taken | no_seats(Run)

// Why it's too late to give a stay these dates, guests or cabin.
pub type Lateness = gone_down | come_up | arrival | departure

// The stay that a change to the boat or the cabins would leave without its places.
pub data Displaced { id: Id, shortage: Shortage }

// The boat can't have gone down before there was a day for it to come up.
pub type SpareRun = Run where it.way == :up or first_day < it.day

pub type Places {
  pub readonly boat: Boat,
  pub readonly cabins: Map<CabinId, Cabin>,
  pub readonly stays: Map<Id, Stay>,
  // The day when the boat or the cabins were last changed. What was over by then doesn't have to
  // fit them, or last year's guests would stop the owner from buying a smaller boat.
  pub readonly fitted_on: Int,
  // These had left by the time that a change or a no-show did away with the need for them.
  pub readonly spare_runs: List<SpareRun> = [],
}
  // No cabin has two parties on the same night.
  // allow(slow-guard): four busy years come to 1,400 stays, which load in under a second.
  claim every id, stay in @stays {
    every other_id, other in @stays { id == other_id or not clash(stay, other) }
  }
  // Every guest has a bed.
  claim every _, stay in @stays { stay.dates.leave <= @fitted_on or has_beds(@cabins, stay) }
  // Every guest has a seat on the way up, and on the way down.
  // allow(slow-guard): as above.
  claim every _, stay in @stays {
    stay.dates.arrive < @fitted_on or aboard(@stays, run_up(stay.dates)) <= @boat.seats
  }
  // allow(slow-guard): as above.
  claim every _, stay in @stays {
    stay.dates.leave < @fitted_on or aboard(@stays, run_down(stay.dates)) <= @boat.seats
  }

pub Places is Json

fn clash(a: Stay, b: Stay) -> Bool { a.cabin == b.cabin and a.dates.overlaps(b.dates) }

fn has_beds(cabins: Map<CabinId, Cabin>, stay: Stay) -> Bool {
  cabins.get(stay.cabin) is some(cabin) and stay.guests <= cabin.beds
}

fn aboard(stays: Map<Id, Stay>, run: Run) -> Int {
  stays.values().sum(stay => if stay.rides(run) { stay.guests } else { 0 })
}

pub fn Places.new(boat: Boat, take cabins: Map<CabinId, Cabin>) -> Places {
  Places { boat, cabins, stays: Map(), fitted_on: 0 }
}

// A past stay may have been in a cabin that has since been removed.
pub fn Places.cabin_name(self, id: CabinId) -> Text { @cabins.get(id)?.name else "a former cabin" }

// A new cabin mustn't take the number of a former one, or it would inherit its stays.
pub fn Places.unused_cabin_id(self) -> Int {
  max(@cabins.keys().max() else 0, @stays.values().map(stay => stay.cabin).max() else 0) + 1
}

pub fn Places.seats_taken(self, run: Run) -> Int { aboard(@stays, run) }

// `without` is a party whose own nights count as free, since its stay is being changed.
pub fn Places.is_free(self, cabin: CabinId, dates: Dates, without: Id? = none) -> Bool {
  not @stays.any((id, stay) => stay.cabin == cabin and stay.dates.overlaps(dates) and id != without)
}

// What stops this stay from being added, if anything does.
pub fn Places.shortage(self, stay: Stay) -> Shortage? {
  if not has_beds(@cabins, stay) { return :too_few_beds }
  if not @is_free(stay.cabin, stay.dates) { return :cabin_taken }
  if @seats_taken(run_up(stay.dates)) + stay.guests > @boat.seats {
    return :no_seats(run_up(stay.dates))
  }

  if @seats_taken(run_down(stay.dates)) + stay.guests > @boat.seats {
    return :no_seats(run_down(stay.dates))
  }

  none
}

pub fn Places.reserve(edit self, id: Id, stay: Stay) {
  require not @stays.has(id)
  claim succeeds == (old @shortage(stay) is none)
  claim if fails { identical(self, old self) } else { @stays.get(id) == stay }
  claim every other: Id { other == id or @stays.get(other) == (old @stays).get(other) }

  if @shortage(stay) is some(shortage) { fail shortage }
  @stays[id] = stay
}

pub fn Places.release(edit self, id: Id) {
  claim not @stays.has(id)
  claim every other: Id { other == id or @stays.get(other) == (old @stays).get(other) }

  _ = @stays.swap_remove(id)
}

// Releases a stay for which the boat may have set out already.
pub fn Places.release_late(edit self, id: Id, today: Day, now: Minute) {
  claim if fails { identical(self, old self) } else { not @stays.has(id) }
  claim every other: Id { other == id or @stays.get(other) == (old @stays).get(other) }
  claim same_runs_made(@boat, old @timetable(), @timetable(), today, now)

  var next = copy self
  next.release(id)
  next.spare_runs = @spare_runs_for(next.booked_dates(), today, now)
  check_runs_made(@boat, @timetable(), next.timetable(), today, now)
  self = next
}

pub fn Places.lateness(self, was: Stay, stay: Stay, today: Day, now: Minute) -> Lateness? {
  has_new_arrival = stay.dates.arrive != was.dates.arrive
  if @boat.has_left(run_down(was.dates), today, now) { return :gone_down }
  if @boat.has_left(run_up(was.dates), today, now)
      and (has_new_arrival or stay.guests != was.guests or stay.cabin != was.cabin) {
    return :come_up
  }

  if has_new_arrival and stay.dates.arrive <= today { return :arrival }
  if @boat.has_left(run_down(stay.dates), today, now) { return :departure }
  none
}

// The places as they'd be if this party had none.
pub fn Places.without(take self, id: Id) -> Places {
  @release(id)
  self
}

// What stops a party from having this stay in place of its own, if anything does.
pub fn Places.shortage_for(self, id: Id, stay: Stay) -> Shortage? {
  require @stays.has(id)

  (was, others) = (@stays[id], @without(id))
  (up, down) = (run_up(stay.dates), run_down(stay.dates))
  if not has_beds(@cabins, stay) { return :too_few_beds }
  if not others.is_free(stay.cabin, stay.dates) { return :cabin_taken }

  // They may have come up on a larger boat than there is now.
  needs_seats_up = not was.rides(up) or stay.guests > was.guests
  if needs_seats_up and others.seats_taken(up) + stay.guests > @boat.seats { return :no_seats(up) }
  if others.seats_taken(down) + stay.guests > @boat.seats { return :no_seats(down) }
  none
}

// It's in time, its places are free, and the boat can get to where it's needed.
pub spec fn Places.can_change(self, id: Id, stay: Stay, today: Day, now: Minute) -> Bool {
  @stays.get(id) is some(was)
    and @lateness(was, stay, today, now) is none
    and @shortage_for(id, stay) is none
    and same_runs_made(
      @boat,
      @timetable(),
      @runs_after_change(dates_with(@stays, id, stay.dates), today, now),
      today,
      now,
    )
}

pub fn dates_with(stays: Map<Id, Stay>, id: Id, dates: Dates) -> List<Dates> {
  stays.map((other, stay) => if other == id { dates } else { stay.dates })
}

// Gives a party this stay in place of its own.
pub fn Places.change(edit self, id: Id, stay: Stay, today: Day, now: Minute) {
  require @stays.has(id)
  claim succeeds == old @can_change(id, stay, today, now)
  claim if fails { identical(self, old self) } else { @stays.get(id) == stay }
  claim every other: Id { other == id or @stays.get(other) == (old @stays).get(other) }
  claim same_runs_made(@boat, old @timetable(), @timetable(), today, now)

  if @lateness(@stays[id], stay, today, now) is some(lateness) { fail lateness }
  if @shortage_for(id, stay) is some(shortage) { fail shortage }
  var next = copy self
  next.stays[id] = stay
  prove next.booked_dates() == dates_with(@stays, id, stay.dates)
  next.spare_runs = @spare_runs_for(next.booked_dates(), today, now)
  check_runs_made(@boat, @timetable(), next.timetable(), today, now)
  self = next
}

// The timetable if the stays were now given these dates.
pub fn Places.runs_after_change(self, dates: [Dates], today: Day, now: Minute) -> List<Run> {
  timetable.serving(dates, @spare_runs_for(dates, today, now))
}

fn Places.spare_runs_for(self, dates: [Dates], today: Day, now: Minute) -> List<SpareRun> {
  @spare_runs
    + left_but_lacking(@boat, @timetable(), @runs_for(dates), today, now).map(run => SpareRun(run))
}

// Gives a stay another cabin, for all of its nights.
pub fn Places.move(edit self, id: Id, cabin: CabinId) {
  require @stays.has(id)
  claim if fails { identical(self, old self) }
  claim if succeeds { @stays.get(id) == Stay { ..(old @stays)[id], cabin } }
  claim every other: Id { other == id or @stays.get(other) == (old @stays).get(other) }

  moved = Stay { ..@stays[id], cabin }
  if not has_beds(@cabins, moved) { fail Shortage.too_few_beds }
  if not @is_free(cabin, moved.dates) { fail Shortage.cabin_taken }
  @stays[id] = moved
}

// Changes the boat and the cabins, unless a stay that isn't over would no longer fit.
pub fn Places.refit(edit self, boat: Boat, cabins: Map<CabinId, Cabin>, today: Int) {
  claim identical(@stays, old @stays)
  claim if fails { identical(self, old self) }
  claim if succeeds { @boat == boat and @cabins == cabins and @fitted_on == today }
  claim succeeds == every _, stay in @stays {
    (stay.dates.leave <= today or has_beds(cabins, stay))
      and (stay.dates.arrive < today or aboard(@stays, run_up(stay.dates)) <= boat.seats)
      and (stay.dates.leave < today or aboard(@stays, run_down(stay.dates)) <= boat.seats)
  }

  for id, stay in @stays {
    (up, down) = (run_up(stay.dates), run_down(stay.dates))
    if down.day > today and not has_beds(cabins, stay) {
      fail Displaced { id, shortage: :too_few_beds }
    }

    if up.day >= today and @seats_taken(up) > boat.seats {
      fail Displaced { id, shortage: :no_seats(up) }
    }

    if down.day >= today and @seats_taken(down) > boat.seats {
      fail Displaced { id, shortage: :no_seats(down) }
    }
  }

  @boat = boat
  @cabins = cabins
  @fitted_on = today
}

pub fn Places.booked_dates(self) -> List<Dates> { @stays.values().map(stay => stay.dates) }

// The timetable if the stays had these dates.
pub fn Places.runs_for(self, dates: [Dates]) -> List<Run> { timetable.serving(dates, @spare_runs) }

// The runs that have guests aboard, and the spare ones.
pub spec fn Places.needed_runs(self) -> [Run] {
  @booked_dates().map(run_up) + @booked_dates().map(run_down) + @spare_runs
}

pub fn Places.timetable(self) -> List<Run> {
  // The boat is there for every party, both ways.
  claim every _, stay in @stays {
    result.has(run_up(stay.dates)) and result.has(run_down(stay.dates))
  }

  // It's never overloaded, and only leaves from where it last arrived.
  claim every run in result { run.day < @fitted_on or @seats_taken(run) <= @boat.seats }
  claim every i in 1..result.size { result[i].way.from == result[i - 1].way.to }
  claim every i in 1..result.size { result[i - 1].half_day() < result[i].half_day() }
  claim timetable.is_plan(result, @needed_runs())

  @runs_for(@booked_dates())
}
