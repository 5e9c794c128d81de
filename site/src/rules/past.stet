// The timetable is planned afresh from all the stays, so the real boat is only where it says if the
// runs that have been made stay as they were. This proves that stays which begin after a day make
// no difference to any run up to that day, even an empty one.
import ./boat { Run }
import ./places { Id, Places }
import ./timetable { is_plan }

// The parties that have come by the end of this day are the same, with the same cabins and dates.
// So are the spare runs.
pub spec fn same_arrivals(a: Places, b: Places, day: Int) -> Bool {
  keeps_arrivals(a, b, day) and keeps_arrivals(b, a, day) and a.spare_runs == b.spare_runs
}

spec fn keeps_arrivals(from: Places, to: Places, day: Int) -> Bool {
  every id, stay in from.stays { stay.dates.arrive > day or to.stays.get(id) == stay }
}

pub proof fn same_arrivals_make_the_same_runs(a: Places, b: Places, day: Int, run: Run) {
  require same_arrivals(a, b, day) and run.day <= day
  claim a.timetable().has(run) == b.timetable().has(run)

  // Neither timetable has a run that the other lacks.
  keeps_run(a, b, day, run)
  keeps_run(b, a, day, run)
}

proof fn keeps_run(a: Places, b: Places, day: Int, run: Run) {
  require same_arrivals(a, b, day) and run.day <= day
  claim if a.timetable().has(run) { b.timetable().has(run) }

  keeps_needs(a, b, day)
  keeps_needs(b, a, day)  // So both have guests on the same runs.
  if a.timetable().find(run) is some(at) {
    plans_agree(a.timetable(), b.timetable(), a.needed_runs(), b.needed_runs(), day, at)
  }
}

// An empty run may be for the next morning's guests, so their run counts too.
spec fn needs_no_less(needed: [Run], other: [Run], day: Int) -> Bool {
  every run in needed { run.half_day() > 2 * (day + 1) or other.has(run) }
}

proof fn keeps_needs(a: Places, b: Places, day: Int) {
  require keeps_arrivals(a, b, day) and a.spare_runs == b.spare_runs
  claim needs_no_less(a.needed_runs(), b.needed_runs(), day)
}

// Two plans that agree before one of their runs can't differ at it, or the later of the two would
// miss a run that's needed.
proof fn plans_agree(a: [Run], b: [Run], a_needs: [Run], b_needs: [Run], day: Int, at: Int) {
  require is_plan(a, a_needs) and is_plan(b, b_needs)
  require needs_no_less(a_needs, b_needs, day) and needs_no_less(b_needs, a_needs, day)
  require 0 <= at < a.size and a[at].day <= day
  claim at < b.size and a[at] == b[at]

  if at > 0 { plans_agree(a, b, a_needs, b_needs, day, at - 1) }
}
