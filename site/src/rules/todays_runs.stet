// What it's too late to do, once some of today's runs have left.
import ./boat { Boat, Hours, Landing, Minute, Run }
import ./days { Dates, Day }
import ./places { Places }
import ./timetable

// The boat is at this landing, and the run that would take it to the other should have left
// already.
pub data BoatElsewhere { landing: Landing }

// A party that's here must have brought the boat to the lodge. Apart from that, recording it can't
// alter where the runs that have left by now put the boat, since nobody made the new ones.
pub fn check_where_the_boat_is(places: Places, dates: Dates, today: Day, now: Minute) {
  landing =
    places.timetable().last_where(run => places.boat.has_left(run, today, now))?.way.to else :town
  planned = places.runs_for(places.booked_dates() + [dates])
  latest = planned.last_where(run => places.boat.has_left(run, today, now)) else return
  if latest != timetable.run_up(dates) and latest.way.to != landing {
    fail BoatElsewhere { landing }
  }
}

// Today's run that it's too late to give these hours.
pub data TooLateToRetime { run: Run, hours: Hours }

pub fn check_new_hours(places: Places, boat: Boat, today: Day, now: Minute) {
  for run in places.timetable() {
    (was, hours) = (places.boat.hours(run.way), boat.hours(run.way))
    if run.day == today and not was.can_change_to(hours, now) {
      fail TooLateToRetime { run, hours }
    }
  }
}
