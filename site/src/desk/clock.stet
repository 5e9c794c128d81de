// The date and the time of day where the owner is.
import locale
import ../rules/boat { Minute, minutes_a_day }
import ../rules/days { Day, day_of }

// These are what the screens show. A change to the book reads the clock again.
pub var today = read_the_date()
pub var now = read_the_time()

internal fn read_the_date() -> Day {
  date = locale.local_date(Clock.now()) else panic("this device's clock has no date")
  day_of(date) else panic("this device's clock is set to another century")
}

pub fn read_the_time() -> Minute {
  moment = Clock.now()
  offset = locale.utc_offset(moment) else panic("this device's clock has no time zone")
  (moment + offset).ms().floor_div(1m.ms()).floor_mod(minutes_a_day)
}

// Only the desk turns the day, since that ends what can be undone.
internal fn turn_to(day: Day) { (@today, @now) = (day, read_the_time()) }

// A screen that goes by `now` runs this, which keeps it right to the minute.
pub fn follow_the_time() {
  loop {
    if read_the_date() == @today { @now = read_the_time() }
    await sleep(1m - Duration.from_ms(Clock.now().ms().floor_mod(1m.ms())))
  }
}
