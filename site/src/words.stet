// How the page writes days, times and money.
import time
import ./rules/boat { Hours, Minute }
import ./rules/days { Dates, date_of }
import ./rules/terms { Currency }

const weekdays = ["Mon", "Tue", "Wed", "Thu", "Fri", "Sat", "Sun"]

pub fn weekday(day: Int) -> Text { weekdays[date_of(day).weekday() - 1] }

pub fn month(day: Int) -> Text { time.month_names[date_of(day).month - 1].first_bytes(3) }

pub fn day_and_month(day: Int) -> Text { "{date_of(day).day} {month(day)}" }

// This gives "Tue 2 Mar".
pub fn day_name(day: Int) -> Text { "{weekday(day)} {day_and_month(day)}" }

// The same, for a day that's shown with no other clue to its year.
pub fn full_day_name(day: Int, today: Int) -> Text { "{day_name(day)}{other_year(day, today)}" }

// This gives "2–6 Mar". The year is added if it isn't this one.
pub fn span(dates: Dates, today: Int) -> Text {
  (first, last) = (date_of(dates.arrive), date_of(dates.leave))
  start = if first.month == last.month {
    "{first.day}–"
  } else {
    "{day_and_month(dates.arrive)} – "
  }

  "{start}{day_and_month(dates.leave)}{other_year(dates.leave, today)}"
}

fn other_year(day: Int, today: Int) -> Text {
  year = date_of(day).year
  if year == date_of(today).year { "" } else { " {year}" }
}

pub fn clock(minute: Minute) -> Text { "{(minute / 60).zero_pad(2)}:{(minute % 60).zero_pad(2)}" }

pub fn hours(between: Hours) -> Text { "{clock(between.start)}–{clock(between.end)}" }

pub fn money(amount: Int, currency: Currency) -> Text {
  "{if amount < 0 { "−" } else { "" }}{currency.symbol}{amount.abs().with_commas()}"
}

pub fn signed_money(amount: Int, currency: Currency) -> Text {
  "{if amount > 0 { "+" } else { "" }}{money(amount, currency)}"
}

pub fn guests(count: Int) -> Text { count.with_noun("guest", "guests") }

pub fn nights(count: Int) -> Text { count.with_noun("night", "nights") }

pub fn extra_runs(count: Int) -> Text {
  if count < 0 { return "{(-count).with_noun("run", "runs")} saved" }
  if count == 0 { "no extra runs" } else { count.with_noun("extra run", "extra runs") }
}

// This gives "Ana, Bo and Cy".
pub fn listed(names: [Text]) -> Text {
  last = names.last() else return ""
  if names.size == 1 { last } else { "{names[..names.size - 1].join(", ")} and {last}" }
}
