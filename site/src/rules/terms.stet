// The lodge's prices and habits. No stay's places depend on them.
import json { Json }
import ./boat { Seats }
import ./days { Dates }
import ./places { Name }
import ./request { Price }

pub table Currency | symbol: Str | label: Str {
  usd              | "$"         | "US dollars"
  brl              | "R$"        | "Brazilian reais"
  pen              | "S/"        | "Peruvian soles"
  cop              | "COL$"      | "Colombian pesos"
  eur              | "€"         | "Euros"
}

// Money is counted in whole units of the currency.
pub type Amount = Int where 0 <= it <= 100_000_000, "Give a whole amount, with no cents."
pub type DayCount = Int where 1 <= it <= 30, "Give a number from 1 to 30."

pub data Terms {
  lodge: Name,
  town: Name,
  currency: Currency,
  nightly_rate: Amount,     // This is for each guest.
  run_cost: Amount,         // This is for one run in one direction, whether it's full or empty.
  shortest_stay: DayCount,  // A shorter gap between two stays can't be sold.
  hold_days: DayCount,
}

pub Terms is Json

pub fn Terms.price(self, guests: Seats, dates: Dates) -> Price {
  guests * dates.nights() * @nightly_rate
}

// The time to answer is cut short if the party would have to set out first.
pub fn Terms.last_day_to_answer(self, dates: Dates, today: Int) -> Int {
  min(today + @hold_days, dates.arrive - 1)
}
