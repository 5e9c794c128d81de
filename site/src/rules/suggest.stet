// Looks near the dates that a party asked for, to find some that suit the lodge better.
import ./boat { Minute }
import ./book { Book }
import ./days { Dates, Day }
import ./quote { Quote, quote }
import ./requote { has_places, requote }

pub const days_either_way = 7
const most_suggestions = 3

// The cheapest for the boat come first.
pub fn suggestions(book: Book, asked: Quote, today: Int) -> List<Quote> {
  best_nearby(book, asked, dates => quote(book, asked.guests, dates, today))
}

// The same, near the dates that are being tried for a change.
pub fn other_changes(book: Book, tried: Quote, today: Day, now: Minute) -> List<Quote> {
  was = tried.replaces else return []
  best_nearby(book, tried, dates => {
    // This is tried after each nudge, and planning the runs is most of a quote's work.
    if not has_places(book, was, tried.guests, dates, today, now) { return none }
    requote(book, was.id, tried.guests, dates, today, now)
  })
}

fn best_nearby(book: Book, asked: Quote, quote_for: fn(Dates) -> Quote?) -> List<Quote> {
  var better = List<Quote>()
  for dates in nearby(asked.dates, book.terms.shortest_stay) {
    found = quote_for(dates) else continue
    if found.obstacle is none and not found.is_as_booked() and improves(found, asked) {
      better.push(found)
    }
  }

  shortlist(better, asked.dates)
}

// The stay may move by up to a week, and gain or lose a night.
fn nearby(asked: Dates, shortest_stay: Int) -> List<Dates> {
  var found = List<Dates>()
  for shift in -days_either_way..=days_either_way {
    for nights in asked.nights() - 1..=asked.nights() + 1 {
      if nights < min(shortest_stay, asked.nights()) { continue }
      dates = Dates.between(asked.arrive + shift, asked.arrive + shift + nights) else continue
      if dates != asked { found.push(dates) }
    }
  }

  found
}

// It's only worth troubling a guest to save a run or a night, and never to earn less. But if
// the party can't come as it asked, any dates are better than none.
fn improves(found: Quote, asked: Quote) -> Bool {
  if asked.obstacle is not none { return true }
  earns_as_much = if found.has_two_currencies() {
    found.price >= asked.price
  } else {
    found.margin() >= asked.margin()
  }

  waste(found) < waste(asked) and earns_as_much
}

fn waste(found: Quote) -> (Int, Int) { (found.extra_runs(), found.fewest_stranded()) }

// How much the party's plans would change. A night more or less counts for more than a day's move.
fn upheaval(asked: Dates, dates: Dates) -> Int {
  moved = (dates.arrive - asked.arrive).abs() + (dates.leave - asked.leave).abs()
  moved + 2 * (dates.nights() - asked.nights()).abs()
}

fn rank(found: Quote, asked: Dates) -> (Int, Bool, Int, Int) {
  (
    found.extra_runs(),
    not found.shares_a_trip(),
    upheaval(asked, found.dates),
    found.fewest_stranded(),
  )
}

// The nearest dates always get a place, since the guest is likeliest to agree to those.
fn shortlist(found: [Quote], asked: Dates) -> List<Quote> {
  var best = found.sorted_by(it => rank(it, asked))
  nearest = copy best.min_by(it => upheaval(asked, it.dates)) else return []
  best.truncate(most_suggestions)
  if not best.has(nearest) { best[best.size - 1] = nearest }
  best
}
