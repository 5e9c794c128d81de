import ./letters/letter { reply_to }
import ./rules/boat { minutes_a_day }
import ./sample

const march_1 = 20_878
const last_minute = minutes_a_day - 1

test "settings that are shown and saved again are the same, to the minute" (
  terms: Terms,
  boat: Boat,
) {
  cabins = sample.empty_lodge().places.cabins
  book = Book(Terms { ..terms, lodge: "Lodge", town: "Town" }, boat, cabins)
  var other = sample.empty_lodge()
  Settings.of(book).apply(Settings.of(other), edit other, march_1, last_minute)
  expect (other.terms, other.places.boat, other.places.cabins) == (book.terms, boat, cabins)
}

type DaysLater = Int where 0 <= it <= 20

// Each part of the settings is either new or left as it was. The lodge's name is only a signature.
test "a reply is sent again just when new settings change it, and its party has yet to ride" (
  terms: Terms,
  town: Name?,
  boat: Boat?,
  days_later: DaysLater,
) {
  today = march_1 + days_later
  var before = sample.busy_lodge(march_1)
  before.mark_reply_sent(9, before.entries[9].news())
  before.open_on(today)

  wanted = Book(
    Terms { ..terms, lodge: before.terms.lodge, town: town else before.terms.town },
    Boat { ..(boat else before.places.boat), seats: 8 },
    before.places.cabins,
  )

  var after = copy before
  Settings.of(wanted).apply(Settings.of(before), edit after, today, last_minute)
  for id, stay in after.places.stays {
    is_news = today <= stay.dates.leave and reply_to(after, id) != reply_to(before, id)
    expect after.unsent_replies().has(id) == is_news
  }
}
