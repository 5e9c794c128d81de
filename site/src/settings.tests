import ./letters/letter { reply_to }
import ./rules/boat { minutes_a_day }
import ./rules/places { Id }
import ./rules/request { Party, Request }
import ./sample { march_1 }

const last_minute = minutes_a_day - 1

test "settings that are shown and saved again are the same, to the minute" (
  terms: Terms,
  boat: Boat,
) {
  cabins = sample.empty_lodge().places.cabins
  book = Book(Terms { ..terms, lodge: "Lodge", town: "Town" }, boat, cabins)
  var other = sample.empty_lodge()
  Settings.of(book).checked().apply(Settings.of(other), edit other, march_1, last_minute)
  expect (other.terms, other.places.boat, other.places.cabins) == (book.terms, boat, cabins)
}

type DaysLater = Int where 0 <= it <= 20
type Hour = Int where 0 <= it < 24

// Each of these says whether that part of the settings is new. New hours are half an hour later.
data Novelty { town: Bool, down: Bool, up: Bool }

fn settings_with(book: Book, terms: Terms, novelty: Novelty) -> Settings {
  var boat = book.places.boat
  if novelty.down { boat.down = Hours { start: 450, end: 690 } }
  if novelty.up { boat.up = Hours { start: 750, end: 1050 } }
  town = if novelty.town { "Manaus" } else { "Tefé" }
  Settings.of(Book(Terms { ..terms, lodge: book.terms.lodge, town }, boat, book.places.cabins))
}

fn paragraphs(book: Book, id: Id, today: Day, now: Minute) -> List<Text> {
  (reply_to(book, id, today, now)?.body else "").split_text("\n\n").list().map(it => Text(it))
}

// Every letter is in English here. `is_sent` is about all of them.
test "new settings write to those whose coming run they alter, and give no hour that never was" (
  terms: Terms,
  novelty: Novelty,
  is_sent: Bool,
  days_later: DaysLater,
  hour: Hour,
) {
  (today, now) = (march_1 + days_later, 60 * hour)
  var before = sample.empty_lodge()
  for _, stay in sample.busy_lodge(march_1).places.stays {
    party = Party { name: "Ana" }
    id = before.add(Request { party, guests: stay.guests, wanted: stay.dates, received: march_1 })
    before.decide(id, :accept(stay.cabin), march_1 - 9)
    if is_sent { before.mark_reply_sent(id, before.gist_of(id)) }
  }

  var after = copy before
  settings_with(before, terms, novelty)
      .checked()
      .apply(Settings.of(before), edit after, today, now) catch _ {
    expect 7 <= hour <= 17  // Today's run may be under way.
    return
  }

  for id, stay in after.places.stays {
    (has_new_up, has_new_down) = (novelty.town or novelty.up, novelty.town or novelty.down)
    has_come = (stay.dates.arrive, 720) <= (today, now)
    has_gone = (stay.dates.leave, 420) <= (today, now)
    must_be_told = (has_new_up and not has_come) or (has_new_down and not has_gone)
    expect after.unsent_replies().has(id) == (must_be_told or not is_sent)

    (was, letter) = (paragraphs(before, id, today, now), paragraphs(after, id, today, now))
    if not has_new_up and not has_new_down {
      expect letter == was
      continue
    }

    expect if must_be_told and is_sent {
      letter[1].starts_with("The boat's details have changed.")
    } else {
      letter[1] == was[1]
    }

    expect letter.any(it => it.contains("reaches the lodge")) == not has_come
    expect letter.any(it => it.contains("leaves the lodge")) == not has_gone
  }
}
