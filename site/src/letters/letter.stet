// Writes the reply that a verdict, a change or the boat's new details call for.
import ../rules/boat { Minute }
import ../rules/book { Book }
import ../rules/days { Dates, Day }
import ../rules/places { Id }
import ../rules/request { Language }
import ../rules/timetable { run_down, run_up }
import ../words
import ./wording { Sentence, day_and_month, say }

pub data Letter { subject: Text, body: Text }

// There's none for a request that's still in the queue.
pub fn reply_to(book: Book, id: Id, today: Day, now: Minute) -> Letter? {
  entry = try book.entries.get(id)
  standing = try standing_of(book, id)
  (party, lodge) = (entry.request.party, book.terms.lodge)
  (subject, opening) = if entry.letter.is_announcement() {
    (Sentence.boat_changed_subject(lodge), Sentence.boat_changed)
  } else {
    (Sentence.subject(lodge), standing)
  }

  language = party.language
  var paragraphs: List<Text> = [say(:greeting(party.name), language), say(opening, language)]
  if entry.status is :accepted(price) | :offered(price, _) {
    paragraphs.append(details(book, id, price, today, now))
  }

  if entry.status is :offered(_, until) {
    paragraphs.push(say(:held_until(day_and_month(until, language)), language))
  }

  paragraphs.push("{say(:farewell, language)}\n{lodge}")
  Letter { subject: say(subject, language), body: paragraphs.join("\n\n") }
}

// The sentence that gives the verdict or the change, if there has been one.
fn standing_of(book: Book, id: Id) -> Sentence? {
  entry = book.entries[id]
  language = entry.request.party.language
  asked = from_to(entry.request.wanted, language)
  match entry.status {
    :waiting | :lapsed(_) => none
    :declined => :declined(asked)
    :canceled(dates) => :canceled(from_to(dates, language))
    :accepted(_) => {
      dates = from_to(book.places.stays[id].dates, language)
      if entry.letter.is_about_change { :changed(dates) } else { :confirmed(dates) }
    }
    :offered(_, _) => {
      // The request may have been edited to the offer's own dates while that had expired.
      dates = from_to(book.places.stays[id].dates, language)
      if dates == asked { :offered_as_asked(dates) } else { :offered(asked, dates) }
    }
  }
}

fn from_to(dates: Dates, language: Language) -> Text {
  wording.from_to(dates.arrive, dates.leave, language)
}

fn details(book: Book, id: Id, price: Int, today: Day, now: Minute) -> List<Text> {
  entry = book.entries[id]
  language = entry.request.party.language
  (stay, boat, town) = (book.places.stays[id], book.places.boat, book.terms.town)
  total = wording.amount(book.currency_of(id).symbol, price, language)
  (first, last) =
    (day_and_month(stay.dates.arrive, language), day_and_month(stay.dates.leave, language))
  up = Sentence.boat_up(town, first, words.clock(boat.up.start), words.clock(boat.up.end))
  down = Sentence.boat_down(town, last, words.clock(boat.down.start), words.clock(boat.down.end))
  var rides = List<Text>()
  for (run, sentence) in [(run_up(stay.dates), up), (run_down(stay.dates), down)] {
    if entry.letter.schedule_update is none or not boat.has_left(run, today, now) {
      rides.push(say(sentence, language))
    }
  }

  places = say(:places(stay.guests, stay.dates.nights(), total), language)
  if rides.is_empty() { [places] } else { [places, rides.join("\n")] }
}
