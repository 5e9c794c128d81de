// Writes the reply that a verdict, a change or the boat's new details call for.
import ../rules/boat { Minute }
import ../rules/book { Book }
import ../rules/days { Dates, Day }
import ../rules/places { Id }
import ../rules/request { Language }
import ../rules/timetable { run_down, run_up }
import ../words
import ./wording { Sentence, day_and_month, say }

pub data Letter { subject: Text, body: Text }

// There's none for a request that's still in the queue.
pub fn reply_to(book: Book, id: Id, today: Day, now: Minute) -> Letter? {
  entry = try book.entries.get(id)
  (party, language) = (entry.request.party, entry.request.party.language)
  asked = from_to(entry.request.wanted, language)
  var paragraphs: List<Text> = match entry.status {
    :waiting | :lapsed(_) => return none
    :declined => [say(:declined(asked), language)]
    :canceled(dates) => [say(:canceled(from_to(dates, language)), language)]
    :accepted(price) => {
      dates = from_to(book.places.stays[id].dates, language)
      [
        say(
          if entry.letter.is_about_change { :changed(dates) } else { :confirmed(dates) },
          language,
        ),
      ] + details(book, id, price, today, now)
    }
    :offered(price, until) => {
      // The request may have been edited to the offer's own dates while that had expired.
      dates = from_to(book.places.stays[id].dates, language)
      opening = say(
        if dates == asked { :offered_as_asked(dates) } else { :offered(asked, dates) },
        language,
      )
      deadline = say(:held_until(day_and_month(until, language)), language)
      [opening] + details(book, id, price, today, now) + [deadline]
    }
  }

  var subject = Sentence.subject(book.terms.lodge)
  if entry.letter.schedule_update == :announced {
    paragraphs[0] = say(:boat_changed, language)
    subject = :boat_changed_subject(book.terms.lodge)
  }

  greeting = say(:greeting(party.name), language)
  farewell = "{say(:farewell, language)}\n{book.terms.lodge}"
  Letter {
    subject: say(subject, language),
    body: "{greeting}\n\n{paragraphs.join("\n\n")}\n\n{farewell}",
  }
}

fn from_to(dates: Dates, language: Language) -> Text {
  wording.from_to(dates.arrive, dates.leave, language)
}

fn details(book: Book, id: Id, price: Int, today: Day, now: Minute) -> List<Text> {
  entry = book.entries[id]
  language = entry.request.party.language
  (stay, boat, town) = (book.places.stays[id], book.places.boat, book.terms.town)
  total = wording.amount(book.currency_of(id).symbol, price, language)
  (first, last) =
    (day_and_month(stay.dates.arrive, language), day_and_month(stay.dates.leave, language))
  up = Sentence.boat_up(town, first, words.clock(boat.up.start), words.clock(boat.up.end))
  down = Sentence.boat_down(town, last, words.clock(boat.down.start), words.clock(boat.down.end))
  var rides = List<Text>()
  for (run, sentence) in [(run_up(stay.dates), up), (run_down(stay.dates), down)] {
    if entry.letter.schedule_update is none or not boat.has_left(run, today, now) {
      rides.push(say(sentence, language))
    }
  }

  places = say(:places(stay.guests, stay.dates.nights(), total), language)
  if rides.is_empty() { [places] } else { [places, rides.join("\n")] }
}
