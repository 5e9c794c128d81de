// Writes the reply that a verdict or a change calls for.
import ../rules/book { Book }
import ../rules/days { Dates }
import ../rules/places { Id }
import ../rules/request { Language }
import ../words
import ./wording { Sentence, day_and_month, say }

pub data Letter { subject: Text, body: Text }

// There's none for a request that's still in the queue.
pub fn reply_to(book: Book, id: Id) -> Letter? {
  entry = try book.entries.get(id)
  (party, language) = (entry.request.party, entry.request.party.language)
  asked = from_to(entry.request.wanted, language)
  paragraphs: List<Text> = match entry.status {
    :waiting | :lapsed(_) => return none
    :declined => [say(:declined(asked), language)]
    :canceled(dates) => [say(:canceled(from_to(dates, language)), language)]
    :accepted(price) => {
      dates = from_to(book.places.stays[id].dates, language)
      [say(if entry.is_changed { :changed(dates) } else { :confirmed(dates) }, language)]
        + details(book, id, price, language)
    }
    :offered(price, until) => {
      // The request may have been edited to the offer's own dates while that had expired.
      dates = from_to(book.places.stays[id].dates, language)
      opening = say(
        if dates == asked { :offered_as_asked(dates) } else { :offered(asked, dates) },
        language,
      )
      deadline = say(:held_until(day_and_month(until, language)), language)
      [opening] + details(book, id, price, language) + [deadline]
    }
  }

  greeting = say(:greeting(party.name), language)
  farewell = "{say(:farewell, language)}\n{book.terms.lodge}"
  Letter {
    subject: say(:subject(book.terms.lodge), language),
    body: "{greeting}\n\n{paragraphs.join("\n\n")}\n\n{farewell}",
  }
}

fn from_to(dates: Dates, language: Language) -> Text {
  wording.from_to(dates.arrive, dates.leave, language)
}

fn details(book: Book, id: Id, price: Int, language: Language) -> List<Text> {
  (stay, boat, town) = (book.places.stays[id], book.places.boat, book.terms.town)
  total = wording.amount(book.currency_of(id).symbol, price, language)
  (first, last) =
    (day_and_month(stay.dates.arrive, language), day_and_month(stay.dates.leave, language))
  up = Sentence.boat_up(town, first, words.clock(boat.up.start), words.clock(boat.up.end))
  down = Sentence.boat_down(town, last, words.clock(boat.down.start), words.clock(boat.down.end))
  [
    say(:places(stay.guests, stay.dates.nights(), total), language),
    "{say(up, language)}\n{say(down, language)}",
  ]
}
