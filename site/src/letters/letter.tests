import json
import ../rules/boat { Boat, Hours, Minute }
import ../rules/places { Stay }
import ../rules/terms { Terms }
import ../sample { march_1 }

fn body(book: Book, id: Id) -> Text { reply_to(book, id, march_1, 0)?.body else "" }

test "an offer's letter has both sets of dates, the price, the boats and the deadline" {
  expect body(sample.busy_lodge(march_1), 9).split_text("\n\n").list() == [
    "Dear Luc Dubois,",
    "Thank you for asking about a stay from 15 March to 20 March 2027. Everyone reaches us by a long boat ride, so we plan our dates around the boat. Could you come from 14 March to 19 March 2027 instead?",
    "A cabin of your own and the boat both ways, for 2 guests and 5 nights, come to $1,100.",
    "14 March: the boat leaves Tefé at 12:00, and reaches the lodge at 17:00.\n19 March: the boat leaves the lodge at 07:00, and reaches Tefé at 11:00.",
    "We'll hold the cabin and your seats until the end of 3 March. Please let us know by then.",
    "Warm wishes from the river,\nTrês Botos Lodge",
  ]
}

test "an offer for the dates that are now asked for doesn't propose them instead" {
  (language, opening) = each(
    (Language.english, "We'd be glad to have you from 14 March to 19 March 2027."),
    (Language.portuguese, "Será um prazer ter a sua visita de 14 de março a 19 de março de 2027."),
    (Language.spanish, "Será un gusto recibir su visita del 14 de marzo al 19 de marzo de 2027."),
  )

  var book = sample.busy_lodge(march_1)
  offer = book.offer_to(9) else panic("Luc has an offer")
  book.open_on(march_1 + 4)
  var request = copy book.entries[9].request
  (request.party.language, request.wanted) = (language, offer.stay.dates)
  book.correct(9, copy book.entries[9].request, request)
  book.give_more_time(9, offer, march_1 + 8, march_1 + 4)
  paragraphs = body(book, 9).split_text("\n\n").list()
  expect paragraphs[1] == opening and paragraphs[4].contains(" 9 ")
}

test "a party that takes an offer is confirmed for the new dates" {
  var book = sample.busy_lodge(march_1)
  book.decide(9, :offer_taken, march_1)
  expect body(book, 9).contains("confirm your stay from 14 March to 19 March 2027.")
  book.decide(9, :cancel, march_1)
  expect body(book, 9).contains("Your stay from 14 March to 19 March 2027 has been canceled.")
}

test "a reply is in the guest's language" {
  var book = sample.busy_lodge(march_1)
  expect reply_to(book, 11, march_1, 0) is none
  book.decide(11, :accept(4), march_1)
  book.decide(12, :decline, march_1)
  expect body(book, 11).contains("de 3 de março a 7 de março de 2027.")
  expect body(book, 11).contains("para 3 pessoas e 4 noites, ficam em $ 1 320.")
  expect body(book, 12)
    .contains("no poder confirmar una estadía del 10 de marzo al 14 de marzo de 2027.")
}

test "every language gives the same figures in the same order" {
  for language in Language.all {
    var book = sample.busy_lodge(march_1)
    var request = copy book.entries[9].request
    request.party.language = language
    book.correct(9, copy book.entries[9].request, request)
    digits = body(book, 9).bytes.filter(byte => byte.is_digit())
    expect digits.utf8_lossy() == "1520202714192027251100141200170019070011003"
  }
}

// `times` are in the order of the boat's day: down to town, and then back up.
fn boat_lines(language: Language, arrive: Int, leave: Int, times: [Text]) -> Text {
  match language {
    :english =>
      "{arrive} March: the boat leaves Tefé at {times[2]}, and reaches the lodge at {times[3]}.\n"
        + "{leave} March: the boat leaves the lodge at {times[0]}, and reaches Tefé at {times[1]}."
    :portuguese =>
      "{arrive} de março: o barco sai de Tefé às {times[2]} e chega à pousada às {times[3]}.\n"
        + "{leave} de março: o barco sai da pousada às {times[0]} e chega a Tefé às {times[1]}."
    :spanish => "{arrive} de marzo: el bote sale de Tefé a las {times[2]} y llega al albergue a las {times[3]}.\n"
      + "{leave} de marzo: el bote sale del albergue a las {times[0]} y llega a Tefé a las {times[1]}."
  }
}

test "a confirmation and an offer give all four saved hours, in each language" (boat: Boat) {
  var book = sample.busy_lodge(march_1)
  book.refit(Boat { ..boat, seats: 8 }, copy book.places.cabins, march_1, 0)
  times = [boat.down.start, boat.down.end, boat.up.start, boat.up.end].map(
    minute => "{(minute / 60).zero_pad(2)}:{(minute % 60).zero_pad(2)}"
  )

  for language in Language.all {
    for (id, arrive, leave) in [(6, 10, 14), (9, 14, 19)] {
      var request = copy book.entries[id].request
      request.party.language = language
      book.correct(id, copy book.entries[id].request, request)
      expect body(book, id).split_text("\n\n").list()[3]
        == boat_lines(language, arrive, leave, times)
    }
  }
}

test "a letter about the boat's new details says so, in its subject too, however many changes" {
  (language, subject, opening) = each(
    (Language.english, "New boat details for", "The boat's details have changed."),
    (Language.portuguese, "Novos detalhes do barco", "Os detalhes do barco mudaram."),
    (Language.spanish, "Nuevos detalles del bote", "Los detalles del bote han cambiado."),
  )

  var book = sample.busy_lodge(march_1)
  var request = copy book.entries[5].request
  request.party.language = language
  book.correct(5, copy book.entries[5].request, request)
  for town in ["Manaus", "Tefé"] { book.set_terms(Terms { ..book.terms, town }, march_1, 0) }
  paragraphs = body(book, 5).split_text("\n\n").list()
  expect (reply_to(book, 5, march_1, 0)?.subject else "").starts_with(subject)
  expect paragraphs[1].starts_with(opening)
  expect paragraphs[3] == boat_lines(language, 7, 10, ["07:00", "11:00", "12:00", "17:00"])
}

test "a verdict or more time writes its own letter in place of one about the boat" {
  var book = sample.busy_lodge(march_1)
  book.mark_reply_sent(9, book.gist_of(9))
  book.set_terms(Terms { ..book.terms, town: "Manaus" }, march_1, 0)
  book.decide(8, :cancel, march_1)
  expect body(book, 8).contains("has been canceled")
  if each(true, false) {
    book.decide(9, :offer_taken, march_1)
    expect body(book, 9).contains("We're delighted to confirm")
  } else {
    book.give_more_time(9, book.offer_to(9) else panic("Luc has an offer"), march_1 + 5, march_1)
    expect body(book, 9).contains("Could you come")
  }

  expect body(book, 9).contains("the boat leaves Manaus at 12:00")
}

test "a change's letter says so, and gives the new dates, guests, price and boats" {
  (language, opening, places) = each(
    (
      Language.english,
      "Your stay has changed, and is now from 8 March to 10 March 2027.",
      "1 guest and 2 nights, come to $220.",
    ),
    (
      Language.portuguese,
      "A sua estadia foi alterada, e agora vai de 8 de março a 10 de março de 2027.",
      "1 pessoa e 2 noites, ficam em $ 220.",
    ),
    (
      Language.spanish,
      "Su estadía ha cambiado, y ahora es del 8 de marzo al 10 de marzo de 2027.",
      "1 persona y 2 noches, cuestan $ 220.",
    ),
  )

  var book = sample.busy_lodge(march_1)
  var request = copy book.entries[5].request
  request.party.language = language
  book.correct(5, copy book.entries[5].request, request)
  stay = Stay { guests: 1, cabin: 1, dates: Dates { arrive: march_1 + 7, leave: march_1 + 9 } }
  book.change_stay(5, copy book.places.stays[5], stay, march_1, 0)
  paragraphs = body(book, 5).split_text("\n\n").list()
  expect paragraphs[1] == opening and paragraphs[2].ends_with(places)
  expect paragraphs[3] == boat_lines(language, 8, 10, ["07:00", "11:00", "12:00", "17:00"])
}

// Yuki came up yesterday. The fields that are given here are all that a book saves of a letter.
fn saved_book(is_sent: Bool, is_changed: Bool, retiming: Str?) -> Text {
  last_field = if retiming is some(name) { `,"retiming":"` + name + `"` } else { "" }
  `{"terms":{"lodge":"Três Botos Lodge","town":"Tefé","currency":"brl","nightly_rate":600,`
    + `"run_cost":260,"shortest_stay":2,"hold_days":3},"is_sample":false,"places":{"boat":{`
    + `"seats":8,"daylight":{"start":360,"end":1080},"down":{"start":420,"end":660},"up":{`
    + `"start":720,"end":1020}},"cabins":[[1,{"name":"Arara","beds":2}]],"stays":[[1,{"guests":2,`
    + `"cabin":1,"dates":{"arrive":20877,"leave":20880}}]],"fitted_on":0,"spare_runs":[]},`
    + `"entries":[[1,{"request":{"party":{"name":"Yuki Tanaka","email":"","language":"english",`
    + `"companions":[],"note":""},"guests":2,"wanted":{"arrive":20877,"leave":20880},`
    + `"received":20858},"status":{"accepted":660},`
    + "\"is_reply_sent\":{is_sent},\"quoted_in\":\"usd\",\"is_changed\":{is_changed}{last_field}"
    + `}]],"next_id":2}`
}

test "a saved letter opens as it was, in every state that it can be in" {
  (is_sent, is_changed) = (each(false, true), each(false, true))
  retiming: Str? = each(none, some("amended"), some("announced"))
  book = json.decode<Book>(saved_book(is_sent, is_changed, retiming))
  opening = match (retiming, is_changed) {
    (some("announced"), _) => "The boat's details have changed."
    (_, true) => "Your stay has changed,"
    (_, false) => "We're delighted to confirm"
  }

  expect book.unsent_replies().is_empty() == is_sent
  expect body(book, 1).starts_with("Dear Yuki Tanaka,\n\n{opening}")
  expect body(book, 1).contains("come to $660.")
  expect body(book, 1).contains("28 February: the boat leaves Tefé") == (retiming is none)
  expect json.encode(book) == saved_book(is_sent, is_changed, retiming)
}
