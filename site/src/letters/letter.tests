import ../sample

const march_1 = 20_878

fn body(book: Book, id: Id) -> Text { reply_to(book, id)?.body else "" }

test "an offer's letter has both sets of dates, the price, the boats and the deadline" {
  expect body(sample.busy_lodge(march_1), 9).split_text("\n\n").list() == [
    "Dear Luc Dubois,",
    "Thank you for asking about a stay from 15 March to 20 March 2027. Everyone reaches us by a long boat ride, so we plan our dates around the boat. Could you come from 14 March to 19 March 2027 instead?",
    "A cabin of your own and the boat both ways, for 2 guests and 5 nights, come to $1,100.",
    "14 March: the boat leaves Tefé at 12:00, and reaches the lodge at 17:00.\n19 March: the boat leaves the lodge at 07:00, and reaches Tefé at 11:00.",
    "We'll hold the cabin and your seats until the end of 3 March. Please let us know by then.",
    "Warm wishes from the river,\nTrês Botos Lodge",
  ]
}

test "a party that takes an offer is confirmed for the new dates" {
  var book = sample.busy_lodge(march_1)
  book.decide(9, :offer_taken, march_1)
  expect body(book, 9).contains("confirm your stay from 14 March to 19 March 2027.")
  book.decide(9, :cancel, march_1)
  expect body(book, 9).contains("Your stay from 14 March to 19 March 2027 has been canceled.")
}

test "a reply is in the guest's language" {
  var book = sample.busy_lodge(march_1)
  expect reply_to(book, 11) is none
  book.decide(11, :accept(4), march_1)
  book.decide(12, :decline, march_1)
  expect body(book, 11).contains("de 3 de março a 7 de março de 2027.")
  expect body(book, 11).contains("para 3 pessoas e 4 noites, ficam em $ 1 320.")
  expect body(book, 12)
    .contains("no poder confirmar una estadía del 10 de marzo al 14 de marzo de 2027.")
}

test "every language gives the same figures in the same order" {
  for language in Language.all {
    var book = sample.busy_lodge(march_1)
    var request = copy book.entries[9].request
    request.party.language = language
    book.correct(9, copy book.entries[9].request, request)
    digits = body(book, 9).bytes.filter(byte => byte.is_digit())
    expect digits.utf8_lossy() == "1520202714192027251100141200170019070011003"
  }
}
