import ./sample

const march_1 = 20_878

test "settings that are shown and saved again are the same, to the minute" (
  terms: Terms,
  boat: Boat,
) {
  cabins = sample.empty_lodge().places.cabins
  book = Book(Terms { ..terms, lodge: "Lodge", town: "Town" }, boat, cabins)
  var other = sample.empty_lodge()
  Settings.of(book).apply(edit other, march_1)
  expect (other.terms, other.places.boat, other.places.cabins) == (book.terms, boat, cabins)
}
