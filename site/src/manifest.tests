import ./sample { march_1 }

test "each party is listed on its own two runs, with a seat for each guest and its cabin" {
  book = sample.busy_lodge(march_1)
  all_runs = sailings(book, march_1 - 2)
  for id, stay in book.places.stays {
    var rides = List<Run>()
    for sailing in all_runs {
      for passenger in sailing.passengers.filter(passenger => passenger.party == id) {
        expect passenger.cabin == book.places.cabins[stay.cabin].name
        rides.push(sailing.run)
      }
    }

    (up, down) =
      (Run { day: stay.dates.arrive, way: :up }, Run { day: stay.dates.leave, way: :down })
    expect rides == List.filled(stay.guests, up) + List.filled(stay.guests, down)
  }
}
