import ./fixtures { boat_of, cabins_of, places_with, stay, today }

test "a cabin can change hands in a day, but can't be shared for a night" {
  var lodge = places_with([stay(2, 1, 1, 4)])
  expect lodge.reserve(2, stay(1, 1, 3, 6)) fails Shortage.cabin_taken
  lodge.reserve(2, stay(1, 1, 4, 6))
  expect lodge.stays.size == 2
}

test "a party needs a cabin that exists and has a bed for each guest" {
  lodge = places_with([])
  expect lodge.shortage(stay(3, 1, 1, 4)) == :too_few_beds
  expect lodge.shortage(stay(1, 9, 1, 4)) == :too_few_beds
  expect lodge.shortage(stay(4, 3, 1, 4)) is none
}

test "a party needs seats both ways" {
  lodge = places_with([stay(4, 3, 1, 4)])
  expect lodge.shortage(stay(2, 1, 1, 5)) == :no_seats(Run { day: today + 1, way: :up })
  expect lodge.shortage(stay(2, 1, 2, 4)) == :no_seats(Run { day: today + 4, way: :down })
  expect lodge.shortage(stay(1, 1, 1, 4)) is none
  expect lodge.shortage(stay(2, 1, 4, 6)) is none
}

test "places that are released can be taken again" {
  var lodge = places_with([stay(4, 3, 1, 4)])
  lodge.release(1)
  expect lodge.shortage(stay(4, 3, 1, 4)) is none
  expect lodge.timetable().is_empty()
}

test "the boat and the cabins can't shrink under a party until its stay is over" {
  var lodge = places_with([stay(4, 3, 1, 4)])
  expect lodge.refit(boat_of(5), cabins_of([2, 2]), today + 3) fails Displaced { id: 1, .. }
  expect lodge.refit(boat_of(3), cabins_of([2, 2, 4]), today + 4) fails Displaced { id: 1, .. }
  lodge.refit(boat_of(4), cabins_of([2]), today + 4)
  lodge.refit(boat_of(1), cabins_of([2]), today + 5)
  expect lodge.boat.seats == 1 and lodge.cabins.size == 1
}

test "a new cabin doesn't inherit a former one's stays" {
  var lodge = places_with([stay(4, 3, 1, 4)])
  lodge.refit(boat_of(5), cabins_of([2, 2]), today + 9)
  expect lodge.unused_cabin_id() == 4 and lodge.cabin_name(3) == "a former cabin"
}

test "saved places that break a rule can't be read" {
  saved = json.encode(places_with([stay(2, 1, 1, 4), stay(2, 2, 1, 4)]))
  expect json.try_decode<Places>(saved) is not none
  expect json.try_decode<Places>(saved.replace(`"cabin":2`, `"cabin":1`)) is none
  expect json.try_decode<Places>(saved.replace(`"seats":5`, `"seats":3`)) is none
}
