const daylight = Hours { start: 360, end: 1080 }

fn boat_with(down: (Minute, Minute), up: (Minute, Minute)) -> Boat {
  Boat.checked(8, daylight, Hours { start: down.0, end: down.1 }, Hours { start: up.0, end: up.1 })
}

test "the boat may use all of the daylight, and not a minute more" {
  expect boat_with((360, 700), (700, 1080)).hours(:up) == Hours { start: 700, end: 1080 }
  expect boat_with((359, 700), (700, 1080)) fails BadHours.leaves_in_the_dark
  expect boat_with((360, 701), (700, 1080)) fails BadHours.not_yet_in_town
  expect boat_with((360, 700), (700, 1081)) fails BadHours.arrives_in_the_dark
}

test "a saved boat that runs in the dark can't be read" {
  saved = json.encode(boat_with((360, 700), (700, 1080)))
  expect json.try_decode<Boat>(saved) is not none
  expect json.try_decode<Boat>(saved.replace(`"start":700,"end":1080`, `"start":700,"end":1200`))
    is none
}
