const start = 20_000

fn stay(arrive: Int, leave: Int) -> Dates { Dates { arrive: start + arrive, leave: start + leave } }

fn shown(stays: [Dates]) -> Text {
  serving(stays, []).map(run => "{run.way.name} {run.day - start}").join(", ")
}

test "with no guests the boat stays in town" { expect shown([]) == "" }

test "the boat waits at the lodge for a lone party" { expect shown([stay(1, 4)]) == "up 1, down 4" }

test "parties on the same dates share both runs" {
  expect shown([stay(1, 4), stay(1, 4)]) == "up 1, down 4"
}

test "one party goes down in the morning, and the next comes up in the afternoon" {
  expect shown([stay(4, 6), stay(1, 4)]) == "up 1, down 4, up 4, down 6"
}

test "the boat runs empty to fetch a party from either end" {
  expect shown([stay(1, 5), stay(2, 8)]) == "up 1, down 2, up 2, down 5, up 7, down 8"
}

// Tries every set of runs in five days, and counts the fewest that could really be made.
fn fewest_runs(needed: [Run]) -> Int {
  var fewest = 99
  for chosen in 0..1024 {
    var is_in_town = true, is_possible = true, count = 0
    for half in 0..10 {
      is_up = half % 2 == 1
      if (chosen >> half) & 1 == 1 {
        if is_up != is_in_town { is_possible = false }
        is_in_town = not is_up
        count += 1
      } else if needed.has(Run { day: start + half / 2, way: if is_up { :up } else { :down } }) {
        is_possible = false
      }
    }

    if is_possible { fewest = min(fewest, count) }
  }

  fewest
}

test "no timetable has fewer runs" {
  // The first morning is left out, since the boat can't be at the lodge by then.
  for chosen in 0..1024 by 2 {
    var needed = List<Run>()
    for half in reverse 0..10 {
      if (chosen >> half) & 1 == 0 { continue }
      needed.push(Run { day: start + half / 2, way: if half % 2 == 1 { :up } else { :down } })
    }

    expect plan(needed).size == fewest_runs(needed)
  }
}
