const ten_days = Period { first: 20_000, days: 10 }

test "a period is widened evenly, and never cuts off its dates" {
  short = Dates { arrive: 20_000, leave: 20_003 }
  expect Period.around([short], 19_000) == Period { first: 19_994, days: 16 }
  expect Period.around([short], 19_998) == Period { first: 19_998, days: 16 }
  long = Dates { arrive: 20_002, leave: 20_020 }
  expect Period.around([long, short], 20_005) == Period { first: 19_999, days: 23 }
}

test "a stay is cut off at the edges" {
  expect ten_days.stretch(19_990, 20_000) == Stretch { left: 0.0, width: 4.6 }
  expect ten_days.stretch(19_990, 20_030) == Stretch { left: 0.0, width: 100.0 }
  expect ten_days.stretch(19_990, 19_999) is none
  expect ten_days.stretch(20_010, 20_012) is none
}

test "the boat starts the period where its last run left it" {
  expect ten_days.moorings([Run { day: 19_990, way: :up }, Run { day: 20_005, way: :down }]) == [
    Mooring { from: 0.0, to: 50.6, landing: :lodge },
    Mooring { from: 54.6, to: 100.0, landing: :town },
  ]
}
