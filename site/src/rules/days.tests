expect "{date_of(first_day)}" == "2000-01-01"
expect "{date_of(last_day)}" == "2199-12-31"

test "a stay lasts from one night to ninety" {
  expect Dates.between(20_000, 20_000) is none
  expect Dates.between(20_001, 20_000) is none
  expect Dates.between(20_000, 20_001)?.nights() == 1
  expect Dates.between(20_000, 20_090)?.nights() == 90
  expect Dates.between(20_000, 20_091) is none
}

test "a stay doesn't overlap one that starts on the day that it ends" {
  first = Dates { arrive: 20_000, leave: 20_003 }
  expect not first.overlaps(Dates { arrive: 20_003, leave: 20_005 })
  expect first.overlaps(Dates { arrive: 20_002, leave: 20_005 })
}
