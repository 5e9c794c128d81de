import test_tabs { css, open_tab }

with test_tabs

test "the chart has each party in its cabin, and the request in the one it would get" {
  tab = open_tab("/")
  expect tab.texts(css("[data-cabin='1'] .bar"))
    == ["Maja Lindqvist 2", "Yuki Tanaka 2", "Luc Dubois 2"]
  expect tab.texts(css(".lane .held")) == ["Luc Dubois 2"]
  expect tab.texts(css("[data-cabin='4'] .proposed")) == ["Nora Bell 2"]
  tab.click("Samaúma 5 beds")
  expect tab.texts(css("[data-cabin='5'] .proposed")) == ["Nora Bell 2"]
  expect tab.count(css(".lane .proposed")) == 1
}

test "the river shows who'd be aboard each run, and which runs are new or empty" {
  tab = open_tab("/")
  expect tab.texts(css(".load")).join(" ") == "6 5 2 2 2 2 5 7 7 6"
  expect (tab.count(css(".run.new")), tab.count(css(".run.unladen"))) == (4, 2)

  tab.click(css(".option", showing: "7–10 Mar"))
  expect tab.texts(css(".load")).join(" ") == "6 5 2 4 7 7 7 6"
  expect tab.name_of(css(".load.theirs.up")) == "Sun 7 Mar, up: 4 of 8 seats"
  expect tab.count(css(".run.new, .run.unladen")) == 0
}

test "an overloaded run and a stranded night are marked" {
  tab = open_tab("/requests/12")
  expect tab.texts(css(".load.over")) == ["11", "11"]
  tab.visit("/requests/14")
  expect tab.name_of(css("[data-cabin='5'] .gap.new")) == "The night of Sun 14 Mar can't be sold"
}

test "a stay and its runs are drawn under their own days" {
  tab = open_tab("/")
  days = tab.bounding_boxes(css(".days > span"))
  expect tab.texts(css(".days > span"))[4] == "Fri 5"
  (arrival, departure) = (days[4], days[7])
  bar = tab.bounding_box(css(".lane .proposed"))
  expect arrival.x < bar.x < arrival.x + arrival.width
  expect departure.x < bar.x + bar.width < departure.x + departure.width
  up = tab.bounding_box(css(".load.theirs.up"))
  expect arrival.x < up.x and up.x + up.width < arrival.x + arrival.width
}

test "the boat's line is unbroken, from the lodge to the town and back" {
  tab = open_tab("/")
  runs = tab.count(css("line.run"))
  expect runs == 12 and tab.count(css("line.moored")) == 13
  for i in 1..=runs {
    (before, after) = (css(".river line:nth-child({i})"), css(".river line:nth-child({i + 1})"))
    run = css(".river line:nth-child({runs + 1 + i})")
    expect tab.attribute(run, "y1") == (if i % 2 == 1 { "14" } else { "86" })
    for (start, end) in [("x1", "x2"), ("y1", "y2")] {
      expect tab.attribute(before, end) == tab.attribute(run, start)
      expect tab.attribute(run, end) == tab.attribute(after, start)
    }
  }
}
