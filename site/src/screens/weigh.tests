import test_tabs { BrowserTab, css, open_tab }

with test_tabs

test "the oldest request opens with its cabins, its extra runs and its loss" {
  tab = open_tab("/")
  expect tab.texts(css("h1")) == ["Nora Bell"]
  expect tab.texts(css(".findings h2")) == ["2 cabins free", "4 extra runs", "0 unsellable nights"]
  expect tab.texts(css(".free-cabins button")) == ["Tucano 4 beds", "Samaúma 5 beds"]
  expect tab.texts(css(".extra-runs li")) == [
    "Fri 5 Mar, down empty −$260",
    "Fri 5 Mar, up just for them −$260",
    "Mon 8 Mar, down just for them −$260",
    "Tue 9 Mar, up empty −$260",
  ]
  expect tab.texts(css(".outcome"))
    == ["You'd lose $380 They pay $660, and 4 extra runs cost $1,040."]
}

test "a suggestion shows whose boat they'd share" {
  tab = open_tab("/")
  expect tab.texts(css(".option")) == [
    "As asked 5–8 Mar −$380 4 extra runs",
    "2 days later 7–10 Mar +$660 no extra runs",
    "2 days earlier, 1 night more 3–7 Mar +$880 no extra runs",
    "1 day earlier 4–7 Mar +$140 2 extra runs",
  ]
  tab.click(css(".option", showing: "7–10 Mar"))
  expect tab.texts(css(".extra-runs li")) == [
    "Sun 7 Mar, up with Yuki Tanaka $0",
    "Wed 10 Mar, down with June Hartley and Yuki Tanaka $0",
  ]
  expect tab.texts(css(".outcome")) == ["You'd keep $660 They pay $660, and need no extra runs."]
}

test "a run that takes the place of an empty one isn't an extra run" {
  tab = open_tab("/requests/10")
  for button in ["Accept", "New request"] { tab.click(button) }
  for (field, value) in [("Name", "Ann"), ("Arrive", "2027-03-08"), ("Leave", "2027-03-10")] {
    tab.type(field, value)
  }

  tab.click("Add to the queue")
  expect tab.texts(css(".extra-runs h2, .extra-runs li")) == [
    "0 extra runs",
    "Mon 8 Mar, up just for them −$260",
    "Tue 9 Mar, up empty run saved +$260",
    "Wed 10 Mar, down with June Hartley and Yuki Tanaka $0",
  ]
  expect tab.texts(css(".outcome strong")) == ["You'd keep $440"]
}

test "a request that already shares both boats has no suggestions" {
  tab = open_tab("/requests/11")
  expect tab.texts(css(".options > *"))
    == ["As asked 3–7 Mar +$1,320 no extra runs", "There's no better boat to share within a week."]
}

test "the unsellable nights depend on the cabin" {
  tab = open_tab("/")
  tab.click("Samaúma 5 beds")
  expect tab.texts(css(".stranded h2")) == ["0 unsellable nights"]
  tab.click("Later →")
  expect tab.texts(css(".free-cabins [aria-pressed=true]")) == ["Tucano 4 beds"]
  tab.click("Samaúma 5 beds")
  expect tab.texts(css(".stranded"))
    == ["1 unsellable night Tue 9 Mar would be left in a gap shorter than your 2-night minimum."]
}

test "the dates can be nudged, but not down to no nights" {
  tab = open_tab("/")
  tab.click("+ Night")
  tab.click("← Earlier")
  expect tab.texts(css(".nudges p")) == ["Thu 4 Mar to Mon 8 Mar, 4 nights"]
  for _ in 0..3 { tab.click("− Night") }
  expect tab.is_disabled("− Night")
}

test "a request that can't be met says why" {
  tab = open_tab("/requests/12")
  expect tab.texts(css(".outcome span")) == ["The boat up on Wed 10 Mar has only 1 seat left."]
  tab.visit("/requests/99")
  expect tab.is_visible("That request isn't in the book")
}

test "a quote that counts on an open offer says so" {
  tab = open_tab("/requests/8")
  tab.click("Cancel stay")
  tab.click("Yes, cancel it")
  tab.click("Back to the queue")
  tab.click("Yes, drop the letter")
  expect tab.texts(css(".extra-runs h2")) == ["0 extra runs"]
  expect tab.texts(css(".caution")) == ["If the open offers fall through, it's 2 extra runs."]
}

// The sample already has an offer out, to Luc Dubois.
fn offer_ingrid_15_to_19_march(browser: Str) -> BrowserTab {
  tab = open_tab("/requests/13", browser: browser)
  for _ in 0..4 { tab.click("Later →") }
  tab.click("+ Night")
  tab.click("Offer 15–19 Mar")
  tab
}

test "a quote that already needs extra runs warns of more" {
  tab = offer_ingrid_15_to_19_march("hers")
  tab.visit("/requests/14")
  expect tab.texts(css(".extra-runs h2")) == ["2 extra runs"]
  expect tab.texts(css(".caution")) == ["If the open offers fall through, it's 4 extra runs."]
}

fn extra_runs(tab: BrowserTab) -> Int {
  tab.texts(css(".extra-runs h2"))[0].cut(' ').0.to_int() else panic("it starts with a number")
}

// A second browser has the same book, but there both offers have been turned down.
test "a quote warns just when it needs more runs once the offers have really fallen through" {
  set_time_limit(120s)
  (tab, without) = (offer_ingrid_15_to_19_march("hers"), offer_ingrid_15_to_19_march("other"))
  for id in [9, 13] {
    without.visit("/requests/{id}")
    without.click("They said no")
  }

  // Piet de Vries asked for 15 to 18 March. This tries one to five nights, from each nearby day.
  shift = each(-2..=2)
  for it in [tab, without] {
    it.visit("/requests/14")
    for _ in 0..shift.abs() {
      it.click(if shift < 0 { "← Earlier" } else { "Later →" })
    }

    for _ in 0..2 { it.click("− Night") }
  }

  for _ in 1..=5 {
    at_worst = extra_runs(without)
    warning = "If the open offers fall through, it's {at_worst} extra runs."
    expect tab.texts(css(".caution")) == if at_worst > extra_runs(tab) { [warning] } else { [] }
    for it in [tab, without] { it.click("+ Night") }
  }
}

test "an offer holds the cabin that she chose" {
  tab = open_tab("/")
  tab.click(css(".option", showing: "7–10 Mar"))
  tab.click("Samaúma 5 beds")
  tab.click("Offer 7–10 Mar")
  expect tab.texts(css("[data-cabin='5'] .held")) == ["Nora Bell 2"]
}
