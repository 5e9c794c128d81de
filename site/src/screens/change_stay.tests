// The sample's parties are Maja 1, Rui 2, Yuki 5, Giulia 7, Luc 9 and Nora 10.
import test_tabs { BrowserTab, css, open_tab, wait }
import ./visits { letter_to, open_at, standing, timetable, written_to }

with test_tabs

fn outcome(tab: BrowserTab) -> Text { tab.texts(css(".outcome")).join("") }
fn cabins(tab: BrowserTab) -> List<Text> { tab.texts(css(".free-cabins button")) }
fn chosen(tab: BrowserTab) -> Text { tab.texts(css(".free-cabins [aria-pressed=true]")).join("") }
fn runs(tab: BrowserTab) -> List<Text> { tab.texts(css(".extra-runs h2, .extra-runs li")) }

fn try_dates(tab: BrowserTab, arrive: Int, leave: Int) {
  tab.type("Arrive", "2027-03-{arrive.zero_pad(2)}")
  try_leaving(tab, leave)
}

fn try_leaving(tab: BrowserTab, day: Int) { tab.type("Leave", "2027-03-{day.zero_pad(2)}") }

fn is_refused(tab: BrowserTab, reason: Str) -> Bool {
  outcome(tab) == "That can't be done {reason}" and tab.is_disabled("Confirm change")
}

test "another guest pays the rate that the party was booked at, and Undo takes it all back" {
  tab = open_tab("/lodge")
  tab.type("A night, per guest", "150")
  tab.click("Save")
  tab.visit("/requests/5")
  tab.click("Change stay")
  expect chosen(tab) == "Arara 2 beds" and tab.is_disabled("Confirm change")
  tab.click("+ Guest")
  expect cabins(tab) == ["Tucano 4 beds", "Samaúma 5 beds"]
  expect runs(tab)
    == ["0 extra runs", "Sun 7 Mar, up as before $0", "Wed 10 Mar, down with June Hartley $0"]
  expect outcome(tab) == "You'd gain $330 They'd pay $990, $330 more. The runs would cost the same."
  expect tab.texts(css(".lane .bar", showing: "Yuki")) == ["Yuki Tanaka 3"]
  expect tab.name_of(css(".load.theirs.down")) == "Wed 10 Mar, down: 6 of 8 seats"

  tab.click("Confirm change")
  expect standing(tab) == "Accepted 7–10 Mar in Tucano, for $990."
  expect timetable(tab)[4]
    == "Wed 10 Mar Down to Tefé 07:00–11:00 6 of 8 June Hartley and Yuki Tanaka List"
  letter = letter_to(tab, "Yuki")
  expect letter.contains("Your stay has changed,")
    and letter.contains("for 3 guests and 3 nights, come to $990.")

  tab.click("Undo")
  expect written_to(tab) == ["Luc Dubois"]
  tab.visit("/requests/5")
  expect standing(tab) == "Accepted 7–10 Mar in Arara, for $660."
}

test "new dates can save runs, and their letter takes the place of an unsent one" {
  tab = open_tab("/requests/10")
  tab.click("Accept")
  tab.click("Change stay")
  try_dates(tab, 3, 7)
  expect cabins(tab).sorted() == ["Arara 2 beds", "Samaúma 5 beds", "Tucano 4 beds"]
  expect chosen(tab) == "Tucano 4 beds"
  expect runs(tab) == [
    "4 runs saved",
    "Wed 3 Mar, up with Ada Okafor and June Hartley $0",
    "Fri 5 Mar, down saved +$260",
    "Fri 5 Mar, up saved +$260",
    "Sun 7 Mar, down with Ada Okafor $0",
    "Mon 8 Mar, down saved +$260",
    "Tue 9 Mar, up saved +$260",
  ]
  expect outcome(tab)
    == "You'd gain $1,260 They'd pay $880, $220 more. The runs would cost $1,040 less."
  tab.click("Confirm change")
  letter = letter_to(tab, "Nora")
  expect letter.contains("Your stay has changed, and is now from 3 March to 7 March 2027.")
}

test "a party can't have more guests than there are seats for" {
  tab = open_tab("/requests/7")
  tab.click("Change stay")
  for _ in 0..2 { tab.click("+ Guest") }
  expect is_refused(tab, "The boat up on Wed 10 Mar has only 3 seats for them.")
  tab.click("− Guest")
  expect cabins(tab) == ["Jaçanã 3 beds", "Tucano 4 beds"]
  expect outcome(tab).starts_with("You'd gain $440 They'd pay $1,320,")
}

test "an offer holds its seats against a change until it expires, and can't be changed itself" {
  has_expired = each(false, true)
  tab = if has_expired { open_at(4, 9h, "/requests/9") } else { open_tab("/requests/9") }
  expect not tab.is_visible("Change stay")
  tab.visit("/requests/5")
  tab.click("Change stay")
  tab.click("+ Guest")
  try_dates(tab, 14, 19)
  if has_expired {
    tab.click("Confirm change")
    expect standing(tab) == "Accepted 14–19 Mar in Jaçanã, for $1,650."
  } else {
    expect is_refused(
      tab,
      "The boat up on Sun 14 Mar has only 2 seats for them. It has 2 on offer to Luc Dubois.",
    )
  }
}

test "a change that counts on an open offer says so" {
  tab = open_tab("/requests/8")
  for button in ["Cancel stay", "Yes, cancel it"] { tab.click(button) }
  tab.visit("/requests/5")
  tab.click("Change stay")
  try_dates(tab, 14, 19)
  expect runs(tab)[0] == "0 extra runs" and outcome(tab).starts_with("You'd gain $440 ")
  expect tab.texts(css(".caution")) == ["If the open offers fall through, it's 2 extra runs."]
}

// This goes by the chart's links, so that the steps so far can still be undone.
fn begin_changing(tab: BrowserTab, id: Int) {
  tab.click(css(".lane a[href='/requests/{id}']"))
  tab.click("Change stay")
}

test "a party at the lodge can only change its day of leaving, and keeps its cabin" {
  tab = open_tab("/requests/1")
  tab.click("Change stay")
  expect tab.is_disabled("Arrive") and not tab.is_visible("+ Guest")
  expect tab.texts(css(".nudges button")) == ["− Night", "+ Night"]
  expect cabins(tab).is_empty() and tab.count(css(".option")) == 0
  try_leaving(tab, 1)
  expect is_refused(tab, "It's too late for a run down at 07:00 on Mon 1 Mar.")
  try_leaving(tab, 8)
  expect is_refused(
    tab,
    "Yuki Tanaka has Arara from Sun 7 Mar, and it's too late to change cabins.",
  )
  try_leaving(tab, 7)
  expect outcome(tab).starts_with("You'd gain $880 They'd pay $1,760,")
}

test "a party can't stay longer in a cabin that has been removed" {
  tab = open_at(14, 6h, "/lodge")
  for button in ["Remove cabin 5", "Save"] { tab.click(button) }
  tab.visit("/requests/6")
  for button in ["Change stay", "+ Night"] { tab.click(button) }
  expect is_refused(tab, "Their cabin has been removed, or no longer has enough beds.")
}

test "a stay can change until the minute that its run down leaves" {
  is_in_time = each(true, false)
  tab = open_at(3, 6h + 59m, "/requests/1")
  tab.click("Change stay")
  try_leaving(tab, 7)
  if is_in_time {
    wait(58s)
    tab.click("Confirm change")
    expect standing(tab) == "Accepted 27 Feb – 7 Mar in Arara, for $1,760."
  } else {
    wait(1m)
    expect is_refused(tab, "Their run down left at 07:00 on Wed 3 Mar, so nothing can change.")
    tab.click("Keep as it is")
    expect tab.count(css(".standing button")) == 0
  }
}

// Returns a tab that's opened on 2 March, with Maja Lindqvist trying 7 March.
fn try_maja_after_rui_has_left(time_of_day: Duration) -> BrowserTab {
  first = open_tab("/requests/2")
  first.click("Change stay")
  first.click("− Night")
  expect runs(first)
    == ["2 extra runs", "Tue 2 Mar, down just for them −$260", "Tue 2 Mar, up empty −$260"]
  expect outcome(first).starts_with("You'd lose $960 They'd pay $1,320,")
  first.click("Confirm change")
  expect letter_to(first, "Rui").contains("A sua estadia foi alterada")
  first.close()

  tab = open_at(2, time_of_day, "/requests/1")
  tab.click("Change stay")
  try_leaving(tab, 7)
  tab
}

test "an empty run that has left isn't saved, and the next run is planned from it" {
  set_time_limit(120s)
  tab = try_maja_after_rui_has_left(19h)
  expect runs(tab)
    == ["0 extra runs", "Wed 3 Mar, down now empty $0", "Sun 7 Mar, down with Ada Okafor $0"]
  expect outcome(tab).starts_with("You'd gain $880 ")
  tab.click("Confirm change")
  tab.reload()
  expect timetable(tab)[..4] == [
    "Tue 2 Mar Down to Tefé 07:00–11:00 4 of 8 Rui Ferreira List",
    "Tue 2 Mar Up to the lodge 12:00–17:00 0 of 8 Went empty",
    "Wed 3 Mar Down to Tefé 07:00–11:00 0 of 8 Empty, to fetch the next party",
    "Wed 3 Mar Up to the lodge 12:00–17:00 5 of 8 Ada Okafor and June Hartley List",
  ]

  // A copy has that run too.
  planned = timetable(tab)
  tab.click("Lodge")
  tab.add_file("copy.json", "application/json", (tab.stored(:local, "book") else "").bytes)
  for button in ["Clear all guests", "Yes, replace it", "Restore a copy"] { tab.click(button) }
  tab.type("Restore a copy", "copy.json")
  tab.click("Yes, replace it")
  expect timetable(tab) == planned
}

const boat_is_in_town = "The boat is in town, and would have had to go up at 12:00 on Tue 2 Mar."

test "a change that saves today's empty run can only be taken back until that run's hour" {
  set_time_limit(120s)
  (is_in_time, is_by_undo) = (each(true, false), each(true, false))
  tab = try_maja_after_rui_has_left(11h + 30m)
  expect runs(tab)[..3]
    == ["2 runs saved", "Tue 2 Mar, up saved +$260", "Wed 3 Mar, down saved +$260"]
  expect outcome(tab).starts_with("You'd gain $1,400 ")
  tab.click("Confirm change")
  wait(if is_in_time { 29m } else { 30m })
  if is_by_undo {
    tab.click("Undo")
    expect is_in_time or tab.has_text(css(".toast"), "That can't be undone now. {boat_is_in_town}")
    expect tab.is_enabled("Undo") != is_in_time
  } else {
    tab.click("Change stay")
    try_leaving(tab, 3)
    expect is_refused(tab, boat_is_in_town) != is_in_time
    if not is_in_time { try_leaving(tab, 4) }
    tab.click("Confirm change")
  }

  expect standing(tab) == match (is_in_time, is_by_undo) {
    (true, _) => "Accepted 27 Feb – 3 Mar in Arara, for $880."
    (false, true) => "Accepted 27 Feb – 7 Mar in Arara, for $1,760."
    (false, false) => "Accepted 27 Feb – 4 Mar in Arara, for $1,100."
  }
}

test "a party that has missed a flight can come a day later, until its run up leaves" {
  set_time_limit(120s)
  is_in_time = each(true, false)
  tab = open_at(7, if is_in_time { 9h } else { 11h + 59m }, "/requests/5")
  tab.click("Change stay")
  try_dates(tab, 8, 10)
  if is_in_time {
    tab.click("Confirm change")
    expect standing(tab) == "Accepted 8–10 Mar in Arara, for $440."
    expect timetable(tab)[..2] == [
      "Sun 7 Mar Down to Tefé 07:00–11:00 2 of 8 Ada Okafor List",
      "Mon 8 Mar Up to the lodge 12:00–17:00 2 of 8 Yuki Tanaka List",
    ]
  } else {
    wait(1m)
    expect tab.is_disabled("Arrive") and tab.is_disabled("Confirm change")
    expect tab.is_visible(
      "Their run up left at 12:00 on Sun 7 Mar, so only the day of leaving can change."
    )
  }
}

test "nearby dates that share a boat are suggested, and hold still while she compares them" {
  tab = open_tab("/requests/10")
  tab.click("Accept")
  tab.click("Change stay")
  options: List<Text> = [
    "As booked 5–8 Mar $0 no extra runs",
    "2 days later 7–10 Mar +$1,040 4 runs saved",
    "2 days earlier, 1 night more 3–7 Mar +$1,260 4 runs saved",
    "1 day earlier 4–7 Mar +$520 2 runs saved",
  ]
  tab.click(css(".option", showing: "7–10 Mar"))
  expect tab.texts(css(".option")) == options and tab.value("Arrive") == "2027-03-07"
  expect tab.texts(css(".load")).join(" ") == "6 5 2 4 7 7 7 6"
  try_dates(tab, 15, 20)
  expect tab.texts(css(".option strong"))[..2] == ["15–20 Mar", "14–19 Mar"]
}

test "a new cabin alone writes no letter" {
  tab = open_tab("/requests/5")
  tab.click("Change stay")
  tab.click("Samaúma 5 beds")
  expect tab.texts(css(".stranded h2")) == ["0 unsellable nights"]
  tab.click("− Night")
  expect tab.texts(css(".stranded h2")) == ["1 unsellable night"]
  tab.click("+ Night")
  tab.click("Confirm change")
  expect standing(tab) == "Accepted 7–10 Mar in Samaúma, for $660." and tab.is_visible("Sent")
}

test "after a change of currency, the price and the runs' cost are shown apart" {
  tab = open_tab("/lodge")
  tab.type("Currency", "Brazilian reais")
  tab.click("Save")
  tab.visit("/requests/2")
  tab.click("Change stay")
  tab.click("− Night")
  expect outcome(tab) == "They'd pay $1,320, $440 less The runs would cost R$520 more."
  tab.click("Confirm change")
  expect standing(tab) == "Accepted 27 Feb – 2 Mar in Tucano, for $1,320."
  begin_changing(tab, 5)
  tab.click("+ Guest")
  expect tab.texts(css(".option"))[0] == "As asked 7–10 Mar +$330 no extra runs"
}

test "dates that aren't a stay are refused, and a change that's left saves nothing" {
  tab = open_tab("/requests/5")
  before = tab.stored(:local, "book")
  tab.click("Change stay")
  for leave in ["2027-03-07", "2027-06-06"] {
    tab.type("Leave", leave)
    expect is_refused(tab, "Check the dates. A stay is 1 to 90 nights.")
  }

  try_dates(tab, 1, 3)
  expect is_refused(tab, "A new arrival has to be tomorrow or later.")
  tab.type("Arrive", "2199-01-01")
  tab.type("Leave", "2199-04-01")
  expect tab.is_enabled("Confirm change")
  tab.click("Keep as it is")
  expect tab.stored(:local, "book") == before and tab.is_disabled("Undo")
  tab.click("Change stay")
  expect tab.value("Arrive") == "2027-03-07"
}

// Makes a change in a second tab, which the first is kept from hearing of.
fn unheard(first: BrowserTab, id: Int, buttons: [Text]) -> Text {
  before = first.stored(:local, "book") else panic("the sample is saved")
  second = open_tab("/requests/{id}", browser: "other")
  second.store(:local, "book", before)
  for button in buttons { second.click(button) }
  after = second.stored(:local, "book") else panic("the change is saved")
  first.store(:local, "book", after, is_heard: false)
  after
}

test "a tab that's out of date can't take another's seat, or change a stay that it hasn't seen" {
  (id, reason) = each(
    (7, "That can't be done any more."),
    (5, "The boat up on Wed 10 Mar has only 2 seats for them."),
  )

  tab = open_tab("/requests/7")
  tab.click("Change stay")
  tab.click("+ Guest")
  buttons: List<Text> = if id == 7 {
    ["− Guest"]
  } else {
    ["− Guest", "Later →", "Later →", "Later →"]
  }

  theirs = unheard(tab, id, ["Change stay"] + buttons + ["Confirm change"])
  tab.click("Confirm change")
  expect tab.has_text(css(".toast"), reason) and tab.stored(:local, "book") == theirs
}

test "changing a stay fits a phone, with the buttons in reach and the stay in view" {
  tab = open_tab("/requests/{each(2, 8)}")
  tab.resize(360, 800)
  tab.click("Change stay")
  tab.click("+ Night")
  wait(1s)
  expect not tab.overflows_horizontally(css("html"))
  expect tab.bounding_box("Confirm change").y + 30.0 < tab.bounding_box(css("nav")).y
  bar = tab.bounding_box(css(".lane .proposed"))
  expect 90.0 < bar.x and bar.x + bar.width < 360.0
}

test "a smaller party is told whose names the passenger list leaves out" {
  tab = open_tab("/requests/4")
  for button in ["Change stay", "− Guest", "Confirm change"] { tab.click(button) }
  expect tab.has_text(css(".sheet .alert"), "the passenger list leaves out Al Moss.")
  tab.click("Edit")
  tab.type("Others in the party", "Al Moss")
  tab.click("Save")
  expect tab.count(css(".sheet .alert")) == 0
  tab.click("Boat")
  tab.click("Passengers on Wed 3 Mar, up")
  expect tab.texts(css("dialog tbody tr"))[2..]
    == ["3 June Hartley Jaçanã Birders, with three tripods.", "4 Al Moss Jaçanã"]
}

test "a note that's being typed can still be saved after another tab has changed the stay" {
  (first, second) = (open_tab("/requests/5"), open_tab("/requests/5"))
  first.click("Edit")
  first.type("Note", "Vegetarian")
  for button in ["Change stay", "+ Guest", "− Night", "Confirm change"] { second.click(button) }
  first.click("Save")
  expect first.has_text(css("dialog .alert"), "This has changed since you began")
  first.click("Save")
  expect first.texts(css(".note")) == ["Vegetarian"]
  expect standing(first) == "Accepted 7–9 Mar in Tucano, for $660."
}
