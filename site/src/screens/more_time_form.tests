// Luc Dubois is request 9. He has an offer of 14–19 March in Arara, for $1,100, until 3 March.
import test_tabs { BrowserTab, css, open_tab, wait }
import ./visits { letter_to, open_at, queue, standing, timetable }

with test_tabs

fn try_day(tab: BrowserTab, date: Str) {
  tab.type("New last day", date)
  tab.click("Give more time")
}

fn give_until(tab: BrowserTab, day_of_march: Int) {
  tab.click("More time")
  try_day(tab, "2027-03-{day_of_march.zero_pad(2)}")
}

fn refusal(tab: BrowserTab) -> Text { tab.texts(css("dialog .alert")).join("") }

fn on_offer_until(day: Str, cabin: Str = "Arara") -> Text {
  "On offer until the end of {day} 14–19 Mar in {cabin}, for $1,100. They had asked for 15–20 Mar."
}

test "more time keeps the offer and writes its letter again, and can be undone and redone" {
  tab = open_tab("/requests/9")
  tab.click("Mark as sent")
  give_until(tab, 8)
  expect standing(tab) == on_offer_until("Mon 8 Mar") and tab.count(css("dialog")) == 0
  expect letter_to(tab, "Luc").contains("until the end of 8 March.")
  tab.click("Undo")
  expect tab.is_visible("Everyone with a verdict has been told.")
  tab.back()
  expect standing(tab) == on_offer_until("Wed 3 Mar")
  tab.click("Redo")
  expect standing(tab) == on_offer_until("Mon 8 Mar")
  expect letter_to(tab, "Luc").contains("until the end of 8 March.")
  expect tab.browser_messages().is_empty()
}

test "it can be given twice, and the offer lasts until the end of the later day" {
  set_time_limit(120s)
  first = open_tab("/requests/9")
  for day in [5, 8] { give_until(first, day) }
  expect letter_to(first, "Luc").contains("until the end of 8 March.")
  first.close()

  tab = open_at(8, 23h + 59m, "/requests/9")
  if each(true, false) {
    tab.click("They said yes")
    expect standing(tab) == "Accepted 14–19 Mar in Arara, for $1,100."
  } else {
    wait(2m)
    expect queue(tab).has("Luc Dubois")
    expect tab.is_visible("Your offer expired after Mon 8 Mar, and its places are free again.")
  }
}

test "a day that won't do is refused with the reason, and backing out changes nothing" {
  tab = open_tab("/requests/9")
  before = tab.stored(:local, "book")
  tab.click("More time")
  (past, no_later, too_late) = (
    "That day has passed. Today is Mon 1 Mar.",
    "The offer already lasts until the end of Wed 3 Mar. Give a later day.",
    "They'd set out on Sun 14 Mar, so the offer can't last beyond Sat 13 Mar.",
  )

  for (date, reason) in [
    ("", "Give the new last day in full."),
    ("0027-03-08", "Give the new last day in full."),  // A field takes this year for half typed.
    ("2027-02-28", past),
    ("1027-03-08", past),
    ("2027-03-02", no_later),
    ("2027-03-03", no_later),
    ("2027-03-14", too_late),
    ("9999-03-08", too_late),
  ] {
    try_day(tab, date)
    expect refusal(tab) == reason
  }

  tab.type("New last day", "2027-03-08")
  expect refusal(tab) == ""
  tab.click("Cancel")
  expect standing(tab) == on_offer_until("Wed 3 Mar")
  expect tab.stored(:local, "book") == before and tab.is_disabled("Undo")
}

fn run_up_on_14_march(tab: BrowserTab) -> Text {
  timetable(tab).first_where(row => row.starts_with("Sun 14 Mar Up")) else ""
}

test "an expired offer opens again at its own price and currency, and Undo expires it again" {
  first = open_tab("/lodge")
  first.type("A night, per guest", "150")
  first.type("Currency", "Brazilian reais")
  first.click("Save")
  first.close()

  // His is the oldest request, so it's the one that's open.
  tab = open_at(5, 9h, "/")
  expect tab.is_visible("It was for 2 guests, 14–19 Mar in Arara, at $1,100.")
  tab.click("More time")
  expect tab.is_visible("They'd have Arara again. That means no extra runs.")
  try_day(tab, "2027-03-09")
  expect standing(tab) == on_offer_until("Tue 9 Mar") and not queue(tab).has("Luc Dubois")
  expect letter_to(tab, "Luc").contains("come to $1,100.")
  expect run_up_on_14_march(tab)
    == "Sun 14 Mar Up to the lodge 12:00–17:00 6 of 8 Grace Whitfield and Luc Dubois 2 on offer List"

  tab.click("Undo")
  expect run_up_on_14_march(tab)
    == "Sun 14 Mar Up to the lodge 12:00–17:00 4 of 8 Grace Whitfield List"
  tab.visit("/requests/9")
  expect queue(tab).has("Luc Dubois")
  expect tab.is_visible("Your offer expired after Wed 3 Mar, and its places are free again.")
  expect tab.browser_messages().is_empty()
}

test "an expired offer can have until today, and more again in a restored copy" {
  first = open_at(5, 9h, "/requests/9")
  give_until(first, 4)
  expect refusal(first) == "That day has passed. Today is Fri 5 Mar."
  try_day(first, "2027-03-05")
  expect standing(first) == on_offer_until("Fri 5 Mar")
  first.close()

  wait(24h)
  tab = open_tab("/lodge")
  tab.click("Download a copy")
  tab.add_file("copy.json", "application/json", tab.downloads()[0].text().bytes)
  for button in ["Requests 6", "Start my own book", "Yes, replace it", "Restore a copy"] {
    tab.click(button)
  }

  tab.type("Restore a copy", "copy.json")
  tab.click("Yes, replace it")
  tab.visit("/requests/9")
  give_until(tab, 7)
  expect standing(tab) == on_offer_until("Sun 7 Mar")
}

test "the new last day is in the guest's language" {
  tab = open_tab("/requests/11")
  for button in ["Later →", "Later →", "Later →", "Later →", "− Night", "Tucano 4 beds"] {
    tab.click(button)
  }

  tab.click("Offer 7–10 Mar")
  expect standing(tab)
    .starts_with("On offer until the end of Thu 4 Mar 7–10 Mar in Tucano, for $990.")
  give_until(tab, 5)
  expect letter_to(tab, "Camila").contains("até o fim do dia 5 de março.")
}

test "there's no more time without an offer, or after a verdict" {
  tab = open_tab("/requests/9")
  expect tab.is_visible("More time")
  for id in [10, 8] {
    tab.visit("/requests/{id}")
    expect not tab.is_visible("More time")
  }

  tab.visit("/requests/9")
  tab.click("They said no")
  expect not tab.is_visible("More time")
  tab.click("Undo")
  tab.close()

  later = open_at(5, 9h, "/requests/9")
  expect later.is_visible("More time")
  for button in ["Decline", "Back to the queue"] {
    later.click(button)
    expect not later.is_visible("More time")
  }
}

// Returns a tab on 5 March in which Nora Bell's party has been accepted for Luc's dates.
fn give_his_dates_to_nora(guests: Int) -> BrowserTab {
  tab = open_at(5, 9h, "/requests/10")
  tab.click("Edit")
  for (field, value) in [
    ("Guests", "{guests}"),
    ("Arrive", "2027-03-14"),
    ("Leave", "2027-03-19"),
  ] {
    tab.type(field, value)
  }

  tab.click("Save")
  tab.click(if guests <= 2 { "Arara 2 beds" } else { "Jaçanã 3 beds" })
  tab.click("Accept")
  tab.visit("/requests/9")
  tab
}

test "she's told which cabin an expired offer would get if its own has gone" {
  tab = give_his_dates_to_nora(2)
  tab.click("More time")
  expect tab.has_text(css("dialog"), "They'd have Boto, since their own cabin can't be had.")
  try_day(tab, "2027-03-09")
  expect standing(tab) == on_offer_until("Tue 9 Mar", cabin: "Boto")
}

test "she's told of the runs that an expired offer would need, once its company has gone" {
  tab = open_at(5, 9h, "/requests/8")
  for button in ["Cancel stay", "Yes, cancel it"] { tab.click(button) }
  tab.visit("/requests/9")
  tab.click("More time")
  expect tab.is_visible("They'd have Arara again. That means 2 extra runs.")
}

fn expect_refused_whatever_the_day(tab: BrowserTab, reason: Str) {
  before = tab.stored(:local, "book")
  tab.click("More time")
  expect refusal(tab) == reason
  try_day(tab, "2027-03-13")
  expect refusal(tab) == reason and tab.stored(:local, "book") == before
}

test "an expired offer whose seats have gone is refused" {
  expect_refused_whatever_the_day(
    give_his_dates_to_nora(3),
    "The boat up on Sun 14 Mar has only 1 seat left.",
  )
}

test "an expired offer whose first day has come is refused" {
  expect_refused_whatever_the_day(
    open_at(14, 1h, "/requests/9"),
    "It's too late for these dates. Tomorrow's boat is the first that can be booked.",
  )
}

test "an expired offer whose request is now for more guests is refused" {
  tab = open_at(5, 9h, "/requests/9")
  tab.click("Edit")
  tab.type("Guests", "3")
  tab.click("Save")
  expect_refused_whatever_the_day(
    tab,
    "The offer was for 2 guests, and the request is now for 3. Make a new offer, or put the number back under Edit.",
  )
}

test "the day that's typed outlasts the offer's expiry, and Escape asks before it goes" {
  tab = open_at(3, 23h + 59m, "/requests/9")
  tab.click("More time")
  tab.type("New last day", "2027-03-08")
  wait(2m)
  expect tab.has_text(css("dialog"), "Its last day was Wed 3 Mar.")
  tab.press("escape")
  tab.click("Keep typing")
  tab.click("Give more time")
  expect standing(tab) == on_offer_until("Mon 8 Mar")
}

test "another tab's change to the offer is only replaced once she has been told of it" {
  (first, second) = (open_tab("/requests/9"), open_tab("/requests/9"))
  first.click("More time")
  give_until(second, 5)
  try_day(first, "2027-03-08")
  expect refusal(first).starts_with("This has changed since you began")
  expect first.has_text(css("dialog"), "Its last day is Fri 5 Mar.")
  expect standing(second) == on_offer_until("Fri 5 Mar")
  first.click("Give more time")
  expect standing(second) == on_offer_until("Mon 8 Mar")
}

test "more time doesn't take back another tab's verdict, or bring back a request that it deleted" {
  (first, second) = (open_at(5, 9h, "/"), open_tab("/"))
  first.click("More time")
  for button in each(
    ["Edit", "Delete", "Yes, delete it"],
    ["Decline", "Back to the queue", "Accept"],
  ) {
    second.click(button)
  }

  theirs = second.stored(:local, "book")
  try_day(first, "2027-03-08")
  expect refusal(first).starts_with("That can't be done any more.")
  expect first.stored(:local, "book") == theirs
}

test "an offer that had expired in an older book has no more time, and its request opens" {
  tab = open_at(5, 9h, "/requests/10")
  tab.click("Decline")
  saved = tab.stored(:local, "book") else ""
  remembered = `,"expired_offer":{"stay":{"guests":2,"cabin":1,"dates":{"arrive":20891,`
    + `"leave":20896}},"price":1100,"currency":"usd","until":20880}`
  tab.store(:local, "book", saved.replace(remembered, ""))
  tab.visit("/requests/9")
  expect tab.texts(css(".expired"))
    == ["Your offer expired after Wed 3 Mar, and its places are free again."]
  expect tab.is_enabled("Accept")
}

test "more time fits a phone, with its button and its form in view" {
  tab = open_at(each(2, 5), 9h, "/requests/9")
  tab.resize(360, 640)
  button = tab.bounding_box("More time")
  expect button.y + button.height < 450.0 and not tab.overflows_horizontally(css("html"))
  give_until(tab, 14)
  form = tab.bounding_box(css("dialog"))
  expect 0.0 <= form.x and form.x + form.width <= 360.0 and form.y + form.height <= 640.0
  try_day(tab, "2027-03-13")
  expect standing(tab) == on_offer_until("Sat 13 Mar")
}
