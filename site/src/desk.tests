import json
import test_tabs { css, open_blank_tab, open_tab, wait }
import ./rules/days { Dates }
import ./rules/request { Party, Request }

with test_tabs

test "verdicts can be undone and redone, one at a time" {
  tab = open_tab("/")
  expect tab.is_disabled("Undo")
  tab.click("Accept")
  tab.click("Mark as sent")
  tab.click("Undo")
  expect tab.is_visible("Mark as sent")
  tab.press("ctrl+z")
  expect tab.is_visible("Accept") and tab.is_visible("Requests 5") and tab.is_disabled("Undo")
  tab.click("Redo")
  tab.reload()
  expect tab.is_visible("Accepted") and tab.is_visible("Requests 4")
}

test "undoing a change of settings puts the form back too" {
  tab = open_tab("/lodge")
  tab.type("Seats for guests", "12")
  tab.click("Save")
  tab.click("Undo")
  expect tab.value("Seats for guests") == "8" and tab.is_disabled("Save")
}

test "Undo doesn't erase another tab's work, even before it has been heard of" {
  (first, second) = (open_tab("/requests/10"), open_tab("/requests/11"))
  first.click("Decline")
  second.click("Accept")
  expect first.is_disabled("Undo") and first.is_visible("Requests 3")

  newer = second.stored(:local, "book") else panic("the verdict is saved")
  first.close()
  second.store(:local, "book", newer.replace("Ingrid Haugen", "Ingrid Berg"), is_heard: false)
  second.click("Undo")
  expect second.texts(css(".queue strong")) == ["Rosa Quispe", "Ingrid Berg", "Piet de Vries"]
}

test "yesterday's verdicts can't be undone" {
  tab = open_tab("/")
  tab.click("Accept")
  wait(14h)
  expect tab.is_enabled("Undo")
  wait(2h)
  expect tab.is_disabled("Undo")
}

test "today is the date where the owner is" {
  tab = open_blank_tab()
  tab.set_time_zone("Pacific/Honolulu")
  tab.visit("/")
  expect tab.texts(css(".days .today")) == ["Sun 28"]
}

// Every cabin changes hands every five days, from three years ago to a year ahead.
fn four_busy_years() -> Book {
  var busy = sample.empty_lodge()
  for turn in -219..73 {
    for cabin in 1..=5 {
      arrive = 20_878 + 5 * turn + cabin % 3
      wanted = Dates { arrive, leave: arrive + 3 }
      id = busy.add(Request { party: Party { name: "Guest" }, guests: 2, wanted, received: 19_000 })
      if turn < 67 {
        busy.decide(id, :accept(cabin), 19_000) catch _ { panic("these stays fit") }
      }
    }
  }

  busy
}

test "the page works with four busy years in the book" {
  set_time_limit(120s)
  tab = open_blank_tab()
  tab.store(:local, "book", json.encode(four_busy_years()))
  tab.visit("/")
  tab.click("Later →")
  tab.click("← Earlier")
  tab.click("Accept")
  expect tab.is_visible("Requests 29")
  tab.click("Calendar")
  expect tab.has_text(css("main"), "of 1,460")
  tab.click("Boat")
  expect tab.is_visible("Runs ahead")
}
