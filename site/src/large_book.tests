// The page with years of stays in its book.
import json
import test_tabs { css, open_blank_tab }
import ./rules/book { Book }
import ./rules/days { Dates }
import ./rules/request { Party, Request }
import ./sample { march_1 }

with test_tabs

// Every cabin changes hands every five days, from three years ago to a year ahead.
fn four_busy_years() -> Book {
  var busy = sample.empty_lodge()
  for turn in -219..73 {
    for cabin in 1..=5 {
      arrive = march_1 + 5 * turn + cabin % 3
      wanted = Dates { arrive, leave: arrive + 3 }
      id = busy.add(Request { party: Party { name: "Guest" }, guests: 2, wanted, received: 19_000 })
      if turn < 67 {
        busy.decide(id, :accept(cabin), 19_000) catch _ { panic("these stays fit") }
      }
    }
  }

  busy
}

test "the page works with four busy years in the book" {
  set_time_limit(120s)
  tab = open_blank_tab()
  tab.store(:local, "book", json.encode(four_busy_years()))
  tab.visit("/")
  tab.click("Later →")
  tab.click("← Earlier")
  tab.click("Accept")
  expect tab.is_visible("Requests 29")
  tab.click("Calendar")
  expect tab.has_text(css("main"), "of 1,460")
  tab.click("Boat")
  expect tab.is_visible("Runs ahead")
}

test "a stay can be changed, and that undone, with four busy years in the book" {
  set_time_limit(120s)
  tab = open_blank_tab()
  tab.store(:local, "book", json.encode(four_busy_years()))
  tab.visit("/requests/1101")
  for button in ["Change stay", "Later →", "− Guest", "Confirm change"] { tab.click(button) }
  expect tab.is_visible("8–11 Mar in Arara, for $330.")
  tab.click("Undo")
  expect tab.is_visible("7–10 Mar in Arara, for $660.")
}
