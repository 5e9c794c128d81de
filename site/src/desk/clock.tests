// What happens at midnight.
import test_tabs { BrowserTab, css, open_blank_tab, open_tab, wait }
import ../screens/visits { open_at }

with test_tabs

test "yesterday's verdicts can't be undone" {
  tab = open_tab("/")
  tab.click("Accept")
  wait(14h)
  expect tab.is_enabled("Undo")
  wait(2h)
  expect tab.is_disabled("Undo")
}

test "today is the date where the owner is" {
  tab = open_blank_tab()
  tab.set_time_zone("Pacific/Honolulu")
  tab.visit("/")
  expect tab.texts(css(".days .today")) == ["Sun 28"]
}

// Opens the sample of 1 March half a minute before a later day of that month begins. The page next
// looks at the clock a minute later, so until then its screen is yesterday's.
fn open_on_the_eve(day_of_march: Int, address: Str) -> BrowserTab {
  open_at(day_of_march, -30s, address)
}

fn is_refused_after_midnight(tab: BrowserTab, button: Str) -> Bool {
  before = tab.stored(:local, "book")
  wait(40s)
  tab.click(button)
  tab.stored(:local, "book") == before
    and tab.count(css(".toast"), showing: "That can't be done any more.") == 1
}

test "yesterday's screen can't move a party on the day that it arrives" {
  tab = open_on_the_eve(3, "/requests/4")
  tab.click("Move to Samaúma")
  expect is_refused_after_midnight(tab, "Move to Tucano")
  expect tab.is_visible("3–10 Mar in Samaúma, for $2,310.")
}

test "yesterday's screen can't accept a party for today's boat" {
  expect is_refused_after_midnight(open_on_the_eve(3, "/requests/11"), "Accept")
}

test "yesterday's screen can't cancel a stay that has begun" {
  tab = open_on_the_eve(3, "/requests/4")
  tab.click("Cancel stay")
  expect is_refused_after_midnight(tab, "Yes, cancel it")
}

test "yesterday's screen can't take an offer that has expired" {
  expect is_refused_after_midnight(open_on_the_eve(4, "/requests/9"), "They said yes")
}

test "yesterday's screen can't undo a verdict that today's boat depends on" {
  tab = open_on_the_eve(3, "/requests/11")
  tab.click("Accept")
  wait(40s)
  tab.click("Undo")
  expect tab.is_visible("Accepted") and tab.is_disabled("Undo")
}

test "yesterday's screen can't redo a verdict that would change today's boat" {
  tab = open_on_the_eve(3, "/requests/11")
  tab.click("Accept")
  tab.click("Undo")
  wait(40s)
  tab.click("Redo")
  expect tab.is_visible("Requests 5") and tab.is_disabled("Redo")
}

test "an offer can be taken in its last minute" {
  tab = open_on_the_eve(4, "/requests/9")
  tab.click("They said yes")
  wait(2m)
  expect tab.is_visible("Accepted")
}

test "an expired offer's cabin can be given to another party, but not a minute early" {
  tab = open_on_the_eve(4, "/requests/10")
  tab.click("Edit")
  tab.type("Arrive", "2027-03-14")
  tab.type("Leave", "2027-03-19")
  tab.click("Save")
  expect not tab.is_visible("Arara 2 beds")
  wait(2m)
  tab.click("Arara 2 beds")
  tab.click("Accept")
  tab.reload()
  expect tab.is_visible("14–19 Mar in Arara, for $1,100.")
}
