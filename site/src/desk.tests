import test_tabs { css, open_blank_tab, open_tab, wait }

with test_tabs

test "verdicts can be undone and redone, one at a time" {
  tab = open_tab("/")
  expect tab.is_disabled("Undo")
  tab.click("Accept")
  tab.click("Mark as sent")
  tab.click("Undo")
  expect tab.is_visible("Mark as sent")
  tab.press("ctrl+z")
  expect tab.is_visible("Accept") and tab.is_visible("Requests 5") and tab.is_disabled("Undo")
  tab.click("Redo")
  tab.reload()
  expect tab.is_visible("Accepted") and tab.is_visible("Requests 4")
}

test "undoing a change of settings puts the form back too" {
  tab = open_tab("/lodge")
  tab.type("Seats for guests", "12")
  tab.click("Save")
  tab.click("Undo")
  expect tab.value("Seats for guests") == "8" and tab.is_disabled("Save")
}

test "Undo doesn't erase another tab's work, even before it has been heard of" {
  (first, second) = (open_tab("/requests/10"), open_tab("/requests/11"))
  first.click("Decline")
  second.click("Accept")
  expect first.is_disabled("Undo") and first.is_visible("Requests 3")

  newer = second.stored(:local, "book") else panic("the verdict is saved")
  first.close()
  second.store(:local, "book", newer.replace("Ingrid Haugen", "Ingrid Berg"), is_heard: false)
  second.click("Undo")
  expect second.texts(css(".queue strong")) == ["Rosa Quispe", "Ingrid Berg", "Piet de Vries"]
}

test "yesterday's verdicts can't be undone" {
  tab = open_tab("/")
  tab.click("Accept")
  wait(14h)
  expect tab.is_enabled("Undo")
  wait(2h)
  expect tab.is_disabled("Undo")
}

test "today is the date where the owner is" {
  tab = open_blank_tab()
  tab.set_time_zone("Pacific/Honolulu")
  tab.visit("/")
  expect tab.texts(css(".days .today")) == ["Sun 28"]
}
