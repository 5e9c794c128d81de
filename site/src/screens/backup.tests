import test_tabs { BrowserTab, css, open_blank_tab, open_tab, wait }
import ./visits { queue }

with test_tabs

fn restore_from(tab: BrowserTab, text: Str) {
  tab.add_file("copy.json", "application/json", text.bytes)
  tab.click("Restore a copy")
  tab.type("Restore a copy", "copy.json")
}

test "starting her own book leaves every screen empty, even after a reload" {
  tab = open_tab("/")
  tab.click("Start my own book")
  tab.click("Yes, replace it")
  expect tab.address() == "/lodge" and tab.value("Name of cabin 1") == "Arara"
  tab.visit("/")
  expect tab.is_visible("The river is quiet") and not tab.is_visible("Start my own book")
  tab.click("Calendar")
  expect tab.has_text(css("main"), "Nobody has asked to stay yet.")
  expect tab.texts(css(".stats dd:first-of-type")) == ["0 of 140", "$0", "$0", "$0"]
}

test "clearing the guests keeps her own prices, boat and cabins" {
  tab = open_tab("/lodge")
  typed = [("Cost of one run", "300"), ("Seats for guests", "12"), ("Beds in cabin 1", "3")]
  for (field, value) in typed { tab.type(field, value) }
  tab.click("Save")
  tab.click("Clear all guests")
  tab.click("Yes, replace it")
  tab.reload()
  expect tab.is_visible("Requests")
  for (field, value) in typed { expect tab.value(field) == value }
}

test "a restored offer holds through its last day" {
  first = open_tab("/")
  saved = first.stored(:local, "book") else ""
  first.close()
  wait(48h)
  tab = open_tab("/lodge")
  restore_from(tab, saved.replace("Luc Dubois", "Luc Martin"))
  tab.click("Yes, replace it")
  tab.visit("/requests/9")
  expect tab.texts(css("h1")) == ["Luc Martin"]
  expect tab.is_visible("On offer until the end of Wed 3 Mar")
}

test "a downloaded copy can be restored in another browser, and that can be undone" {
  tab = open_tab("/")
  tab.click("Accept")
  tab.click("Lodge")
  tab.click("Download a copy")
  file = tab.downloads()[0]
  expect file.name == "lodge-book-2027-03-01.json"

  phone = open_tab("/lodge", browser: "phone")
  restore_from(phone, file.text())
  phone.click("Yes, replace it")
  expect phone.is_visible("Requests 4")
  phone.click("Undo")
  expect phone.is_visible("Requests 5")
}

test "a copy that puts two parties in one cabin is refused" {
  tab = open_tab("/lodge")
  saved = tab.stored(:local, "book") else ""
  restore_from(tab, saved.replace(`"cabin":2`, `"cabin":3`))
  expect tab.has_text(css(".toast"), "That file isn't a sound copy of a book.")
  expect tab.stored(:local, "book") == saved
}

test "a copy is refused if an offer in it lasts until its party sets out" {
  tab = open_tab("/lodge")
  saved = tab.stored(:local, "book") else ""

  // Luc Dubois has until 3 March, which is day 20,880, to answer an offer of 14 to 19 March.
  for last_day in [20_893, 20_891] {
    restore_from(tab, saved.replace("[1100,20880]", "[1100,{last_day}]"))
    expect tab.has_text(css(".toast"), "That file isn't a sound copy of a book.")
    expect tab.stored(:local, "book") == saved
    tab.reload()
  }

  restore_from(tab, saved.replace("[1100,20880]", "[1100,20890]"))
  tab.click("Yes, replace it")
  tab.visit("/requests/9")
  expect tab.is_visible("On offer until the end of Sat 13 Mar")
}

// The book, as it would be if its settings had been saved in 2052.
fn fitted_in_the_future(saved: Str) -> Text { saved.replace(`"fitted_on":0`, `"fitted_on":30000`) }

test "a copy can't put off the rules for seats and beds to a later day" {
  tab = open_tab("/lodge")
  saved = tab.stored(:local, "book") else ""
  for (sound, too_small) in [(`"seats":8`, `"seats":3`), (`"beds":5`, `"beds":4`)] {
    restore_from(tab, fitted_in_the_future(saved).replace(sound, too_small))
    expect tab.has_text(css(".toast"), "That file isn't a sound copy of a book.")
    expect tab.stored(:local, "book") == saved
    tab.reload()
  }
}

test "a copy from a device whose date was ahead is restored if everyone has room" {
  tab = open_tab("/lodge")
  saved = tab.stored(:local, "book") else ""
  restore_from(tab, fitted_in_the_future(saved).replace(`"seats":8`, `"seats":7`))
  tab.click("Yes, replace it")
  expect tab.value("Seats for guests") == "7"
  expect (tab.stored(:local, "book") else "").contains(`"fitted_on":20878`)
}

test "a saved book without enough seats is set aside, and kept until she replaces it" {
  tab = open_tab("/boat")
  sound = tab.stored(:local, "book") else ""
  overfull = fitted_in_the_future(sound).replace(`"seats":8`, `"seats":3`)
  tab.store(:local, "book", overfull)
  tab.reload()
  expect tab.has_text(css("main"), "The boat has no runs ahead.")
  expect tab.has_text(css(".alert"), "If today isn't 2027-03-01, correct this device's date.")
  tab.click("download that book")
  expect tab.downloads()[0].text() == overfull

  tab.visit("/")
  tab.click("New request")
  tab.type("Name", "Omar")
  tab.type("Arrive", "2027-03-19")
  tab.type("Leave", "2027-03-22")
  tab.click("Add to the queue")
  expect tab.texts(css("dialog .alert")) == ["Nothing can be saved while your book is set aside."]
  tab.click("Cancel")

  tab.click("Lodge")
  tab.type("Town", "Manaus")
  tab.click("Save")
  expect tab.texts(css("form .alert")) == ["Nothing can be saved while your book is set aside."]
  tab.click("Discard changes")
  expect tab.stored(:local, "book") == overfull

  restore_from(tab, sound)
  tab.click("Yes, replace it")
  expect tab.is_visible("Requests 5") and not tab.is_visible("download that book")
}

test "a book that's only set aside because the date is behind comes back when it's right" {
  tab = open_tab("/")
  saved = tab.stored(:local, "book") else ""

  // The last runs with seven guests are on 14 March, and the boat lost a seat on the day after.
  smaller = saved.replace(`"fitted_on":0`, `"fitted_on":20892`).replace(`"seats":8`, `"seats":6`)
  tab.close()
  wait(13 * 24h + 14h)
  later = open_blank_tab()
  later.store(:local, "book", smaller)
  later.visit("/boat")
  expect later.is_visible("download that book")
  wait(2h)
  expect not later.is_visible("download that book")
  expect later.texts(css("tbody tr"))
    == ["Fri 19 Mar Down to Tefé 07:00–11:00 4 of 6 Grace Whitfield List"]
}

// Her own lodge, whose boat is too small for the guests that it has today.
fn set_aside(saved: Str) -> Text {
  fitted_in_the_future(saved).replace(`"seats":8`, `"seats":3`).replace("Três Botos", "Her Own")
}

test "clearing the guests of a book that's set aside keeps its settings" {
  tab = open_tab("/lodge")
  tab.store(:local, "book", set_aside(tab.stored(:local, "book") else ""))
  tab.click("Clear all guests")
  tab.click("Yes, replace it")
  expect (tab.value("Name of the lodge"), tab.value("Seats for guests")) == ("Her Own Lodge", "3")
}

test "a downloaded copy is the book that's saved, even if that can't be shown" {
  tab = open_tab("/lodge")
  sound = tab.stored(:local, "book") else ""
  saved = each(copy sound, set_aside(sound), "half a bo")
  tab.store(:local, "book", saved)
  tab.click("Download a copy")
  expect tab.downloads()[0].text() == saved
}

test "however a book is replaced, Undo brings it back, even if it was set aside" {
  tab = open_tab("/lodge")
  sample = tab.stored(:local, "book") else ""
  saved = each(sample.replace("Tefé", "Manaus"), set_aside(sample))
  tab.store(:local, "book", saved)
  match each("Clear all guests", "Load the sample", "Restore a copy") {
    "Restore a copy" => restore_from(tab, sample)
    button => tab.click(button)
  }

  tab.click("Yes, replace it")
  replacement = tab.stored(:local, "book")
  tab.click("Undo")
  expect replacement != saved and tab.stored(:local, "book") == saved
  tab.click("Redo")
  expect tab.stored(:local, "book") == replacement
}

test "a damaged book isn't overwritten by the sample, and can be downloaded" {
  tab = open_blank_tab()
  tab.store(:local, "book", "half a bo")
  tab.visit("/")
  tab.click("Download the damaged book")
  expect tab.downloads()[0].text() == "half a bo"
  expect tab.stored(:local, "book") == "half a bo"

  tab.click("Lodge")
  tab.click("Load the sample")
  tab.click("Yes, replace it")
  expect tab.is_visible("Requests 5") and tab.stored(:local, "book.unread") == "half a bo"
}

test "she's told if a verdict couldn't be saved" {
  tab = open_tab("/")
  tab.set_storage_full(true)
  tab.click("Accept")
  expect tab.has_text(css(".alert"), "couldn't be saved")
  tab.click("download a copy")
  expect tab.downloads()[0].text().contains(`"accepted":660`)
  expect tab.downloads()[0].text() != tab.stored(:local, "book")
}

test "she's told for as long as there's work that a reload would lose" {
  tab = open_tab("/")
  saved = tab.stored(:local, "book")
  tab.set_storage_full(true)
  for button in ["Accept", "Mark as sent", "Undo", "Redo", "Move to Samaúma"] {
    tab.click(button)
    expect tab.stored(:local, "book") == saved and tab.has_text(css("body"), "couldn't be saved")

    // If the warning could be put away, it would have to come back.
    if tab.is_visible("Dismiss") { tab.click("Dismiss") }
    wait(1s)
  }

  tab.set_storage_full(false)
  tab.click("Move to Tucano")
  expect not tab.has_text(css("body"), "couldn't be saved")
  tab.reload()
  expect tab.is_visible("5–8 Mar in Tucano, for $660.") and tab.is_visible("Sent")
}

test "that warning is in view on a phone, from the foot of a long form" {
  tab = open_tab("/lodge")
  tab.resize(390, 800)
  tab.set_storage_full(true)
  tab.type("Beds in cabin 5", "6")
  tab.click("Save")
  (warning, bar) = (tab.bounding_box(css(".unsaved")), tab.bounding_box(css(".shell > header")))
  expect bar.y + bar.height <= warning.y < 100.0
}

test "work that couldn't be saved over a damaged book is what that warning downloads" {
  tab = open_blank_tab()
  tab.store(:local, "book", "half a bo")
  tab.visit("/lodge")
  tab.set_storage_full(true)
  tab.type("Town", "Manaus")
  tab.click("Save")
  tab.click("download a copy")
  expect tab.downloads()[0].text().contains("Manaus")
}

// Returns the tab that couldn't save Camila's acceptance, and another that has Nora open.
fn fail_to_save_camila() -> (BrowserTab, BrowserTab) {
  (first, second) = (open_tab("/requests/11"), open_tab("/requests/10"))
  first.set_storage_full(true)
  first.click("Accept")
  first.set_storage_full(false)
  (first, second)
}

fn has_moved_on(tab: BrowserTab) -> Bool {
  tab.count(css(".unsaved"), showing: "saved book has moved on") == 1
}

test "once another tab has saved, a tab with unsaved work changes nothing until it's reloaded" {
  set_time_limit(120s)
  (first, second) = fail_to_save_camila()
  expect not has_moved_on(first)
  for button in ["Accept", "Mark as sent"] { second.click(button) }
  theirs = second.stored(:local, "book")
  first.click("Undo")
  expect first.stored(:local, "book") == theirs
  expect has_moved_on(first) and first.has_text(css(".toast"), "The saved book has moved on")

  first.press("ctrl+z")
  first.click("Mark as sent")
  expect first.is_visible("Accepted") and not first.is_visible("Sent")
  for button in ["Lodge", "Load the sample", "Yes, replace it", "download a copy"] {
    first.click(button)
  }

  expect first.stored(:local, "book") == theirs and first.address() == "/lodge"
  expect first.downloads()[0].text().contains(`"status":{"accepted":1320},"is_reply_sent":false`)

  for tab in [first, second] {
    tab.visit("/requests/10")
    expect tab.is_visible("5–8 Mar in Tucano, for $660.") and tab.is_visible("Sent")
    expect queue(tab).has("Camila Souza") and not has_moved_on(tab)
  }

  first.visit("/requests/13")
  first.click("Accept")
  expect second.is_visible("Requests 3")
}

test "with no other tab saving, the next save that works keeps the unsaved work" {
  (first, second) = fail_to_save_camila()
  second.reload()
  first.click("Mark as sent")
  expect first.count(css(".unsaved")) == 0 and second.is_visible("Requests 4")
  first.reload()
  expect first.is_visible("Accepted") and first.is_visible("Sent")
}

test "a saved book that has only been removed hasn't moved on" {
  (tab, _) = fail_to_save_camila()
  tab.store(:local, "book", none)
  expect tab.has_text(css(".unsaved"), "Your changes couldn't be saved") and not has_moved_on(tab)
  tab.click("Mark as sent")
  expect tab.is_visible("Sent") and tab.count(css(".toast")) == 0
}

test "she's told that the saved book has moved on, even if her settings have a mistake too" {
  (first, second) = fail_to_save_camila()
  second.click("Accept")
  first.click("Lodge")
  first.type("Days to answer", "")
  first.click("Save")
  expect first.has_text(css("form .alert"), "The saved book has moved on")
}
