import test_tabs { BrowserTab, css, open_blank_tab, open_tab }

with test_tabs

fn restore_from(tab: BrowserTab, text: Str) {
  tab.add_file("copy.json", "application/json", text.bytes)
  tab.click("Restore a copy")
  tab.type("Restore a copy", "copy.json")
}

test "starting her own book leaves every screen empty, even after a reload" {
  tab = open_tab("/")
  tab.click("Start my own book")
  tab.click("Yes, replace it")
  expect tab.address() == "/lodge" and tab.value("Name of cabin 1") == "Arara"
  tab.visit("/")
  expect tab.is_visible("The river is quiet") and not tab.is_visible("Start my own book")
  tab.click("Calendar")
  expect tab.has_text(css("main"), "Nobody has asked to stay yet.")
  expect tab.texts(css(".stats dd:first-of-type")) == ["0 of 140", "$0", "$0", "$0"]
}

test "a downloaded copy can be restored in another browser, and that can be undone" {
  tab = open_tab("/")
  tab.click("Accept")
  tab.click("Lodge")
  tab.click("Download a copy")
  file = tab.downloads()[0]
  expect file.name == "lodge-book-2027-03-01.json"

  phone = open_tab("/lodge", browser: "phone")
  restore_from(phone, file.text())
  phone.click("Yes, replace it")
  expect phone.is_visible("Requests 4")
  phone.click("Undo")
  expect phone.is_visible("Requests 5")
}

test "a copy that puts two parties in one cabin is refused" {
  tab = open_tab("/lodge")
  saved = tab.stored(:local, "book") else ""
  restore_from(tab, saved.replace(`"cabin":2`, `"cabin":3`))
  expect tab.has_text(css(".toast"), "That file isn't a sound copy of a book.")
  expect tab.stored(:local, "book") == saved
}

test "a copy is refused if an offer in it lasts until its party sets out" {
  tab = open_tab("/lodge")
  saved = tab.stored(:local, "book") else ""

  // Luc Dubois has until 3 March, which is day 20,880, to answer an offer of 14 to 19 March.
  for last_day in [20_893, 20_891] {
    restore_from(tab, saved.replace("[1100,20880]", "[1100,{last_day}]"))
    expect tab.has_text(css(".toast"), "That file isn't a sound copy of a book.")
    expect tab.stored(:local, "book") == saved
    tab.reload()
  }

  restore_from(tab, saved.replace("[1100,20880]", "[1100,20890]"))
  tab.click("Yes, replace it")
  tab.visit("/requests/9")
  expect tab.is_visible("On offer until the end of Sat 13 Mar")
}

test "a damaged book isn't overwritten by the sample, and can be downloaded" {
  tab = open_blank_tab()
  tab.store(:local, "book", "half a bo")
  tab.visit("/")
  tab.click("Download the damaged book")
  expect tab.downloads()[0].text() == "half a bo"
  expect tab.stored(:local, "book") == "half a bo"
}

test "she's told if a verdict couldn't be saved" {
  tab = open_tab("/")
  tab.set_storage_full(true)
  tab.click("Accept")
  expect tab.has_text(css("#notices"), "save")
}
