import test_tabs { BrowserTab, css, open_tab, role, wait }
import ./visits { open_at }

with test_tabs

fn start_request(tab: BrowserTab) {
  tab.click("New request")
  tab.type("Name", "  Omar Haddad ")
  tab.type("Arrive", "2027-03-19")
  tab.type("Leave", "2027-03-22")
}

fn advice(tab: BrowserTab) -> Text {
  tab.click("Add to the queue")
  tab.texts(css("dialog .alert")).join("")
}

test "a new request joins the end of the queue, once, and opens" {
  tab = open_tab("/")
  start_request(tab)
  tab.double_click("Add to the queue")
  expect tab.texts(css("h1")) == ["Omar Haddad"]
  expect tab.texts(css(".queue li"))[5..] == ["Omar Haddad +$140 2 guests · 19–22 Mar 2 extra runs"]
}

test "each mistake is explained, and nothing is added" {
  tab = open_tab("/")
  tab.click("New request")
  expect advice(tab) == "Give the guest's name."
  tab.type("Name", "Omar")
  expect advice(tab) == "Give both dates."
  tab.type("Arrive", "2027-03-19")
  tab.type("Leave", "2027-03-19")
  expect advice(tab) == "They have to leave after the day that they arrive."
  tab.type("Leave", "2028-03-22")
  expect advice(tab) == "Check the months and years. A stay can last 90 nights at most."
  tab.type("Others in the party", "Lina\n\nSami")
  expect advice(tab) == "That's 3 names for a party of 2."
  tab.type("Guests", "0")
  expect advice(tab) == "Give a number of guests from 1 to 99."
  tab.type("Email", "omar")
  expect advice(tab) == "That doesn't look like an email address."
  tab.click("Cancel")
  expect tab.count(css(".queue li")) == 5
}

test "a corrected request is weighed afresh" {
  tab = open_tab("/")
  tab.click("Later →")
  tab.click("Edit")
  tab.type("Arrive", "2027-03-03")
  tab.type("Leave", "2027-03-07")
  tab.click("Save")
  expect tab.texts(css(".option[aria-pressed=true]")) == ["As asked 3–7 Mar +$880 no extra runs"]
}

test "an accepted party can be renamed, but its dates are fixed" {
  tab = open_tab("/requests/5")
  tab.click("Edit")
  expect tab.is_disabled("Arrive") and tab.is_disabled("Guests") and not tab.is_visible("Delete")
  tab.type("Name", "Yuki Sato")
  tab.click("Save")
  expect tab.texts(css(".bar.highlighted")) == ["Yuki Sato 2"]
}

test "a request can be deleted" {
  tab = open_tab(each("/", "/requests/10"))
  tab.click("Edit")
  tab.click("Delete")
  tab.click("Yes, delete it")
  expect tab.texts(css("h1")) == ["Camila Souza"]
  expect tab.count(css("dialog")) == 0
}

test "a form that was open doesn't erase what another tab has saved, unless she says so" {
  (first, second) = (open_tab("/requests/3"), open_tab("/requests/3"))
  first.click("Edit")
  second.click("Edit")
  second.type("Note", "Ada's insulin has to be kept cold.")
  second.click("Save")
  first.type("Name", "Ada Obi")
  first.click("Save")
  expect second.texts(css(".note")) == ["Ada's insulin has to be kept cold."]
  expect first.has_text(css("dialog .alert"), "This has changed since you began")

  first.click("Save")
  expect second.texts(css("h1")) == ["Ada Obi"] and first.count(css("dialog")) == 0
}

test "a form stays on its request when an expired offer takes the head of the queue" {
  tab = open_at(3, 23h + 58m, "/")
  tab.click("Edit")
  tab.type("Note", "Nora has a nut allergy.")
  wait(3m)
  tab.click("Save")
  tab.visit("/requests/10")
  expect tab.texts(css(".note")) == ["Nora has a nut allergy."]
}

test "Escape asks before it throws away what has been typed" {
  tab = open_tab("/")
  tab.click("New request")
  tab.press("escape")
  expect tab.count(css("dialog")) == 0

  start_request(tab)
  tab.press("escape")
  tab.click("Keep typing")
  for _ in 0..4 { tab.press("escape") }
  expect tab.is_visible("Add to the queue") and tab.value("Arrive") == "2027-03-19"
  tab.press("escape")
  tab.click("Yes, discard it")
  expect tab.count(css("dialog")) == 0 and tab.count(css(".queue li")) == 5
}

fn add_for_20_to_23_march(tab: BrowserTab, name: Str) {
  tab.click("New request")
  for (field, value) in [("Name", name), ("Arrive", "2027-03-20"), ("Leave", "2027-03-23")] {
    tab.type(field, value)
  }

  tab.click("Add to the queue")
}

fn click_if_there(tab: BrowserTab, button: Str) {
  if tab.is_visible(role(:button, button)) { tab.click(button) }
}

// Even a second Ann, who asks for just the same, is another request.
test "nothing in a question or a form about Ann changes the request that takes her number" {
  set_time_limit(120s)
  first = open_tab("/")
  add_for_20_to_23_march(first, "Ann")
  second = open_tab(first.address())
  for button in ["Edit", "Delete"] { second.click(button) }
  first.click("Undo")
  add_for_20_to_23_march(first, each("Bo", "Ann"))
  theirs = first.stored(:local, "book")

  for button in ["Yes, delete it", "Save", "Save", "Delete", "Yes, delete it"] {
    click_if_there(second, button)
    expect second.stored(:local, "book") == theirs
  }

  expect second.texts(css("dialog .alert"))
    == ["That can't be done any more. This request has gone from the book."]
}

test "a yes to canceling Ann's stay doesn't cancel the one that takes its number" {
  first = open_tab("/")
  add_for_20_to_23_march(first, "Ann")
  first.click("Accept")
  second = open_tab(first.address())
  second.click("Cancel stay")
  for _ in 0..2 { first.click("Undo") }
  add_for_20_to_23_march(first, "Bo")
  first.click("Accept")
  click_if_there(second, "Yes, cancel it")
  expect first.texts(css("h1")) == ["Bo"] and first.is_visible("Accepted")
}
