import test_tabs { BrowserTab, css, open_tab }
import ./visits { queue, written_to }

with test_tabs

test "a verdict's reply can be copied or mailed, and waits until it's ticked off" {
  tab = open_tab("/")
  tab.click("Decline")
  tab.click("Copy")
  copied = tab.copied() else ""
  expect copied.starts_with("Dear Nora Bell,\n\nThank you for writing. We're sorry")
  link = tab.attribute("Open in mail", "href") else ""
  expect link.starts_with("mailto:nora.bell@example.com?subject=Your%20stay%20at%20Tr")
  expect link.contains("&body=Dear%20Nora%20Bell")

  tab.click("Replies 2")
  expect written_to(tab) == ["Luc Dubois", "Nora Bell"]
  tab.double_click(css(".reply:first-of-type button", text: "Mark as sent"))
  expect written_to(tab) == ["Nora Bell"]
  tab.click("Mark as sent")
  expect tab.is_visible("Everyone with a verdict has been told.")
}

test "a later verdict calls for another reply" {
  tab = open_tab("/requests/9")
  tab.click("Mark as sent")
  expect tab.is_visible("Sent") and tab.is_visible("Replies")
  tab.click("They said yes")
  expect tab.has_text(css(".letter"), "We're delighted to confirm") and tab.is_visible("Replies 1")
}

fn cancel_stay(address: Str) -> BrowserTab {
  tab = open_tab(address)
  tab.click("Cancel stay")
  tab.click("Yes, cancel it")
  tab
}

fn question(tab: BrowserTab) -> Text { tab.texts(css("dialog:not(:has(input))")).join("") }

test "a request only goes back to the queue with its cancellation unsent if she says yes" {
  tab = cancel_stay("/requests/6")
  before = tab.stored(:local, "book")
  tab.click("Back to the queue")
  expect question(tab)
    == "Put Jonas Weber back in the queue? Jonas Weber hasn't been told that their stay is canceled. The letter will be dropped. Keep the letter Yes, drop the letter"
  tab.click("Keep the letter")
  expect tab.is_visible("Canceled") and tab.stored(:local, "book") == before
  expect written_to(open_tab("/")) == ["Jonas Weber", "Luc Dubois"]

  tab.click("Back to the queue")
  tab.click("Yes, drop the letter")
  expect queue(tab).has("Jonas Weber") and written_to(open_tab("/")) == ["Luc Dubois"]
}

test "once a cancellation has been sent, its request goes back with no question" {
  tab = cancel_stay("/requests/6")
  tab.click("Mark as sent")
  tab.click("Back to the queue")
  expect question(tab) == "" and queue(tab).has("Jonas Weber")
}

test "Delete's question warns of a cancellation until it has been sent" {
  tab = cancel_stay("/requests/7")
  tab.click("Edit")
  tab.click("Delete")
  expect question(tab)
    == "Delete Giulia Rossi's request? Giulia Rossi hasn't been told that their stay is canceled. The letter will be dropped. Keep it Yes, delete it"
  tab.click("Keep it")
  expect written_to(open_tab("/")) == ["Giulia Rossi", "Luc Dubois"]

  tab.click("Cancel")
  for button in ["Mark as sent", "Edit", "Delete"] { tab.click(button) }
  expect question(tab) == "Delete Giulia Rossi's request? Keep it Yes, delete it"
}

test "one yes deletes a request whose cancellation is unsent" {
  tab = cancel_stay("/requests/7")
  for button in ["Edit", "Delete", "Yes, delete it"] { tab.click(button) }
  expect tab.count(css("dialog")) == 0 and written_to(open_tab("/")) == ["Luc Dubois"]
  tab.visit("/requests/7")
  expect tab.is_visible("That request isn't in the book")
}

test "a declined request gets no warning, though its reply is unsent" {
  tab = open_tab("/")
  for button in ["Decline", "Edit", "Delete"] { tab.click(button) }
  expect question(tab) == "Delete Nora Bell's request? Keep it Yes, delete it"
  for button in ["Keep it", "Cancel", "Back to the queue"] { tab.click(button) }
  expect question(tab) == "" and queue(tab).has("Nora Bell")
}

test "the warning about a cancellation closes when another tab deletes its request" {
  first = cancel_stay("/requests/8")
  second = open_tab("/requests/8")
  second.click("Back to the queue")
  expect question(second).contains("Grace Whitfield hasn't been told")
  for button in ["Edit", "Delete", "Yes, delete it"] { first.click(button) }
  expect question(second) == "" and second.is_visible("That request isn't in the book")
}

// Returns the tab, with the cancellation sent, and the book as it was before that.
fn cancel_and_tell_jonas() -> (BrowserTab, Text) {
  tab = cancel_stay("/requests/6")
  untold = tab.stored(:local, "book") else panic("the verdict is saved")
  tab.click("Mark as sent")
  (tab, untold)
}

test "she's warned even if the screen or the form has yet to hear that the letter is unsent" {
  (tab, untold) = cancel_and_tell_jonas()
  button = each("Back to the queue", "Delete")
  if button == "Delete" { tab.click("Edit") }
  tab.store(:local, "book", untold, is_heard: each(true, false))
  tab.click(button)
  expect question(tab).contains("Jonas Weber hasn't been told")
}

test "a yes to a question that had no warning doesn't drop a cancellation" {
  (tab, untold) = cancel_and_tell_jonas()
  tab.click("Edit")
  tab.click("Delete")
  tab.store(:local, "book", untold, is_heard: each(true, false))
  tab.click("Yes, delete it")
  expect tab.stored(:local, "book") == untold
  expect tab.has_text(css(".toast"), "That can't be done any more.")
}
