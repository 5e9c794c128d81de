import test_tabs { css, open_tab }

with test_tabs

test "a verdict's reply can be copied or mailed, and waits until it's ticked off" {
  tab = open_tab("/")
  tab.click("Decline")
  tab.click("Copy")
  copied = tab.copied() else ""
  expect copied.starts_with("Dear Nora Bell,\n\nThank you for writing. We're sorry")
  link = tab.attribute("Open in mail", "href") else ""
  expect link.starts_with("mailto:nora.bell@example.com?subject=Your%20stay%20at%20Tr")
  expect link.contains("&body=Dear%20Nora%20Bell")

  tab.click("Replies 2")
  expect tab.texts(css(".reply h2 a")) == ["Luc Dubois", "Nora Bell"]
  tab.double_click(css(".reply:first-of-type button", text: "Mark as sent"))
  expect tab.texts(css(".reply h2 a")) == ["Nora Bell"]
  tab.click("Mark as sent")
  expect tab.is_visible("Everyone with a verdict has been told.")
}

test "a later verdict calls for another reply" {
  tab = open_tab("/requests/9")
  tab.click("Mark as sent")
  expect tab.is_visible("Sent") and tab.is_visible("Replies")
  tab.click("They said yes")
  expect tab.has_text(css(".letter"), "We're delighted to confirm") and tab.is_visible("Replies 1")
}
