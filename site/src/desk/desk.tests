// A deed is only done to the request that it was meant for.
import test_tabs { BrowserTab, css, role }
import ../screens/errands { Errand, let_messages_go, open_for_errands }

with test_tabs

// Presses the button for as long as it's there, up to twice, and then gives up any form. Returns
// whether the button was there, and whether the page then said that the request had gone.
fn insist(tab: BrowserTab, button: Str) -> (Bool, Bool) {
  was_there = tab.is_visible(role(:button, button))
  for _ in 0..2 {
    if tab.count(css("dialog")) > 0 and tab.is_visible(role(:button, button)) { tab.click(button) }
  }

  is_told = tab.count(css(".toast, .alert"), showing: "This request has gone") > 0
  if tab.count(css("dialog")) > 0 { tab.click("Cancel") }
  (was_there, is_told)
}

test "no button acts on a request that has taken the place of the one on the screen" {
  set_time_limit(5m)
  tab = open_for_errands()
  hers = tab.stored(:local, "book") else ""
  strangers = hers.replace(`"party":{"name":"`, `"party":{"name":"Another `)
  for errand in Errand.all {
    if errand.request is none or errand == :add { continue }
    tab.store(:local, "book", hers)
    let_messages_go()
    button = errand.begin(tab)
    tab.store(:local, "book", strangers, is_heard: false)
    tab.click(button)
    (_, is_told) = insist(tab, button)
    expect tab.stored(:local, "book") == strangers and is_told
  }
}

test "once a request has gone, its question or form closes or says so, even if it comes back" {
  set_time_limit(5m)
  tab = open_for_errands()
  hers = tab.stored(:local, "book") else ""
  strangers = hers.replace(`"party":{"name":"`, `"party":{"name":"Another `)
  last = each(copy strangers, copy hers)
  for errand in [Errand.more_time, :cancel, :change_stay, :no_show, :correct, :delete] {
    tab.store(:local, "book", hers)
    let_messages_go()
    button = errand.begin(tab)
    tab.store(:local, "book", strangers)
    tab.store(:local, "book", last)
    (was_there, is_told) = insist(tab, button)
    expect tab.stored(:local, "book") == last and (is_told or not was_there)
  }
}
