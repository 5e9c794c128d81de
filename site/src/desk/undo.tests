// Undo and Redo: what they say, their keys, and when it's too late for them.
import json
import test_tabs { BrowserTab, css, open_tab, wait }
import ../sample { march_1 }
import ../screens/errands { Errand, let_messages_go, open_for_errands, take_step }
import ../screens/visits { open_at, queue }

with test_tabs

test "verdicts can be undone and redone, one at a time" {
  tab = open_tab("/")
  expect tab.is_disabled("Undo")
  tab.click("Accept")
  tab.click("Mark as sent")
  tab.click("Undo")
  expect tab.is_visible("Mark as sent")
  tab.press("ctrl+z")
  expect tab.is_visible("Accept") and tab.is_visible("Requests 5") and tab.is_disabled("Undo")
  tab.click("Redo")
  tab.reload()
  expect tab.is_visible("Accepted") and tab.is_visible("Requests 4")
}

// The newest is first.
fn messages(tab: BrowserTab) -> List<Text> {
  tab.texts(css(".toast")).map(text => text.replace(" ×", ""))
}

test "Ctrl+Z on another request says whose verdict it took back, and so does Redo" {
  tab = open_tab("/requests/11")
  for button in ["Accept", "Next request", "Later →"] { tab.click(button) }
  tab.press("ctrl+z")
  expect queue(tab).has("Camila Souza")
  expect messages(tab)[0] == "Camila Souza's acceptance was undone."
  tab.click("Redo")
  expect not queue(tab).has("Camila Souza")
  expect messages(tab)[0] == "Camila Souza's acceptance was redone."
}

test "Ctrl+Z leaves the book alone while the Lodge form has unsaved changes" {
  tab = open_tab("/requests/11")
  for button in ["Accept", "Lodge", "Remove cabin 5"] { tab.click(button) }
  tab.press("ctrl+z")
  expect tab.is_visible("Requests 4")
  tab.click("Discard changes")
  tab.type("Currency", "Euros")
  tab.press_in("Currency", "ctrl+z")
  expect tab.is_visible("Requests 4") and tab.value("Currency") == "eur"
}

table what_was_done(errand: Errand) -> Str {
  :accept        => "Nora Bell's acceptance"
  :already_here  => "Recording Camila Souza as already here"
  :offer         => "The offer to Nora Bell"
  :decline       => "Declining Rosa Quispe's request"
  :offer_taken   => "Luc Dubois's yes to the offer"
  :offer_refused => "Luc Dubois's no to the offer"
  :more_time     => "Giving Luc Dubois more time"
  :mark_sent     => "Marking Luc Dubois's letter as sent"
  :cancel        => "Canceling Yuki Tanaka's stay"
  :reopen        => "Putting Piet de Vries back in the queue"
  :move          => "Yuki Tanaka's move to Tucano"
  :change_stay   => "The change to Yuki Tanaka's stay"
  :no_show       => "Marking Ada Okafor as a no-show"
  :add           => "Adding Ann's request"
  :correct       => "The edit to Ingrid Haugen's request"
  :delete        => "Deleting Ingrid Haugen's request"
  :settings      => "The change to the lodge's settings"
  :clear         => "Clearing all guests"
  :sample        => "Loading the sample"
  :restore       => "Restoring a copy"
}

// The step below each errand is Piet's, so a message that's one step out would show.
test "every Undo and Redo says what it took back or repeated" {
  set_time_limit(5m)
  tab = open_for_errands()
  by_keys = each(false, true)
  for errand in Errand.all {
    errand.run(tab)
    tab.click("Boat")
    (own, piets) = (what_was_done(errand), "Declining Piet de Vries's request")
    for (button, message) in [
      ("Undo", "{own} was undone."),
      ("Undo", "{piets} was undone."),
      ("Redo", "{piets} was redone."),
      ("Redo", "{own} was redone."),
      ("Undo", "{own} was undone."),
    ] {
      let_messages_go()
      keys = if button == "Undo" { "ctrl+z" } else { "ctrl+shift+z" }
      if by_keys { tab.press(keys) } else { tab.click(button) }
      expect messages(tab) == [message]
    }
  }
}

test "an Undo's message is clear of the verdict's buttons, on any screen" {
  tab = open_tab("/requests/11")
  for button in ["Accept", "Undo"] { tab.click(button) }
  for (width, height) in [(1280, 800), (1280, 900), (800, 700), (390, 800)] {
    tab.resize(width, height)
    message = tab.bounding_box(css(".toast"))
    expect not tab.bounding_boxes(css(".verdict button")).any(button => button.overlaps(message))
  }
}

test "the Undo of a new name gives both names" {
  tab = open_tab("/")
  for step in ["Edit", "Name=Nora Hill", "Save", "Undo"] { take_step(tab, step) }
  expect messages(tab)[0] == "The edit that changed Nora Bell's request to Nora Hill's was undone."
}

test "the keys wait for any change in the Lodge form to be discarded or left behind" {
  tab = open_tab("/requests/11")
  for button in ["Accept", "Mark as sent", "Undo", "Lodge"] { tab.click(button) }
  before = tab.stored(:local, "book")
  take_step(tab, each("Remove cabin 5", "Add a cabin", "Currency=Euros", "Town=Manaus"))
  tab.focus("Download a copy")
  for keys in ["ctrl+z", "ctrl+shift+z"] {
    tab.press(keys)
    expect tab.stored(:local, "book") == before
  }

  // Loading the sample leaves the screen. The simulated browser won't agree to leave by a link.
  if each(true, false) { tab.click("Discard changes") } else { Errand.sample.run(tab) }
  latest = tab.stored(:local, "book")
  tab.press("ctrl+z")
  expect tab.stored(:local, "book") != latest
}

test "undoing a change of settings puts the form back too" {
  tab = open_tab("/lodge")
  tab.type("Seats for guests", "12")
  tab.click("Save")
  tab.click("Undo")
  expect tab.value("Seats for guests") == "8" and tab.is_disabled("Save")
}

test "Undo takes back the last 50 changes, and no more" {
  set_time_limit(120s)
  tab = open_tab("/lodge")
  for rate in 111..=161 {
    tab.type("A night, per guest", "{rate}")
    tab.click("Save")
  }

  for _ in 0..50 { tab.click("Undo") }
  expect tab.is_disabled("Undo") and tab.value("A night, per guest") == "111"
}

// On Wednesday 3 March the boat was to go down from 07:00 to 11:00, and up from 12:00 to 17:00.
fn put_off_wednesdays_runs_at_6_30() -> BrowserTab {
  tab = open_at(3, 6h + 30m, "/lodge")
  tab.type("Leaves the lodge", "08:00")
  tab.type("Reaches town", "12:30")
  tab.type("Leaves town", "13:00")
  tab.type("Reaches the lodge", "18:00")
  tab.click("Save")
  tab.click("Boat")
  tab
}

fn has_hours(tab: BrowserTab, down: Str, up: Str) -> Bool {
  rows = tab.texts(css("tbody tr"))
  rows[0].starts_with("Wed 3 Mar Down to Tefé {down} ")
    and rows[1].starts_with("Wed 3 Mar Up to the lodge {up} ")
}

test "Undo doesn't retime a run until the old hours and the new are both over" {
  set_time_limit(120s)
  tab = put_off_wednesdays_runs_at_6_30()
  before = tab.stored(:local, "book")
  wait(2h + 30m)
  if each(true, false) { tab.click("Undo") } else { tab.press("ctrl+z") }
  expect has_hours(tab, "08:00–12:30", "13:00–18:00")
  expect tab.has_text(
    css(".toast"),
    "That can't be undone now. Today's run down is at 08:00–12:30, and it's too late to move it to 07:00–11:00. Try again once the old hours and the new are both over.",
  )
  expect tab.stored(:local, "book") == before and tab.is_visible("Replies 9")
  expect tab.is_disabled("Redo")

  wait(8h + 59m)
  tab.click("Undo")
  expect tab.has_text(css(".toast"), "Today's run up is at 13:00–18:00, and it's too late")
  expect tab.stored(:local, "book") == before

  wait(1m)
  tab.click("Undo")
  expect has_hours(tab, "07:00–11:00", "12:00–17:00") and tab.is_visible("Replies 1")
}

test "Redo doesn't retime a run that has left, but can once the day's runs are over" {
  set_time_limit(120s)
  tab = put_off_wednesdays_runs_at_6_30()
  wait(15m)
  tab.click("Undo")
  expect has_hours(tab, "07:00–11:00", "12:00–17:00")

  wait(45m)
  tab.click("Redo")
  expect has_hours(tab, "07:00–11:00", "12:00–17:00") and tab.is_disabled("Undo")
  expect tab.has_text(
    css(".toast"),
    "That can't be redone now. Today's run down is at 07:00–11:00, and it's too late to move it to 08:00–12:30.",
  )

  wait(10h + 30m)
  tab.click("Redo")
  expect has_hours(tab, "08:00–12:30", "13:00–18:00")
}

// The boat takes the last party down on the morning of 19 March, and could come back up at noon.
fn record_nora_as_here_at_11_30() -> BrowserTab {
  tab = open_at(19, 11h + 30m, "/requests/10")
  tab.click("Edit")
  tab.type("Arrive", "2027-03-17")
  tab.type("Leave", "2027-03-20")
  tab.click("Save")
  tab.click("They're already here")
  tab
}

test "Redo doesn't record a party as here once it's too late to fetch the boat" {
  tab = record_nora_as_here_at_11_30()
  tab.click("Undo")
  wait(1h)
  tab.click("Redo")
  expect queue(tab).has("Nora Bell") and tab.is_enabled("Redo")
  expect tab.has_text(css(".toast"), "That can't be redone now. The boat is in town,")
  tab.click("Boat")
  expect tab.texts(css("tbody tr"))
    == ["Fri 19 Mar Down to Tefé 07:00–11:00 4 of 8 Grace Whitfield List"]
}

test "Redo records that party until the boat would have to leave, and Undo works even after" {
  tab = record_nora_as_here_at_11_30()
  tab.click("Undo")
  wait(29m)
  tab.click("Redo")
  expect tab.is_visible("Accepted") and tab.is_visible("17–20 Mar in Arara, for $660.")
  wait(31m)
  tab.click("Undo")
  expect queue(tab).has("Nora Bell")
}

test "a verdict can be undone and redone while the boat is on the river" {
  tab = open_at(3, 6h + 30m, "/requests/13")
  tab.click("Accept")
  wait(2h + 30m)
  tab.click("Undo")
  expect queue(tab).has("Ingrid Haugen")
  tab.click("Redo")
  expect tab.is_visible("Accepted")
  expect messages(tab)
    == ["Ingrid Haugen's acceptance was redone.", "Ingrid Haugen's acceptance was undone."]
}

test "a whole book comes and goes at any hour, but the step before it still has to wait" {
  set_time_limit(120s)
  tab = put_off_wednesdays_runs_at_6_30()
  hers = tab.stored(:local, "book")
  tab.click("Lodge")
  match each("Clear all guests", "Load the sample", "Restore a copy") {
    "Restore a copy" => {
      tab.add_file("copy.json", "application/json", json.encode(sample.busy_lodge(march_1)).bytes)
      tab.click("Restore a copy")
      tab.type("Restore a copy", "copy.json")
    }
    button => tab.click(button)
  }

  tab.click("Yes, replace it")
  replacement = tab.stored(:local, "book")
  wait(2h + 30m)
  tab.click("Undo")
  expect replacement != hers and tab.stored(:local, "book") == hers
  tab.click("Undo")
  expect tab.stored(:local, "book") == hers
  expect tab.has_text(css(".toast"), "That can't be undone now.")
  tab.click("Redo")
  expect tab.stored(:local, "book") == replacement
}
