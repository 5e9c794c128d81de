import test_tabs { BrowserTab, css, open_tab, wait }
import ./visits { letter_to, open_at, queue, standing, timetable }

with test_tabs

test "an accepted party gets the chosen cabin, leaves the queue and is remembered" {
  tab = open_tab("/")
  tab.click("Samaúma 5 beds")
  tab.click("Accept")
  tab.reload()
  expect standing(tab) == "Accepted 5–8 Mar in Samaúma, for $660."
  expect queue(tab) == ["Camila Souza", "Rosa Quispe", "Ingrid Haugen", "Piet de Vries"]
  tab.click("Next request")
  expect tab.texts(css("h1")) == ["Camila Souza"]
}

test "a double click gives one verdict" {
  tab = open_tab("/")
  tab.double_click("Decline")
  expect standing(tab) == "Declined They had asked for 5–8 Mar."
  expect queue(tab).size == 4
  tab.double_click("Back to the queue")
  expect queue(tab).size == 5
}

test "a request that can't be met can't be accepted" {
  tab = open_tab("/requests/12")
  expect tab.is_disabled("Accept")
}

test "an offer becomes a stay if they say yes, and frees its places if they say no" {
  tab = open_tab("/")
  tab.click(css(".option", showing: "7–10 Mar"))
  tab.click("Offer 7–10 Mar")
  expect standing(tab)
    == "On offer until the end of Thu 4 Mar 7–10 Mar in Boto, for $660. They had asked for 5–8 Mar."
  tab.click("They said no")
  expect queue(tab).size == 5 and tab.texts(css(".lane .held")) == ["Luc Dubois 2"]

  tab.visit("/requests/9")
  tab.click("They said yes")
  expect standing(tab) == "Accepted 14–19 Mar in Arara, for $1,100."
}

test "an offer expires at midnight while the page is open" {
  tab = open_at(3, 23h + 58m, "/requests/9")
  expect tab.is_visible("They said yes")
  wait(3m)
  expect tab.is_visible("Your offer expired after Wed 3 Mar, and its places are free again.")
  expect tab.is_visible("It was for 2 guests, 14–19 Mar in Arara, at $1,100.")
  expect queue(tab).has("Luc Dubois") and tab.count(css(".lane .held")) == 0
}

test "a stay is only canceled after a second yes, and not once it has begun" {
  tab = open_tab("/requests/5")
  tab.click("Cancel stay")
  tab.click("Keep it")
  expect standing(tab) == "Accepted 7–10 Mar in Arara, for $660."
  tab.click("Cancel stay")
  tab.click("Yes, cancel it")
  expect standing(tab) == "Canceled They were to stay 7–10 Mar."
  tab.visit("/requests/1")
  expect not tab.is_visible("Cancel stay")
}

test "moving a party makes room for another, and needs no new reply" {
  tab = open_tab("/requests/4")
  expect tab.texts(css(".other-cabins button")) == ["Move to Tucano", "Move to Samaúma"]
  tab.click("Move to Samaúma")
  expect standing(tab) == "Accepted 3–10 Mar in Samaúma, for $2,310." and tab.is_visible("Sent")
  tab.visit("/requests/11")
  expect tab.texts(css(".free-cabins button")) == ["Tucano 4 beds", "Jaçanã 3 beds"]
  tab.visit("/requests/1")
  expect tab.count(css(".other-cabins")) == 0
}

test "guests who are already at the lodge can be entered, so that they get a boat home" {
  tab = open_tab("/")
  expect not tab.is_visible("They're already here")
  tab.click("Edit")
  tab.type("Arrive", "2027-02-27")
  tab.type("Leave", "2027-03-03")
  tab.click("Save")
  expect tab.is_disabled("Accept")
  tab.click("They're already here")
  expect standing(tab) == "Accepted 27 Feb – 3 Mar in Boto, for $880."
  expect tab.name_of(css(".load.down", text: "8")) == "Wed 3 Mar, down: 8 of 8 seats"
}

fn record_as_here(tab: BrowserTab, arrive: Str, leave: Str) {
  tab.click("Edit")
  tab.type("Arrive", arrive)
  tab.type("Leave", leave)
  tab.click("Save")
  tab.click("They're already here")
}

// The boat takes the last party down on the morning of 19 March, and stays in town.
test "a party that's here isn't promised tomorrow's boat once it's too late to fetch it" {
  tab = open_at(19, 12h, "/requests/10")
  record_as_here(tab, "2027-03-17", "2027-03-20")
  expect queue(tab).has("Nora Bell")
  expect tab.has_text(css(".toast"), "The boat is in town, and can't be back for tomorrow morning.")
}

test "that party can be recorded while the boat can still come up for it" {
  tab = open_at(19, 11h + 59m, "/requests/10")
  record_as_here(tab, "2027-03-17", "2027-03-20")
  expect standing(tab).starts_with("Accepted 17–20 Mar")
}

// It's 09:00, and the boat is at the lodge.
test "a party isn't put on today's boat from town once it's too late to send it there" {
  tab = open_tab("/requests/10")
  record_as_here(tab, "2027-03-01", "2027-03-03")
  expect queue(tab).has("Nora Bell")
  expect tab.has_text(css(".toast"), "The boat is at the lodge, and it's too late to send it")
}

test "a tab that's out of date can't give away a cabin that another has just filled" {
  (first, second) = (open_tab("/requests/10"), open_tab("/requests/11"))
  before = first.stored(:local, "book") else panic("the sample is saved")
  second.click("Accept")
  after = second.stored(:local, "book") else panic("the verdict is saved")

  // Both parties would be put in Tucano. The first tab is kept from hearing that it's gone.
  second.close()
  first.store(:local, "book", before)
  expect first.texts(css(".free-cabins [aria-pressed=true]")) == ["Tucano 4 beds"]
  first.store(:local, "book", after, is_heard: false)
  first.click("Accept")
  expect first.has_text(css(".toast"), "That can't be done any more.")
  expect queue(first).has("Nora Bell") and not queue(first).has("Camila Souza")
}

fn actions(tab: BrowserTab) -> List<Text> { tab.texts(css(".standing button")) }

test "No-show takes the place of Cancel stay from the first day until the run down leaves" {
  expect actions(open_at(3, 6h + 58m + 30s, "/requests/5")) == ["Change stay", "Cancel stay"]
  (arriving, leaving) = (open_tab("/requests/3"), open_tab("/requests/1"))
  wait(89s)
  expect actions(arriving) == ["Change stay", "No-show"] and actions(leaving) == actions(arriving)
  leaving.click("No-show")
  wait(2s)
  leaving.click("Yes, they didn't come")
  expect leaving.has_text(css(".toast"), "That can't be done any more.")
  expect actions(leaving).is_empty() and standing(leaving).starts_with("Accepted")
}

fn mark_grace_as_no_show(time_of_day: Duration) -> BrowserTab {
  tab = open_at(14, time_of_day, "/requests/8")
  tab.click("No-show")
  tab.click("Keep the stay")
  expect standing(tab) == "Accepted 14–19 Mar in Tucano, for $2,200."
  tab.click("No-show")
  tab.click("Yes, they didn't come")
  expect standing(tab) == "Canceled They were to stay 14–19 Mar."
  tab
}

test "a no-show pays nothing, and its run up stays if it has left" {
  set_time_limit(120s)
  has_left = each(true, false)
  tab = mark_grace_as_no_show(if has_left { 13h } else { 11h })
  expect timetable(tab)[1..]
    == if has_left { ["Sun 14 Mar Up to the lodge 12:00–17:00 0 of 8 Went empty"] } else { [] }
  letter = letter_to(tab, "Grace")
  expect letter.contains("Your stay from 14 March to 19 March 2027 has been canceled.")
  tab.click("Calendar")
  expect tab.texts(css(".stats div"))[1..3] == [
    "Guests pay $4,180 not counting offers",
    if has_left { "The boat costs $1,040 4 runs" } else { "The boat costs $780 3 runs" },
  ]
  expect tab.count(css("[data-cabin='4'] .bar")) == 0

  tab.close()
  wait(20h)
  expect open_tab("/boat").texts(css("hgroup p"))
    == ["The boat starts today {if has_left { "at the lodge" } else { "in Tefé" }}."]
}

test "a no-show can't be undone once the boat should have left for them" {
  tab = mark_grace_as_no_show(11h + 59m)
  before = tab.stored(:local, "book")
  wait(1m)
  tab.click("Undo")
  expect tab.has_text(
    css(".toast"),
    "That can't be undone now. The boat is in town, and would have had to go up at 12:00 on Sun 14 Mar.",
  )
  expect tab.stored(:local, "book") == before and tab.is_enabled("Undo")
}

test "a no-show that's marked after the boat has left can be undone and redone" {
  tab = mark_grace_as_no_show(12h)
  wait(5m)
  tab.click("Undo")
  expect timetable(tab)[1..] == [
    "Sun 14 Mar Up to the lodge 12:00–17:00 4 of 8 Grace Whitfield List",
    "Fri 19 Mar Down to Tefé 07:00–11:00 4 of 8 Grace Whitfield List",
  ]
  tab.click("Redo")
  expect timetable(tab)[1..] == ["Sun 14 Mar Up to the lodge 12:00–17:00 0 of 8 Went empty"]
}
