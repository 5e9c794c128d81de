// The sample's parties are Maja 1, Rui 2, Yuki 5, Giulia 7, Luc 9 and Nora 10.
import test_tabs { BrowserTab, css, open_tab, wait }
import ./visits { letters_to, open_at, standing, timetable }

with test_tabs

fn outcome(tab: BrowserTab) -> Text { tab.texts(css(".outcome")).join("") }
fn cabins(tab: BrowserTab) -> List<Text> { tab.texts(css(".free-cabins button")) }
fn chosen(tab: BrowserTab) -> Text { tab.texts(css(".free-cabins [aria-pressed=true]")).join("") }
fn runs(tab: BrowserTab) -> List<Text> { tab.texts(css(".extra-runs h2, .extra-runs li")) }

fn try_dates(tab: BrowserTab, arrive: Int, leave: Int) {
  tab.type("Arrive", "2027-03-{arrive.zero_pad(2)}")
  try_leaving(tab, leave)
}

fn try_leaving(tab: BrowserTab, day: Int) { tab.type("Leave", "2027-03-{day.zero_pad(2)}") }

fn is_refused(tab: BrowserTab, reason: Str) -> Bool {
  outcome(tab) == "That can't be done {reason}" and tab.is_disabled("Confirm change")
}

test "another guest pays the rate that the party was booked at, and Undo takes it all back" {
  tab = open_tab("/lodge")
  tab.type("A night, per guest", "150")
  tab.click("Save")
  tab.visit("/requests/5")
  tab.click("Change stay")
  expect chosen(tab) == "Arara 2 beds" and tab.is_disabled("Confirm change")
  tab.click("+ Guest")
  expect cabins(tab) == ["Tucano 4 beds", "Samaúma 5 beds"]
  expect runs(tab)
    == ["0 extra runs", "Sun 7 Mar, up as before $0", "Wed 10 Mar, down with June Hartley $0"]
  expect outcome(tab) == "You'd gain $330 They'd pay $990, $330 more. The runs would cost the same."
  expect tab.texts(css(".lane .bar", showing: "Yuki")) == ["Yuki Tanaka 3"]
  expect tab.name_of(css(".load.theirs.down")) == "Wed 10 Mar, down: 6 of 8 seats"

  tab.click("Confirm change")
  expect standing(tab) == "Accepted 7–10 Mar in Tucano, for $990."
  expect timetable(tab)[4]
    == "Wed 10 Mar Down to Tefé 07:00–11:00 6 of 8 June Hartley and Yuki Tanaka List"
  [letter] = letters_to(tab, "Yuki") else panic("there's one letter")
  expect letter.contains("Your stay has changed,")
    and letter.contains("for 3 guests and 3 nights, come to $990.")

  tab.click("Undo")
  expect letters_to(tab, "Yuki").is_empty()
  tab.visit("/requests/5")
  expect standing(tab) == "Accepted 7–10 Mar in Arara, for $660."
}

test "new dates can save runs, and their letter takes the place of an unsent one" {
  tab = open_tab("/requests/10")
  tab.click("Accept")
  tab.click("Change stay")
  try_dates(tab, 3, 7)
  expect cabins(tab).sorted() == ["Arara 2 beds", "Samaúma 5 beds", "Tucano 4 beds"]
  expect chosen(tab) == "Tucano 4 beds"
  expect runs(tab) == [
    "4 runs saved",
    "Wed 3 Mar, up with Ada Okafor and June Hartley $0",
    "Fri 5 Mar, down saved +$260",
    "Fri 5 Mar, up saved +$260",
    "Sun 7 Mar, down with Ada Okafor $0",
    "Mon 8 Mar, down saved +$260",
    "Tue 9 Mar, up saved +$260",
  ]
  expect outcome(tab)
    == "You'd gain $1,260 They'd pay $880, $220 more. The runs would cost $1,040 less."
  tab.click("Confirm change")
  [letter] = letters_to(tab, "Nora") else panic("she has one letter")
  expect letter.contains("Your stay has changed, and is now from 3 March to 7 March 2027.")
}

test "a party can't have more guests than there are seats for" {
  tab = open_tab("/requests/7")
  tab.click("Change stay")
  for _ in 0..2 { tab.click("+ Guest") }
  expect is_refused(tab, "The boat up on Wed 10 Mar has only 3 seats for them.")
  tab.click("− Guest")
  expect cabins(tab) == ["Jaçanã 3 beds", "Tucano 4 beds"]
  expect outcome(tab).starts_with("You'd gain $440 They'd pay $1,320,")
}

test "an offer holds its seats against a change until it expires, and can't be changed itself" {
  has_expired = each(false, true)
  tab = if has_expired { open_at(4, 9h, "/requests/9") } else { open_tab("/requests/9") }
  expect not tab.is_visible("Change stay")
  tab.visit("/requests/5")
  tab.click("Change stay")
  tab.click("+ Guest")
  try_dates(tab, 14, 19)
  if has_expired {
    tab.click("Confirm change")
    expect standing(tab) == "Accepted 14–19 Mar in Jaçanã, for $1,650."
  } else {
    expect is_refused(
      tab,
      "The boat up on Sun 14 Mar has only 2 seats for them. It has 2 on offer to Luc Dubois.",
    )
  }
}
