import json
import test_tabs { css, open_blank_tab, open_tab, wait }
import ../rules/days { Dates }
import ../rules/request { Party, Request }
import ../sample { march_1 }
import ./visits { open_at }

with test_tabs

test "the timetable has every run ahead, with its hours and its load" {
  tab = open_tab("/boat")
  expect tab.texts(css("hgroup p")) == ["The boat starts today at the lodge."]
  expect tab.texts(css("tbody tr")) == [
    "Wed 3 Mar Down to Tefé 07:00–11:00 6 of 8 Maja Lindqvist and Rui Ferreira List",
    "Wed 3 Mar Up to the lodge 12:00–17:00 5 of 8 Ada Okafor and June Hartley List",
    "Sun 7 Mar Down to Tefé 07:00–11:00 2 of 8 Ada Okafor List",
    "Sun 7 Mar Up to the lodge 12:00–17:00 2 of 8 Yuki Tanaka List",
    "Wed 10 Mar Down to Tefé 07:00–11:00 5 of 8 June Hartley and Yuki Tanaka List",
    "Wed 10 Mar Up to the lodge 12:00–17:00 7 of 8 Jonas Weber and Giulia Rossi List",
    "Sun 14 Mar Down to Tefé 07:00–11:00 7 of 8 Jonas Weber and Giulia Rossi List",
    "Sun 14 Mar Up to the lodge 12:00–17:00 6 of 8 Grace Whitfield and Luc Dubois 2 on offer List",
    "Fri 19 Mar Down to Tefé 07:00–11:00 6 of 8 Grace Whitfield and Luc Dubois 2 on offer List",
  ]
  expect tab.texts(css(".stats dd")) == ["9", "0", "46 of 72", "$2,340"]
}

test "accepting a party on the wrong days adds the runs that were quoted" {
  tab = open_tab("/")
  tab.click("Accept")
  tab.click("Boat")
  expect tab.texts(css(".stats dd")) == ["13", "2", "50 of 104", "$3,380"]
  expect tab.texts(css("tbody tr", showing: "Empty")) == [
    "Fri 5 Mar Down to Tefé 07:00–11:00 0 of 8 Empty, to fetch the next party",
    "Tue 9 Mar Up to the lodge 12:00–17:00 0 of 8 Empty, to fetch the next party",
  ]
}

test "runs that hang on an offer say so" {
  tab = open_tab("/")
  tab.click(css(".option", showing: "4–7 Mar"))
  tab.click("Offer 4–7 Mar")
  tab.click("Boat")
  expect tab.count(css("tbody tr", showing: "only if an offer is taken")) == 2
}

test "a passenger list has a line for each seat, even for a guest who wasn't named" {
  tab = open_tab("/requests/4")
  tab.click("Edit")
  tab.type("Others in the party", "Tom Reed")
  tab.click("Save")
  tab.click("Boat")
  tab.click("Passengers on Wed 3 Mar, up")
  expect tab.texts(css("dialog tbody tr")) == [
    "1 Ada Okafor Boto Femi is allergic to shellfish.",
    "2 Femi Okafor Boto",
    "3 June Hartley Jaçanã Birders, with three tripods.",
    "4 Tom Reed Jaçanã",
    "5 Guest of June Hartley Jaçanã",
  ]
}

test "today's runs are listed until the day is over" {
  later = open_at(19, 9h, "/boat")
  expect later.texts(css("tbody tr"))
    == ["Fri 19 Mar Down to Tefé 07:00–11:00 4 of 8 Grace Whitfield List"]
  wait(24h)
  expect later.has_text(css("main"), "The boat has no runs ahead.")
  expect later.is_visible("The boat starts today in Tefé.")
}

test "seats that are only on offer are marked, in the hull and on the list" {
  tab = open_tab("/boat")
  expect (tab.count(css(".hull i")), tab.count(css(".hull .taken"))) == (72, 46)
  expect tab.count(css(".hull .held")) == 4
  tab.click("Passengers on Sun 14 Mar, up")
  expect tab.texts(css("dialog hgroup"))
    == ["Sun 14 Mar: Up to the lodge Três Botos Lodge · 12:00–17:00"]
  expect tab.texts(css("dialog tbody tr"))[3..]
    == ["4 Ed Cole Tucano", "5 Luc Dubois (on offer) Arara", "6 Anne Dubois (on offer) Arara"]
}

test "a run in another year says so, in the timetable and on its passenger list" {
  tab = open_tab("/")
  tab.click("Edit")
  tab.type("Arrive", "2028-03-22")
  tab.type("Leave", "2028-03-25")
  tab.click("Save")
  tab.click("Accept")
  tab.click("Boat")
  expect tab.texts(css("tbody tr"))[9].starts_with("Wed 22 Mar 2028 Up to the lodge")
  tab.click("Passengers on Sat 25 Mar, down")
  expect tab.texts(css("dialog h2")) == ["Sat 25 Mar 2028: Down to Tefé"]
}

// Whatever is laid out takes paper and goes into a PDF, even if it can't be seen.
test "a printed list has nothing of the timetable, and a printed timetable has all of it" {
  tab = open_tab("/")
  for button in ["Accept", "Boat", "Passengers on Wed 3 Mar, down"] { tab.click(button) }
  tab.set_printing(true)
  expect tab.count(css("dialog tbody tr")) == 6 and tab.is_visible("Maja Lindqvist")
  expect not tab.is_visible(css("main > :not(dialog)"))

  tab.set_printing(false)
  expect tab.texts(css(".framed tbody tr")).size == 13
  tab.click("Close")
  tab.set_printing(true)
  expect tab.texts(css("tbody tr")).size == 13 and tab.is_visible("Boat timetable")
}

test "the whole printed page fits one sheet, however many runs are ahead" {
  set_time_limit(120s)
  runs = each(9, 37, 301)
  var book = sample.busy_lodge(march_1)
  for i in 0..(runs - 9) / 2 {
    wanted = Dates { arrive: march_1 + 20 + 4 * i, leave: march_1 + 22 + 4 * i }
    id = book.add(Request { party: Party { name: "Guest" }, guests: 2, wanted, received: march_1 })
    book.decide(id, :accept(1), march_1)
  }

  tab = open_blank_tab()
  tab.store(:local, "book", json.encode(book))
  tab.visit("/boat")
  expect tab.texts(css(".stats dd"))[0] == "{runs}"
  tab.click("Passengers on Wed 3 Mar, down")

  // This is as narrow as A4 and as short as Letter, within their margins.
  tab.resize(700, 960)
  tab.set_printing(true)
  for part in ["html", "dialog"] {
    box = tab.bounding_box(css(part))
    expect box.y + box.height <= 960.0
  }
}
