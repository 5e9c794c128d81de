// The page's clock starts on Monday 1 March 2027, and a first visit opens on the sample lodge.
import test_tabs { css, open_tab, wait }
import ./screens/visits { letter_to, open_at, standing, timetable }

with test_tabs

test "the queue shows what each request would earn or lose" {
  tab = open_tab("/")
  expect tab.texts(css(".queue li")) == [
    "Nora Bell −$380 2 guests · 5–8 Mar 4 extra runs",
    "Camila Souza +$1,320 3 guests · 3–7 Mar no extra runs",
    "Rosa Quispe No seats 4 guests · 10–14 Mar",
    "Ingrid Haugen −$190 1 guest · 11–14 Mar 2 extra runs",
    "Piet de Vries +$280 4 guests · 15–18 Mar 4 extra runs",
  ]
}

// Some of these days are late on the last of a month or a year, or just before a leap day.
test "the README's example runs as shown, on whatever day the sample is first opened" {
  set_time_limit(120s)
  wait(each(0h, 5 * 24h - 8h, 30 * 24h + 14h, 305 * 24h + 14h, 360 * 24h))
  tab = open_tab("/")
  expect tab.texts(css("h1")) == ["Nora Bell"]
  expect tab.texts(css(".outcome"))
    == ["You'd lose $380 They pay $660, and 4 extra runs cost $1,040."]

  tab.click(css(".option", showing: "2 days later"))
  expect tab.count(css(".extra-runs li"), showing: "Yuki Tanaka") == 2
  expect tab.texts(css(".outcome strong")) == ["You'd keep $660"]

  tab.click(css(".verdict button", showing: "Offer"))
  expect standing(tab).contains("in Boto, for $660.")
  for button in ["Copy", "Mark as sent", "They said yes"] { tab.click(button) }
  expect standing(tab).starts_with("Accepted") and standing(tab).ends_with("for $660.")
  expect letter_to(tab, "Nora").contains("We're delighted to confirm")
  expect timetable(tab).count(run => run.contains("Yuki Tanaka and Nora Bell")) == 2
}

test "every screen fits a phone, with the verdict in reach and the request in view" {
  tab = open_tab("/")
  tab.resize(390, 800)
  for address in ["/", "/requests/9", "/calendar", "/boat", "/replies", "/lodge", "/requests/10"] {
    tab.visit(address)
    expect not tab.overflows_horizontally(css("html"))
  }

  expect not tab.bounding_box("Accept").overlaps(tab.bounding_box(css("nav")))
  bar = tab.bounding_box(css(".lane .proposed"))
  expect 90.0 < bar.x and bar.x + bar.width < 390.0
}

test "an unknown address leads back to the queue" {
  tab = open_tab("/upriver")
  tab.click("Back to the requests")
  expect tab.is_visible("Waiting for you")
}

table Form     | address: Str | opener: Str?  | field: Str {
  new_request  | "/"          | "New request" | "Note"
  edit_request | "/"          | "Edit"        | "Note"
  settings     | "/lodge"     | none          | "Town"
}

type Interruption = midnight | escape | back | reload | verdict | deletion | new_settings

// The last three happen in another tab. Nora Bell's is the request that's open.
test "whatever interrupts a form, what was typed stays or she's asked first" {
  set_time_limit(5m)
  (form, interruption) = (each(Form.all), each(Interruption.all))
  tab = open_at(3, 23h + 50m, "/replies")
  tab.click(css("nav a[href='{form.address}']"))
  if form.opener is some(button) { tab.click(button) }
  tab.type(form.field, "Something new")

  match interruption {
    :midnight => wait(15m)
    :escape => tab.press("escape")
    :back => tab.back()
    :reload => tab.reload()
    :verdict => open_tab("/").click("Decline")
    :deletion => {
      other = open_tab("/")
      for button in ["Edit", "Delete", "Yes, delete it"] { other.click(button) }
    }
    :new_settings => {
      other = open_tab("/lodge")
      other.type("Seats for guests", "12")
      other.click("Save")
    }
  }

  if interruption is :back | :reload {
    expect tab.browser_messages().size == 1
  } else {
    if tab.is_visible("Keep typing") { tab.click("Keep typing") }
    expect tab.value(form.field) == "Something new"
  }
}

test "random use never breaks the page" {
  set_time_limit(120s)
  open_tab("/").run_random_steps(80)
}
