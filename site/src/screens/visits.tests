// Helpers for the tests that follow the sample lodge through March 2027.
import test_tabs { BrowserTab, css, open_tab, wait }

// Opens the sample of 1 March on a later day of that month, this long after midnight.
pub fn open_at(day_of_march: Int, time_of_day: Duration, address: Str) -> BrowserTab {
  open_tab("/").close()
  wait((day_of_march - 1) * 24h - 9h + time_of_day)
  open_tab(address)
}

pub fn standing(tab: BrowserTab) -> Text { tab.texts(css(".standing [role=status]")).join("") }

// These two go by the links, since a reload would end the steps that can be undone.
pub fn timetable(tab: BrowserTab) -> List<Text> {
  tab.click(css("nav a[href='/boat']"))
  tab.texts(css("tbody tr"))
}

pub fn letters_to(tab: BrowserTab, name: Str) -> List<Text> {
  tab.click(css("nav a[href='/replies']"))
  tab.texts(css(".letter", showing: name))
}
