// Helpers for the tests that follow the sample lodge through March 2027.
import test_tabs { BrowserTab, css, open_tab, wait }

// Saves the sample on 1 March, and waits until this long after midnight on a later day of that
// month.
pub fn leave_the_sample_until(day_of_march: Int, time_of_day: Duration) {
  open_tab("/").close()
  wait((day_of_march - 1) * 24h - 9h + time_of_day)
}

pub fn open_at(day_of_march: Int, time_of_day: Duration, address: Str) -> BrowserTab {
  leave_the_sample_until(day_of_march, time_of_day)
  open_tab(address)
}

// The names of those who are waiting for a verdict.
pub fn queue(tab: BrowserTab) -> List<Text> { tab.texts(css(".queue strong")) }

pub fn standing(tab: BrowserTab) -> Text { tab.texts(css(".standing [role=status]")).join("") }

// The rest go by the links, since a reload would end the steps that can be undone.
pub fn timetable(tab: BrowserTab) -> List<Text> {
  tab.click(css("nav a[href='/boat']"))
  tab.texts(css("tbody tr"))
}

// The names of those who have a letter on Replies.
pub fn written_to(tab: BrowserTab) -> List<Text> {
  tab.click(css("nav a[href='/replies']"))
  tab.texts(css(".reply h2 a"))
}

// The test fails unless Replies has just one letter with this name in it.
pub fn letter_to(tab: BrowserTab, name: Str) -> Text {
  tab.click(css("nav a[href='/replies']"))
  [letter] = tab.texts(css(".letter", showing: name)) else panic("they should have one letter")
  letter
}
