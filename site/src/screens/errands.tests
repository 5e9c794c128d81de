// Every way in which the owner can change the book, for the tests that have to hold of them all.
import test_tabs { BrowserTab, css, wait }
import ./visits { open_at }

// A step is a button, or a field and what's typed in it. One with no request begins on Lodge.
pub table Errand | request: Int? | steps: Str {
  accept         | 10            | "Accept"
  already_here   | 11            | "They're already here"
  offer          | 10            | "Later →; Later →; Offer 7–10 Mar"
  decline        | 12            | "Decline"
  offer_taken    | 9             | "They said yes"
  offer_refused  | 9             | "They said no"
  more_time      | 9             | "More time; New last day=2027-03-08; Give more time"
  mark_sent      | 9             | "Mark as sent"
  cancel         | 5             | "Cancel stay; Yes, cancel it"
  reopen         | 14            | "Back to the queue"
  move           | 5             | "Move to Tucano"
  change_stay    | 5             | "Change stay; − Guest; Confirm change"
  no_show        | 3             | "No-show; Yes, they didn't come"
  add            | 10            | "New request; Name=Ann; Arrive=2027-03-20; Leave=2027-03-23; Add to the queue"
  correct        | 13            | "Edit; Note=Hi; Save"
  delete         | 13            | "Edit; Delete; Yes, delete it"
  settings       | none          | "Seats for guests=9; Save"
  clear          | none          | "Clear all guests; Yes, replace it"
  sample         | none          | "Load the sample; Yes, replace it"
  restore        | none          | "Restore a copy; Restore a copy=copy.json; Yes, replace it"
}

// Any one errand can be run from here. It's 06:00 on 3 March, and Piet de Vries has been declined.
pub fn open_for_errands() -> BrowserTab {
  tab = open_at(3, 6h, "/requests/14")
  tab.add_file("copy.json", "application/json", (tab.stored(:local, "book") else "").bytes)
  tab.click("Decline")
  tab
}

// This goes by the links, since a reload would end the steps that can be undone.
pub fn Errand.go_to(self, tab: BrowserTab) {
  if @request is some(id) {
    tab.click("Calendar")
    tab.click(css("a.row-link[href='/requests/{id}']"))
  } else {
    tab.click("Lodge")
  }
}

// Goes as far as the button that changes the book, and returns its label.
pub fn Errand.begin(self, tab: BrowserTab) -> Text {
  @go_to(tab)
  steps = @steps.split_text("; ").list()
  for step in steps[..steps.size - 1] { take_step(tab, step) }
  steps[steps.size - 1]
}

pub fn Errand.run(self, tab: BrowserTab) { tab.click(@begin(tab)) }

// A message stays for up to 15 seconds, and the next check mustn't take it for a new one.
pub fn let_messages_go() { wait(20s) }

pub fn take_step(tab: BrowserTab, step: Str) {
  match step.cut('=') {
    (field, some(text)) => tab.type(field, text)
    (button, none) => tab.click(button)
  }
}
