// Two tabs that share one saved book.
import random
import test_tabs { BrowserTab, css, open_tab }
import ../screens/errands { Errand, let_messages_go, open_for_errands }
import ../screens/visits { queue }

with test_tabs

test "Undo doesn't erase another tab's work, even before it has been heard of" {
  (first, second) = (open_tab("/requests/10"), open_tab("/requests/11"))
  first.click("Decline")
  second.click("Accept")
  expect first.is_disabled("Undo") and first.is_visible("Requests 3")

  newer = second.stored(:local, "book") else panic("the verdict is saved")
  first.close()
  second.store(:local, "book", newer.replace("Ingrid Haugen", "Ingrid Berg"), is_heard: false)
  second.click("Undo")
  expect queue(second) == ["Rosa Quispe", "Ingrid Berg", "Piet de Vries"]
}

// The book that this tab shows, whether or not it's saved.
fn unsaved_copy(tab: BrowserTab) -> Text {
  tab.click("download a copy")
  tab.downloads().last()?.text() else ""
}

test "nothing changes either book once the saved one has moved on, heard of or not" {
  set_time_limit(5m)
  tab = open_for_errands()
  theirs = (tab.stored(:local, "book") else "").replace("Rosa Quispe", "Rosa Mamani")
  tab.set_storage_full(true)
  for button in ["Mark as sent", "Back to the queue", "Undo"] { tab.click(button) }
  tab.set_storage_full(false)
  hers = unsaved_copy(tab)
  tab.store(:local, "book", theirs, is_heard: each(true, false))

  for button in ["Redo", "Undo"] {
    tab.click(button)
    expect tab.stored(:local, "book") == theirs and unsaved_copy(tab) == hers
  }

  for errand in Errand.all {
    let_messages_go()
    errand.run(tab)
    expect tab.has_text(css(".toast, form .alert"), "The saved book has moved on")
    if tab.count(css("dialog")) > 0 { tab.click("Cancel") }
    if errand == :settings { tab.click("Discard changes") }
    expect tab.stored(:local, "book") == theirs and unsaved_copy(tab) == hers
  }
}

type TabStep = change | undo | redo | reload

// Each step says which tab takes it, and whether storage is full then. Every change is a new rate.
fn take_turns(steps: List<(Bool, TabStep, Bool)>) {
  tabs = [open_tab("/lodge"), open_tab("/lodge")]
  var has_unsaved = [false, false], is_behind = [false, false]
  for i, (is_second, step, is_full) in [(false, TabStep.change, true)] + steps {
    (own, other) = if is_second { (1, 0) } else { (0, 1) }
    (tab, before) = (tabs[own], tabs[own].stored(:local, "book"))
    tab.set_storage_full(is_full)
    match step {
      :change => {
        tab.type("A night, per guest", "{200 + i}")
        tab.click("Save")
        if is_behind[own] { tab.click("Discard changes") }
      }
      :undo => if tab.is_enabled("Undo") { tab.click("Undo") }
      :redo => if tab.is_enabled("Redo") { tab.click("Redo") }
      :reload => tab.reload()
    }

    has_saved = tab.stored(:local, "book") != before
    expect if is_behind[own] { not has_saved } else { has_saved or is_full or step != :change }
    has_unsaved[own] = tab.count(css(".unsaved")) == 1
    if step == :reload { is_behind[own] = false }
    if has_saved and has_unsaved[other] { is_behind[other] = true }
    expect tabs.map(it => it.count(css(".unsaved"), showing: "has moved on") == 1) == is_behind
  }
}

test "two tabs only ever save over a book that they've seen" {
  set_time_limit(120s)
  var dice = random.new(each(0..12))
  var steps = List<(Bool, TabStep, Bool)>()
  for _ in 0..30 {
    steps.push((dice.below(2) == 0, TabStep.all[dice.below(4)], dice.below(2) == 0))
  }

  take_turns(steps)
}

test "a tab that has recovered can leave the other one behind in its turn" {
  take_turns([(false, :change, false), (true, :change, true), (false, :undo, false)])
}
