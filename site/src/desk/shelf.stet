// The book as this browser has saved it, which all of its tabs share.
import storage
import ../rules/book { Book }
import ../sample
import ./clock
import ./undo

const storage_key = "book"

// If the history outlasted another tab's change, Undo would erase that change.
live saved = storage.slot(
  storage_key,
  sample.empty_lodge(),
  shows_notice: false,
  on.outside_change: undo.forget(),
)

// The slot stops following other tabs once a save has failed, so this goes on listening.
live other_tabs = storage.watch(storage_key, on.outside_change: look_for_other_saves())

// The saved text that this tab's unsaved work, if it has any, was added to.
var built_on: Text? = none

// Another tab has saved since this one failed to, so each has work that the other lacks.
pub var has_moved_on = false

internal live book = @saved.value
pub live is_unreadable = @saved.is_unreadable
pub live has_failed_to_save = @saved.has_failed

task open_on_the_sample {
  if @saved.found is none and not @saved.is_unreadable {
    @saved.set(sample.busy_lodge(clock.today))
  }
}

// If the saved book has only been removed, there's no work there to erase.
fn look_for_other_saves() {
  text = Storage.get(:local, storage_key)
  if not @saved.has_failed {
    @built_on = text
  } else if text is not none and text != @built_on {
    @has_moved_on = true
  }
}

// Takes in what other tabs have saved, even if this one has yet to hear of it.
internal fn read_again() {
  look_for_other_saves()
  @saved.read_again()
}

// No screen may call these two, since either could put any book in the saved one's place.
internal fn change<E>(make_change: pure fn(edit Book) fails E) fails E {
  @saved.change(make_change)
}

internal fn replace(other: Book) { @saved.set(other) }

pub fn saved_text() -> Text { Storage.get(:local, storage_key) else "" }
