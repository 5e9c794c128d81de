// Undo and Redo, for the deeds that this tab has done today.
import widgets/toasts
import ../rules/boat { Minute }
import ../rules/book { Book }
import ../rules/history { Direction, History }
import ./clock
import ./deeds { Deed }
import ./desk
import ./refusals
import ./shelf

var history = History()

pub live can_undo = @history.can_undo()
pub live can_redo = @history.can_redo()

internal fn record_change(deed: Deed, take before: Book, now: Minute) {
  name = deed.name(before)
  if deed is :change_stay(_, _, _) | :no_show(_) {
    @history.record_stay_change(before, name, now)
  } else {
    @history.record_change(before, name)
  }
}

internal fn record_replacement(deed: Deed, take before: Book) {
  name = deed.name(before)
  @history.record_replacement(before, name)
}

internal fn forget() { @history = History() }

// Says what it took back or repeated, or else why it can't.
pub fn step(direction: Direction) {
  bring_back(direction) catch problem { refusals.of_step(direction, () => fail problem).show() }
}

fn bring_back(direction: Direction) {
  (minute, day) = (clock.read_the_time(), desk.prepare_to_save())
  latest_deed = copy @history.deed
  shelf.replace(@history.step(direction, desk.kept, day, minute) else return)
  deed = if direction == :undo { latest_deed } else { @history.deed }
  toasts.show("{deed} was {direction.done}.")
}
