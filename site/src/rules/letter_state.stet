// All that the book remembers of a party's letter. Its words are written each time that it's shown.
import ./schedule { Altered }

// What new hours or a new town have made of a letter. Either way it leaves out a run that has left,
// since the book no longer has that run's own hours and town.
pub type ScheduleUpdate =
  | amended    // It's still the letter of their verdict or change.
  | announced  // That one had been sent, so this one says that the boat's details have changed.

pub data LetterState {
  is_sent: Bool,
  // Whether the party has had new dates or a new number of guests since it was accepted.
  is_about_change: Bool,
  schedule_update: ScheduleUpdate?,
}

pub const new_letter = LetterState { is_sent: false, is_about_change: false, schedule_update: none }

pub fn LetterState.is_announcement(self) -> Bool { @schedule_update == :announced }

// A change's letter takes the place of any other. But the party may still have come up at an hour
// that the book no longer has.
pub fn LetterState.after_change_of_stay(self) -> LetterState {
  LetterState {
    is_sent: false,
    is_about_change: true,
    schedule_update: if @schedule_update is none { none } else { :amended },
  }
}

// Only a party with an altered run still to come is written to again.
pub fn LetterState.after_new_schedule(self, altered: Altered) -> LetterState {
  match altered {
    :no_run => self
    :coming_run if @is_sent => LetterState { ..self, is_sent: false, schedule_update: :announced }
    else => LetterState { ..self, schedule_update: @schedule_update else :amended }
  }
}
