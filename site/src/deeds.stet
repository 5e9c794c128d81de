// The changes that the owner makes to her book, and what Undo and Redo call them.
import ./rules/book { Book, Verdict }
import ./rules/places { CabinId, Id }

pub type Deed =
  | verdict(Id, Verdict)
  | move(Id, CabinId)
  | change_stay(Id)
  | no_show(Id)
  | more_time(Id)
  | mark_sent(Id)
  | add(name: Text)
  | correct(Id, new_name: Text)
  | remove(Id)
  | settings

// These are the words before "was undone". It takes the book that the change was made to.
pub fn Deed.name(self, before: Book) -> Text {
  match self {
    :verdict(id, verdict) => name_of_verdict(verdict, before.name_of(id))
    :move(id, cabin) => "{before.name_of(id)}'s move to {before.places.cabin_name(cabin)}"
    :change_stay(id) => "The change to {before.name_of(id)}'s stay"
    :no_show(id) => "Marking {before.name_of(id)} as a no-show"
    :more_time(id) => "Giving {before.name_of(id)} more time"
    :mark_sent(id) => "Marking {before.name_of(id)}'s letter as sent"
    :add(name) => "Adding {name}'s request"
    :correct(id, name) if name == before.name_of(id) => "The edit to {name}'s request"
    :correct(id, name) => "The edit that changed {before.name_of(id)}'s request to {name}'s"
    :remove(id) => "Deleting {before.name_of(id)}'s request"
    :settings => "The change to the lodge's settings"
  }
}

fn name_of_verdict(verdict: Verdict, guest: Str) -> Text {
  match verdict {
    :accept(_) => "{guest}'s acceptance"
    :already_here(_, _) => "Recording {guest} as already here"
    :offer(_, _) => "The offer to {guest}"
    :decline => "Declining {guest}'s request"
    :offer_taken => "{guest}'s yes to the offer"
    :offer_refused => "{guest}'s no to the offer"
    :cancel => "Canceling {guest}'s stay"
    :reopen(_) => "Putting {guest} back in the queue"
  }
}
