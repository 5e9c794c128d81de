// Who has a letter to be sent, and who is written to again about new hours or a new town.
part of book

// The requests whose verdict hasn't been passed on yet.
pub fn Book.unsent_replies(self) -> List<Id> {
  claim every id, entry in @entries {
    result.has(id) == (entry.status is not :waiting | :lapsed(_) and not entry.letter.is_sent)
  }

  var due = List<Id>()
  for id, entry in @entries {
    if not entry.status.is_open() and not entry.letter.is_sent { due.push(id) }
  }

  due.sorted()
}

// The guest may still be counting on a stay that has been canceled.
spec fn is_untold(entry: Entry?) -> Bool {
  entry is some(it) and it.status is :canceled(_) and not it.letter.is_sent
}

pub fn Book.has_unsent_cancellation(self, id: Id) -> Bool {
  claim result == is_untold(@entries.get(id))

  entry = @entries.get(id) else return false
  entry.status is :canceled(_) and not entry.letter.is_sent
}

pub fn Book.gist_of(self, id: Id) -> Gist { @entries[id].gist(@schedule()) }

// If there's been another verdict, a change or a new schedule since the reply was written, that
// one's reply still has to go.
pub fn Book.mark_reply_sent(edit self, id: Id, gist: Gist) {
  claim identical(@places, old @places)
  claim succeeds == ((old @entries).get(id)?.gist(@schedule()) == gist)
  claim if succeeds { @entries.get(id)?.letter.is_sent == true }
  claim keeps_other_parties(old self, self, id)

  if not @entries.has(id) or @gist_of(id) != gist { fail Refusal.out_of_date }
  @entries[id].letter.is_sent = true
}

pub fn Book.schedule(self) -> Schedule {
  Schedule { town: @terms.town, up: @places.boat.up, down: @places.boat.down }
}

// What the book's schedule alters for a stay, compared with the schedule that it had.
fn Book.altered_since(self, was: Schedule, dates: Dates, today: Day, now: Minute) -> Altered {
  run = was.last_altered_run(@schedule(), dates) else return :no_run
  if @places.boat.has_left(run, today, now) { :only_past_runs } else { :coming_run }
}

spec fn Book.must_be_told(self, id: Id, was: Schedule, today: Day, now: Minute) -> Bool {
  @places.stays.get(id) is some(stay)
    and was.last_altered_run(@schedule(), stay.dates) is some(run)
    and not @places.boat.has_left(run, today, now)
}

// Brings the letters up to date, now that the schedule is no longer `was`.
fn Book.tell_riders_again(edit self, was: Schedule, today: Day, now: Minute) {
  claim identical(@places, old @places) and @terms == old @terms
  claim every id, entry in old @entries {
    @entries.get(id) is some(it) and is_told_again(entry, it, @must_be_told(id, was, today, now))
  }

  for id, stay in @places.stays {
    invariant every other, entry in old @entries {
      must_be_told = not _rest.has(other) and old @must_be_told(other, was, today, now)
      @entries.get(other) is some(it) and is_told_again(entry, it, must_be_told)
    }

    altered = @altered_since(was, stay.dates, today, now)
    @entries[id].letter = @entries[id].letter.after_new_schedule(altered)
  }
}

// Redo brings this book back in place of `was`. Each letter about the boat that it would add is
// written afresh, as saving this schedule now would write it.
pub fn Book.tell_riders_on_redo(edit self, was: Book, today: Day, now: Minute) {
  claim identical(@places, old @places)

  schedule = was.schedule()
  for id, stay in @places.stays {
    last = was.entries.get(id)?.letter else continue
    letter = @entries[id].letter
    if last.is_sent and not letter.is_sent and letter.is_announcement() {
      altered = @altered_since(schedule, stay.dates, today, now)
      @entries[id].letter = last.after_new_schedule(altered)
    }
  }
}
