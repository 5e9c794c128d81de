// Adding, correcting and deleting a request.
part of book

pub fn Book.add(edit self, request: Request) -> Id {
  claim not (old @entries).has(result) and @entries.get(result) == Entry { request }
  claim identical(@places, old @places)

  id = @next_id
  @next_id += 1
  @entries[id] = Entry { request }
  id
}

pub fn Book.last_added(self) -> Int { @next_id - 1 }

// Corrects a request. The dates and the party's size can only change while it's in the queue.
pub fn Book.correct(edit self, id: Id, began_as: Request, request: Request) {
  claim identical(@places, old @places)
  claim if fails { identical(self, old self) }
  claim keeps_other_parties(old self, self, id)

  // It only replaces what the owner has seen.
  claim if succeeds {
    (old @entries).get(id) is some(was)
      and was.request == began_as
      and @entries.get(id) is some(entry)
      and entry == Entry { ..was, request: Request { ..request, tag: entry.request.tag } }
  }

  entry = @entries.get(id) else fail Refusal.out_of_date
  if entry.request != began_as { fail Overtaken {} }
  asks_the_same = request.guests == entry.request.guests and request.wanted == entry.request.wanted
  if not asks_the_same and not entry.status.is_open() { fail Refusal.out_of_date }
  @entries[id] = Entry { ..entry, request: entry.request.corrected_to(request) }
}

// Forgets a request, unless it holds places, or has an unsent cancellation that the owner hasn't
// agreed to drop.
pub fn Book.remove(edit self, id: Id, is_warned: Bool) {
  claim identical(@places, old @places)
  claim succeeds
    == (not @places.stays.has(id) and (is_warned or not is_untold((old @entries).get(id))))
  claim if fails { identical(self, old self) } else { not @entries.has(id) }
  claim keeps_other_parties(old self, self, id)

  if @places.stays.has(id) { fail Refusal.out_of_date }
  if @has_unsent_cancellation(id) and not is_warned { fail Refusal.out_of_date }
  _ = @entries.swap_remove(id)
}
