// The dialog in which a request is entered or corrected.
import email { Email }
import router
import time
import unicode
import widgets/dialog
import ../desk/clock
import ../desk/deeds { Deed }
import ../desk/desk
import ../desk/refusals
import ../rules/boat { Seats, max_seats }
import ../rules/days { Dates, date_of, max_nights }
import ../rules/places { Name }
import ../rules/request { Card, Language, Party, Request }
import ./questions { is_sure_to_discard, is_sure_to_drop_letter }

// What has been typed so far.
data Typed {
  name: Text = "",
  email: Text = "",
  language: Language = :english,
  guests: Int? = 2,
  arrive: time.Date? = none,
  leave: time.Date? = none,
  companions: Text = "",
  note: Text = "",
}

data Mistake { advice: Text }

fn Typed.of(request: Request) -> Typed {
  party = request.party
  Typed {
    name: party.name,
    email: party.email,
    language: party.language,
    guests: request.guests,
    arrive: date_of(request.wanted.arrive),
    leave: date_of(request.wanted.leave),
    companions: party.companions.join("\n"),
    note: party.note,
  }
}

fn Typed.party(self) -> Party {
  name = Name.of(unicode.trim(@name)) else fail Mistake { advice: "Give the guest's name." }
  address = unicode.trim(@email)
  if not address.is_empty() and Email.read(address) is none {
    fail Mistake { advice: "That doesn't look like an email address." }
  }

  lines = @companions.lines().map(line => Text(unicode.trim(line)))
  companions = lines.filter(line => not line.is_empty())
  Party { name, email: address, language: @language, companions, note: unicode.trim(@note) }
}

fn Typed.dates(self) -> Dates {
  (some(arrive), some(leave)) = (@arrive, @leave) else fail Mistake { advice: "Give both dates." }
  if leave <= arrive {
    fail Mistake { advice: "They have to leave after the day that they arrive." }
  }

  Dates.between(arrive.day_number(), leave.day_number()) else fail Mistake {
    advice: "Check the months and years. A stay can last {max_nights} nights at most.",
  }
}

fn Typed.request(self, received: Int) -> Request {
  party = @party()
  guests = Seats.of(@guests else 0)
    else fail Mistake { advice: "Give a number of guests from 1 to {max_seats}." }
  if party.companions.size >= guests {
    fail Mistake { advice: "That's {party.companions.size + 1} names for a party of {guests}." }
  }

  Request { party, guests, wanted: @dates(), received }
}

// With no card, it's for a new request.
pub view RequestForm(card: Card? = none, has_gone: Bool = false, on.close) {
  live untouched = if card is some(it) { Typed.of(it.entry.request) } else { Typed {} }

  var typed = @untouched
  var began_as = copy card?.entry.request
  var advice: Text? = none

  live alert = if has_gone { some(refusals.gone.advice) } else { @advice }
  live title = if card is none { "New request" } else { "Edit request" }
  live is_decided = card is some(it) and not it.entry.status.is_open()

  task guard_unsaved_changes {
    run while @typed != @untouched

    await router.ask_before_leaving("Leave without saving this request?")
  }

  task withdraw_question {
    await until has_gone
    ask_to_delete.stop()
  }

  action ask_to_close() {
    skip if running

    if @typed == @untouched or await is_sure_to_discard() { await on.close() }
  }

  action ask_to_delete(shown: Card) {
    skip if running

    if has_gone { return }
    is_warned = desk.has_unsent_cancellation(shown.who)
    if not await is_sure_to_delete(shown, is_warned) { return }
    desk.carry_out(:remove(shown.who, is_warned)) catch refused { return refused.show() }
    await on.close()
    router.replace("/")
  }

  // The stay may have been changed, and then the fields that she can't type in have to follow it.
  fn go_on_from(latest: Request) {
    @began_as = latest
    if not @is_decided { return }
    fresh = Typed.of(latest)
    @typed = Typed { ..@typed, guests: fresh.guests, arrive: fresh.arrive, leave: fresh.leave }
  }

  fn save() {
    if has_gone { return }
    received = card?.entry.request.received else clock.today
    request = @typed.request(received) catch mistake {
      @advice = mistake.advice
      return
    }

    deed = if card is some(it) and @began_as is some(began_as) {
      Deed.correct(it.who, began_as, request)
    } else {
      deeds.adding(request)
    }

    desk.carry_out(deed) catch refused {
      @advice = refused.advice
      if refused.is_overtaken and card is some(it) {
        go_on_from(desk.book.entries[it.who.id].request)
      }

      return
    }

    on.close()
    if deed is :add(_) { router.push("/requests/{desk.book.last_added()}") }
  }

  // A stray click outside an AlertDialog doesn't throw away what has been typed.
  <dialog.AlertDialog aria-label={@title} on.close={ask_to_close()}>
    <form on.submit={save()} on.input={@advice = none} novalidate>
      <h2>{@title}</h2>
      <Fields typed={edit @typed} is_decided={@is_decided}/>
      if @alert is some(text) { <p class="alert danger" role="alert">{text}</p> }
      <footer>
        if card is some(it) and not it.entry.status.holds_places() {
          <button type="button" class="ghost delete" on.click={ask_to_delete(it)}>"Delete"</button>
        }
        <button type="button" on.click={on.close()}>"Cancel"</button>
        <button class="primary">
          if card is none { "Add to the queue" } else { "Save" }
        </button>
      </footer>
    </form>
  </dialog.AlertDialog>
}

view Fields(edit typed: Typed, is_decided: Bool) {
  <div class="fields">
    <label class="double">
      "Name" <input value={edit @typed.name} autofocus autocomplete="off"/>
    </label>
    <label>
      "Guests" <input inputmode="numeric" value={edit @typed.guests} disabled={is_decided}/>
    </label>
    <label class="half">
      "Arrive" <input type="date" value={edit @typed.arrive} disabled={is_decided}/>
    </label>
    <label class="half">
      "Leave" <input type="date" value={edit @typed.leave} disabled={is_decided}/>
    </label>
    if is_decided {
      <small class="whole muted">
        "The dates and the number of guests can only change here while it's in the queue. "
        "An accepted stay has Change stay."
      </small>
    }
    <label class="double">
      "Email" <input inputmode="email" value={edit @typed.email} autocomplete="off"/>
    </label>
    <label>
      "Reply in"
      <select value={edit @typed.language}>
        for language in Language.all { <option value={language.name}>{language.label}</option> }
      </select>
    </label>
    <label class="half">
      "Others in the party"
      <textarea value={edit @typed.companions} placeholder="One name to a line"></textarea>
    </label>
    <label class="half">"Note" <textarea value={edit @typed.note}></textarea></label>
  </div>
}

fn is_sure_to_delete(card: Card, has_warning: Bool) -> Bool {
  (question, accept, decline) = ("Delete {card.name()}'s request?", "Yes, delete it", "Keep it")
  if has_warning {
    return await is_sure_to_drop_letter(card.who.id, question, accept, decline)
  }

  await dialog.confirm(question, accept: accept, decline: decline, is_destructive: true)
}
