// The dialog in which an offer is given a later last day.
import router
import time
import widgets/dialog
import ../desk/clock
import ../desk/desk
import ../desk/refusals
import ../explain
import ../rules/book { places_to_take_back }
import ../rules/places { Id }
import ../rules/quote { quote }
import ../rules/request { Card, Offer }
import ../words
import ./questions { is_sure_to_discard }

pub view MoreTimeForm(card: Card, opened_on: Offer, has_gone: Bool, on.close) {
  var offer = opened_on
  var last_day: time.Date? = none
  var advice: Text? = none

  live current = if desk.book.has(card.who) and not has_gone {
    desk.book.offer_to(card.who.id)
  } else {
    none
  }

  live has_expired = @current == @offer and not desk.book.places.stays.has(card.who.id)
  live prospect = if @has_expired { prospect_of(card.who.id, @offer) } else { Prospect {} }
  live alert = if has_gone { some(refusals.gone.advice) } else { @prospect.refusal else @advice }

  task guard_unsaved_changes {
    run while @last_day is not none

    await router.ask_before_leaving("Leave without giving them more time?")
  }

  action ask_to_close() {
    skip if running

    if @last_day is none or await is_sure_to_discard() { await on.close() }
  }

  fn save() {
    if has_gone { return }
    date = @last_day else {
      @advice = "Give the new last day in full."
      return
    }

    desk.carry_out(:more_time(card.who, @offer, date.day_number())) catch refused {
      @advice = refused.advice
      if @current is some(current) { @offer = current }
      return
    }

    // The request stays on the screen as it leaves the queue, so that she can send its letter.
    on.close()
    router.replace("/requests/{card.who.id}")
  }

  <dialog.AlertDialog aria-label="More time for {card.name()}" on.close={ask_to_close()}>
    <form on.submit={save()} on.input={@advice = none} novalidate>
      <h2>"More time for {card.name()}"</h2>
      <p>
        "The offer is for {explain.offer(desk.book, @offer, clock.today)}. "
        "Its last day {if @has_expired { "was" } else { "is" }} "
        "{words.full_day_name(@offer.until, clock.today)}."
      </p>
      if @prospect.places is some(text) { <p>{text}</p> }
      <label>"New last day" <input type="date" value={edit @last_day} autofocus/></label>
      if @alert is some(text) {
        <p class="alert danger" role="alert">{text}</p>
      }
      <footer>
        <button type="button" on.click={on.close()}>"Cancel"</button>
        <button class="primary">"Give more time"</button>
      </footer>
    </form>
  </dialog.AlertDialog>
}

// What opening an expired offer again would take, or else why no day will do.
data Prospect { places: Text? = none, refusal: Text? = none }

fn prospect_of(id: Id, offer: Offer) -> Prospect {
  (book, today) = (desk.book, clock.today)
  stay = places_to_take_back(book, id, offer, today) catch reason {
    return Prospect { refusal: explain.no_more_time(book, id, offer, reason, today) }
  }

  cabin = book.places.cabin_name(stay.cabin)
  which = if stay == offer.stay {
    "{cabin} again"
  } else {
    "{cabin}, since their own cabin can't be had"
  }

  runs = words.extra_runs(quote(book, stay.guests, stay.dates, today).extra_runs())
  Prospect { places: "They'd have {which}. That means {runs}." }
}
