// The main screen: the queue, and beside it the request that's open.
import icons { Icon }
import ../desk/clock
import ../desk/desk
import ../explain
import ../rules/places { Id }
import ../rules/request { Card, Offer }
import ../words
import ./backup { SampleNotice }
import ./more_time_form { MoreTimeForm }
import ./queue { Queue }
import ./request_form { RequestForm }
import ./standing { Standing }
import ./weigh { Weigh }

// A form has its own card, since the queue may move on while she types.
type Form = new_request | correction(Card) | more_time(Card, Offer)

// With nothing chosen, a wide screen opens the oldest request, and a phone shows just the queue.
pub view Requests(chosen: Id?) {
  var form: Form? = none

  // The form's request has gone from the book. What she has typed stays, so that she can copy it,
  // but the form can't change anything again, even if the request comes back.
  var has_gone = false

  live open = chosen else desk.queue.first()

  fn ask_for_last_day(card: Card) {
    @form = desk.book.offer_to(card.who.id).map(offer => Form.more_time(card, offer))
  }

  task notice_it_going {
    restart on @form

    @has_gone = false
    await until @form is some(:correction(card) | :more_time(card, _))
      and not desk.book.has(card.who)
    @has_gone = true
  }

  task close_on_leaving {
    restart on chosen

    @form = none
  }

  <main class="requests" class.has-choice={chosen is not none}>
    <div class="side">
      <button class="add" on.click={@form = :new_request}>
        <Icon name={icons.plus}/>"New request"
      </button>
      <Queue open={@open}/>
      <SampleNotice/>
    </div>
    <article class="sheet" tabindex="-1">
      <a class="back" href="/"><Icon name={icons.arrow_left}/>"All requests"</a>
      if @open is some(id) and desk.book.card(id) is some(card) {
        <Details
          key={card.who}
          card={card}
          on.edit={@form = :correction(card)}
          on.more_time={ask_for_last_day(card)}
        />
      } else if chosen is none {
        <div class="empty">
          <img src="/river.svg" alt=""/>
          <h1>"The river is quiet"</h1>
          <p>"When someone writes to ask for a stay, add their request here."</p>
        </div>
      } else {
        <div class="empty"><h1>"That request isn't in the book"</h1></div>
      }
    </article>
    match @form {
      none => {}
      some(:new_request) => <RequestForm on.close={@form = none}/>
      some(:correction(card)) => <RequestForm
        card={card}
        has_gone={@has_gone}
        on.close={@form = none}
      />
      some(:more_time(card, offer)) => <MoreTimeForm
        card={card}
        opened_on={offer}
        has_gone={@has_gone}
        on.close={@form = none}
      />
    }
  </main>
}

view Details(card: Card, on.edit, on.more_time) {
  live request = card.entry.request
  live offer = desk.book.offer_to(card.who.id)

  <header>
    <hgroup>
      <h1>{@request.party.name}</h1>
      <p>"{words.guests(@request.guests)} · wrote on {words.day_name(@request.received)}"</p>
    </hgroup>
    if not @request.party.note.is_blank() { <p class="note">{@request.party.note}</p> }
    <button class="ghost small edit" on.click={on.edit()}>
      <Icon name={icons.pencil}/>"Edit"
    </button>
  </header>
  if card.entry.status is :lapsed(until) {
    <div class="alert warning expired">
      <div>
        <p>"Your offer expired after {words.day_name(until)}, and its places are free again."</p>
        if @offer is some(offer) {
          <p>"It was for {explain.offer(desk.book, offer, clock.today)}."</p>
        }
      </div>
      if @offer is not none { <button on.click={on.more_time()}>"More time"</button> }
    </div>
  }
  if card.entry.status.is_open() {
    <Weigh key={@request.wanted} card={card}/>
  } else {
    <Standing card={card} on.more_time={on.more_time()}/>
  }
}
