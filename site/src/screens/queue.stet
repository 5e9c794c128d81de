// The requests that wait for a verdict, beside the one that's open.
import ../desk/clock
import ../desk/desk
import ../rules/places { Id }
import ../rules/quote { Obstacle, Quote, quote }
import ../rules/request { Card }
import ../words
import ./money

pub view Queue(open: Id?) {
  <section class="queue" aria-label="Queue">
    <h2>"Waiting for you"</h2>
    if desk.queue.is_empty() { <p class="muted">"No requests are waiting."</p> }
    <ul>
      for id in desk.queue {
        card = desk.book.card(id) else continue
        <Row card={card} is_open={id == open}/>
      }
    </ul>
  </section>
}

view Row(card: Card, is_open: Bool) {
  live asked = quote(desk.book, card.entry.request.guests, card.entry.request.wanted, clock.today)

  <li>
    <a href="/requests/{card.who.id}" aria-current={if is_open { "true" }}>
      <strong>{card.name()}</strong>
      <Margin quote={@asked}/>
      <small>"{words.guests(@asked.guests)} · {words.span(@asked.dates, clock.today)}"</small>
      <small class="runs">
        if card.entry.status is :lapsed(_) {
          "offer expired"
        } else if @asked.obstacle is none {
          {words.extra_runs(@asked.extra_runs())}
        }
      </small>
    </a>
  </li>
}

// What a stay would earn or lose, or why it can't be had.
pub view Margin(quote: Quote) {
  if quote.obstacle is some(obstacle) {
    <span class="badge">{label(obstacle)}</span>
  } else if quote.has_two_currencies() and quote.replaces is some(was) {
    <span class="badge">
      {words.signed_money(quote.extra_price(), desk.book.currency_of(was.id))}
    </span>
  } else {
    <span class="badge" class.danger={quote.margin() < 0} class.success={quote.margin() >= 0}>
      {money.signed(quote.margin())}
    </span>
  }
}

table label(obstacle: Obstacle) -> Str {
  :too_late or :too_late_to_change(_, _)  => "Too late"
  :party_too_large                        => "Too many"
  :no_cabin_free or :cannot_keep_cabin(_) => "No cabin"
  :boat_elsewhere(_)                      => "No boat"
  :no_seats(_)                            => "No seats"
}
