// The requests that wait for a verdict, beside the one that's open.
import ../desk/clock
import ../desk/desk
import ../rules/places { Id }
import ../rules/quote { quote }
import ../rules/request { Card }
import ../words
import ./margin { Margin }

pub view Queue(open: Id?) {
  <section class="queue" aria-label="Queue">
    <h2>"Waiting for you"</h2>
    if desk.queue.is_empty() { <p class="muted">"No requests are waiting."</p> }
    <ul>
      for id in desk.queue {
        card = desk.book.card(id) else continue
        <Row card={card} is_open={id == open}/>
      }
    </ul>
  </section>
}

view Row(card: Card, is_open: Bool) {
  live asked = quote(desk.book, card.entry.request.guests, card.entry.request.wanted, clock.today)

  <li>
    <a href="/requests/{card.who.id}" aria-current={if is_open { "true" }}>
      <strong>{card.name()}</strong>
      <Margin quote={@asked}/>
      <small>"{words.guests(@asked.guests)} · {words.span(@asked.dates, clock.today)}"</small>
      <small class="runs">
        if card.entry.status is :lapsed(_) {
          "offer expired"
        } else if @asked.obstacle is none {
          {words.extra_runs(@asked.extra_runs())}
        }
      </small>
    </a>
  </li>
}
