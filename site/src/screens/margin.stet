// What a stay would earn or lose, or why it can't be had.
import ../desk/desk
import ../rules/quote { Obstacle, Quote }
import ../words
import ./money

pub view Margin(quote: Quote) {
  if quote.obstacle is some(obstacle) {
    <span class="badge">{label(obstacle)}</span>
  } else if quote.has_two_currencies() and quote.replaces is some(was) {
    <span class="badge">
      {words.signed_money(quote.extra_price(), desk.book.currency_of(was.id))}
    </span>
  } else {
    <span class="badge" class.danger={quote.margin() < 0} class.success={quote.margin() >= 0}>
      {money.signed(quote.margin())}
    </span>
  }
}

table label(obstacle: Obstacle) -> Str {
  :too_late or :too_late_to_change(_, _)  => "Too late"
  :party_too_large                        => "Too many"
  :no_cabin_free or :cannot_keep_cabin(_) => "No cabin"
  :boat_elsewhere(_)                      => "No boat"
  :no_seats(_)                            => "No seats"
}
