// Four weeks of the lodge at a glance, and below them everyone who has ever asked to stay.
import ../chart_layout { Period }
import ../desk/clock
import ../desk/desk
import ../rules/days { date_of }
import ../rules/tally { Tally, tally }
import ../words
import ./chart { Chart }
import ./guest_table { GuestTable }
import ./money

const weeks_shown = 4

pub view Calendar() {
  var weeks_ahead = 0

  live monday = date_of(clock.today).monday().day_number()
  live period = Period { first: @monday + 7 * @weeks_ahead, days: 7 * weeks_shown }

  <main class="flow calendar">
    <header>
      <h1>"{words.day_and_month(@period.first)} to {words.day_and_month(@period.end() - 1)}"</h1>
      <div class="row">
        <button on.click={@weeks_ahead -= 2}>"← Earlier"</button>
        <button disabled={@weeks_ahead == 0} on.click={@weeks_ahead = 0}>"This week"</button>
        <button on.click={@weeks_ahead += 2}>"Later →"</button>
      </div>
    </header>
    <Chart period={@period}/>
    <Totals period={@period}/>
    <section><h2>"Everyone who has asked"</h2><GuestTable/></section>
  </main>
}

view Totals(period: Period) {
  live total = tally(desk.book, period.first, period.end(), clock.today)

  <dl class="stats">
    <div>
      <dt>"Cabin nights sold"</dt>
      <dd>"{@total.nights_sold} of {period.days * desk.book.places.cabins.size}"</dd>
      <dd>"{@total.nights_unsellable} unsellable"</dd>
    </div>
    <div>
      <dt>"Guests pay"</dt>
      <dd>{with_other_takings(@total.takings, @total)}</dd>
      <dd>"not counting offers"</dd>
    </div>
    <div>
      <dt>"The boat costs"</dt>
      <dd>{money.amount(@total.runs * desk.book.terms.run_cost)}</dd>
      <dd>{@total.runs.with_noun("run", "runs")}</dd>
    </div>
    <div>
      <dt>"You keep"</dt>
      <dd>{with_other_takings(@total.takings - @total.runs * desk.book.terms.run_cost, @total)}</dd>
      <dd>"before other costs"</dd>
    </div>
  </dl>
}

// This gives "R$7,200 and $450".
fn with_other_takings(amount: Int, total: Tally) -> Text {
  others = total.other_takings.map((currency, sum) => words.money(sum, currency))
  words.listed([money.amount(amount)] + others)
}
