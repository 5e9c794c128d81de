// The three things to know about a stay: the cabins free, the extra runs and the nights stranded.
import icons { Icon }
import ../desk/clock
import ../desk/desk
import ../explain
import ../rules/places { CabinId }
import ../rules/quote { FreeCabin, Quote }
import ../words
import ./money

pub view Findings(quote: Quote, cabin: FreeCabin?, on.choose_cabin: CabinId) {
  <div class="findings">
    if quote.replaces is some(was) and was.has_come_up {
      <KeptCabin id={was.stay.cabin} is_free={cabin is not none}/>
    } else {
      <Cabins quote={quote} chosen={cabin?.id} on.choose={on.choose_cabin(value)}/>
    }
    <Runs quote={quote}/>
    <Stranded cabin={cabin}/>
  </div>
}

view Cabins(quote: Quote, chosen: CabinId?, on.choose: CabinId) {
  <section class="free-cabins">
    <h2>
      <Icon name={icons.bed_double}/>
      {quote.cabins.size.with_noun("cabin free", "cabins free")}
    </h2>
    if quote.cabins.is_empty() { <p>"None that sleeps {quote.guests} is free throughout."</p> }
    <div class="choices" role="group" aria-label="Cabin">
      for free in quote.cabins {
        cabin = desk.book.places.cabins.get(free.id) else continue
        <button class="small" aria-pressed={free.id == chosen} on.click={on.choose(free.id)}>
          "{cabin.name} "
          <small>{cabin.beds.with_noun("bed", "beds")}</small>
        </button>
      }
    </div>
  </section>
}

view KeptCabin(id: CabinId, is_free: Bool) {
  <section class="free-cabins" class.costly={not is_free}>
    <h2><Icon name={icons.bed_double}/>"They keep {desk.book.places.cabin_name(id)}"</h2>
    <p>
      if is_free { "It's free on all of these nights." } else { "It isn't free throughout." }
    </p>
  </section>
}

view Runs(quote: Quote) {
  live extra = quote.extra_runs()
  live at_worst = quote.extra_runs_if_offers_lapse(desk.book, clock.today, clock.now)

  <section class="extra-runs" class.costly={@extra > 0}>
    <h2>
      <Icon name={icons.ship}/>{if @extra == 0 { "0 extra runs" } else { words.extra_runs(@extra) }}
    </h2>
    <ul>
      for change in quote.changes key change.run.half_day() {
        <li>
          <span>
            "{explain.run_name(change.run)} "
            <small>{explain.run_change(desk.book, quote, change)}</small>
          </span>
          <span class="cost">{money.signed(-change.effect.extra_runs * quote.run_cost)}</span>
        </li>
      }
    </ul>
    if @at_worst > @extra {
      <p class="caution">"If the open offers fall through, it's {words.extra_runs(@at_worst)}."</p>
    }
  </section>
}

view Stranded(cabin: FreeCabin?) {
  live nights = cabin?.unsellable_nights() else []

  <section class="stranded" class.costly={not @nights.is_empty()}>
    <h2>
      <Icon name={icons.moon}/>
      {@nights.size.with_noun("unsellable night", "unsellable nights")}
    </h2>
    <p>
      if cabin is none {
        "There's no cabin to leave a gap in."
      } else if @nights.is_empty() {
        "It leaves no gap that's too short to sell."
      } else {
        "{words.listed(@nights.map(words.day_name))} would be left in a gap shorter than your "
        "{desk.book.terms.shortest_stay}-night minimum."
      }
    </p>
  </section>
}
