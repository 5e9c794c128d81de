// Lets the owner weigh a request: as it was asked, on the suggested dates, or on any others.
import router
import ../chart_layout { Period }
import ../desk
import ../explain
import ../rules/book { Verdict }
import ../rules/days { Dates }
import ../rules/places { CabinId, Id, Stay }
import ../rules/quote { Quote, quote }
import ../rules/request { Request }
import ../rules/suggest
import ../words
import ./chart { Chart, Proposal }
import ./findings { Findings }
import ./queue { Margin }

pub view Weigh(id: Id, request: Request) {
  var dates = request.wanted
  var preferred_cabin: CabinId? = none

  live asked = quote(desk.book, request.guests, request.wanted, desk.today)
  live suggestions = suggest.suggestions(desk.book, @asked, desk.today)
  live shown = quote(desk.book, request.guests, @dates, desk.today)
  live cabin = @shown.cabins.first_where(it => it.id == @preferred_cabin) else @shown.cabins.first()

  // The chart takes in all the options, so that it keeps still while she compares them.
  live period =
    Period.around([request.wanted, @dates] + @suggestions.map(it => it.dates), desk.today)

  // The best cabin depends on the dates, so an earlier choice isn't kept.
  fn show(other: Dates) { (@dates, @preferred_cabin) = (other, none) }

  // The request stays on the screen as it leaves the queue, so that she can send her reply.
  fn decide(verdict: Verdict) {
    router.replace("/requests/{id}")
    desk.decide(id, verdict)
  }

  fn give_places() {
    free = @cabin else return
    decide(if @dates == request.wanted { :accept(free.id) } else { :offer(free.id, @dates) })
  }

  <div class="options" role="group" aria-label="Dates">
    <Option title="As asked" quote={@asked} shown={@dates} on.choose={show(value)}/>
    for found in @suggestions key (found.dates.arrive, found.dates.leave) {
      title = explain.change_of_plan(request.wanted, found.dates)
      <Option title={title} quote={found} shown={@dates} on.choose={show(value)}/>
    }
    if @suggestions.is_empty() {
      <p class="no-better">
        if @asked.obstacle is none {
          "There's no better boat to share within a week."
        } else {
          "No dates within a week have room for them."
        }
      </p>
    }
  </div>
  <Nudges dates={@dates} on.change={show(value)}/>
  <Chart
    period={@period}
    proposal={Proposal { name: request.party.name, quote: @shown, cabin: @cabin }}
  />
  <Findings quote={@shown} cabin={@cabin} on.choose_cabin={@preferred_cabin = value}/>
  <footer class="verdict">
    <Outcome quote={@shown}/>
    if @dates == request.wanted and @cabin is some(free) and can_be_here(request, free.id) {
      <button on.click={decide(:already_here(free.id, desk.read_the_time()))}>
        "They're already here"
      </button>
    }
    <button on.click={decide(:decline)}>"Decline"</button>
    <button class="primary" disabled={@shown.obstacle is not none} on.click={give_places()}>
      if @dates == request.wanted { "Accept" } else { "Offer {words.span(@dates, desk.today)}" }
    </button>
  </footer>
}

fn can_be_here(request: Request, cabin: CabinId) -> Bool {
  stay = Stay { guests: request.guests, cabin, dates: request.wanted }
  stay.dates.has_night(desk.today) and desk.book.places.shortage(stay) is none
}

view Option(title: Str, quote: Quote, shown: Dates, on.choose: Dates) {
  <button class="option" aria-pressed={quote.dates == shown} on.click={on.choose(quote.dates)}>
    <small class="title">{title}</small>
    <strong>{words.span(quote.dates, desk.today)}</strong>
    <Margin quote={quote}/>
    <small class="detail">
      if quote.obstacle is none {
        {words.extra_runs(quote.extra_runs())}
      } else {
        "can't be booked"
      }
    </small>
  </button>
}

view Nudges(dates: Dates, on.change: Dates) {
  <div class="nudges">
    <p>
      <strong>"{words.day_name(dates.arrive)} to {words.day_name(dates.leave)}"</strong>
      ", {words.nights(dates.nights())}"
    </p>
    <div role="group" aria-label="Try other dates">
      for nudge in Nudge.all {
        moved = Dates.between(dates.arrive + nudge.arrive, dates.leave + nudge.leave)
        <button
          class="ghost small"
          disabled={moved is none}
          on.click={if moved is some(other) { on.change(other) }}
        >
          {nudge.label}
        </button>
      }
    </div>
  </div>
}

table Nudge | label: Str  | arrive: Int | leave: Int {
  earlier   | "← Earlier" | -1          | -1
  later     | "Later →"   | 1           | 1
  shorter   | "− Night"   | 0           | -1
  longer    | "+ Night"   | 0           | 1
}

view Outcome(quote: Quote) {
  <p class="outcome" role="status">
    if quote.obstacle is some(obstacle) {
      <strong>"They can't come then"</strong>
      <span>{explain.obstacle(desk.book, quote, obstacle)}</span>
    } else {
      <strong class.loss={quote.margin() < 0} class.gain={quote.margin() >= 0}>
        if quote.margin() < 0 { "You'd lose " } else { "You'd keep " }
        {desk.money(quote.margin().abs())}
      </strong>
      <span>{explain.sum(desk.book, quote)}</span>
    }
  </p>
}
