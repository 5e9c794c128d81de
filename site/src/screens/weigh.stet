// Lets the owner weigh a request: as it was asked, on the suggested dates, or on any others.
import router
import ../chart_layout { Period }
import ../desk/clock
import ../desk/desk
import ../explain { Outcome }
import ../rules/book { Verdict }
import ../rules/days { Dates }
import ../rules/places { CabinId, Stay }
import ../rules/quote { Quote, quote }
import ../rules/request { Card, Request }
import ../rules/suggest
import ../words
import ./chart { Chart, Proposal }
import ./findings { Findings }
import ./queue { Margin }

pub view Weigh(card: Card) {
  live request = card.entry.request

  var dates = @request.wanted
  var preferred_cabin: CabinId? = none

  live asked = quote(desk.book, @request.guests, @request.wanted, clock.today)
  live suggestions = suggest.suggestions(desk.book, @asked, clock.today)
  live shown = quote(desk.book, @request.guests, @dates, clock.today)
  live cabin = @shown.cabins.first_where(it => it.id == @preferred_cabin) else @shown.cabins.first()

  // The chart takes in all the options, so that it keeps still while she compares them.
  live period =
    Period.around([@request.wanted, @dates] + @suggestions.map(it => it.dates), clock.today)

  // The best cabin depends on the dates, so an earlier choice isn't kept.
  fn show(other: Dates) { (@dates, @preferred_cabin) = (other, none) }

  // The request stays on the screen as it leaves the queue, so that she can send her reply.
  fn decide(verdict: Verdict) {
    router.replace("/requests/{card.who.id}")
    desk.attempt(:verdict(card.who, verdict))
  }

  fn give_places() {
    free = @cabin else return
    decide(if @dates == @request.wanted { :accept(free.id) } else { :offer(free.id, @dates) })
  }

  <Options asked={@asked} suggestions={@suggestions} shown={@dates} on.choose={show(value)}/>
  <Nudges dates={@dates} on.change={show(value)}/>
  <Chart period={@period} proposal={Proposal { name: card.name(), quote: @shown, cabin: @cabin }}/>
  <Findings quote={@shown} cabin={@cabin} on.choose_cabin={@preferred_cabin = value}/>
  <VerdictBar outcome={explain.outcome(desk.book, @shown)}>
    if @dates == @request.wanted and @cabin is some(free) and can_be_here(@request, free.id) {
      <button on.click={decide(:already_here(free.id, clock.read_the_time()))}>
        "They're already here"
      </button>
    }
    <button on.click={decide(:decline)}>"Decline"</button>
    <button class="primary" disabled={@shown.obstacle is not none} on.click={give_places()}>
      if @dates == @request.wanted { "Accept" } else { "Offer {words.span(@dates, clock.today)}" }
    </button>
  </VerdictBar>
}

fn can_be_here(request: Request, cabin: CabinId) -> Bool {
  stay = Stay { guests: request.guests, cabin, dates: request.wanted }
  stay.dates.has_night(clock.today) and desk.book.places.shortage(stay) is none
}

pub view Options(asked: Quote, suggestions: [Quote], shown: Dates, on.choose: Dates) {
  <div class="options" role="group" aria-label="Dates">
    <Option
      title={if asked.is_as_booked() { "As booked" } else { "As asked" }}
      quote={asked}
      shown={shown}
      on.choose={on.choose(value)}
    />
    for found in suggestions key (found.dates.arrive, found.dates.leave) {
      title = explain.change_of_plan(asked.dates, found.dates)
      <Option title={title} quote={found} shown={shown} on.choose={on.choose(value)}/>
    }
    if suggestions.is_empty() {
      <p class="no-better">
        if asked.obstacle is none {
          "There's no better boat to share within a week."
        } else {
          "No dates within a week have room for them."
        }
      </p>
    }
  </div>
}

view Option(title: Str, quote: Quote, shown: Dates, on.choose: Dates) {
  <button class="option" aria-pressed={quote.dates == shown} on.click={on.choose(quote.dates)}>
    <small class="title">{title}</small>
    <strong>{words.span(quote.dates, clock.today)}</strong>
    <Margin quote={quote}/>
    <small class="detail">
      if quote.obstacle is none {
        {words.extra_runs(quote.extra_runs())}
      } else {
        "can't be booked"
      }
    </small>
  </button>
}

pub view Nudges(dates: Dates, keeps_arrival: Bool = false, on.change: Dates) {
  <div class="nudges">
    <p>
      <strong>"{words.day_name(dates.arrive)} to {words.day_name(dates.leave)}"</strong>
      ", {words.nights(dates.nights())}"
    </p>
    <div role="group" aria-label="Try other dates">
      for nudge in Nudge.all if not keeps_arrival or nudge.arrive == 0 {
        moved = Dates.between(dates.arrive + nudge.arrive, dates.leave + nudge.leave)
        <button
          class="ghost small"
          disabled={moved is none}
          on.click={if moved is some(other) { on.change(other) }}
        >
          {nudge.label}
        </button>
      }
    </div>
  </div>
}

table Nudge | label: Str  | arrive: Int | leave: Int {
  earlier   | "← Earlier" | -1          | -1
  later     | "Later →"   | 1           | 1
  shorter   | "− Night"   | 0           | -1
  longer    | "+ Night"   | 0           | 1
}

// This bar stays in view, with what would come of it and the buttons that decide.
pub view VerdictBar(outcome: Outcome, children: view()) {
  <footer class="verdict">
    <p class="outcome" role="status">
      <strong class.loss={outcome.is_gain == false} class.gain={outcome.is_gain == true}>
        {outcome.headline}
      </strong>
      <span>{outcome.detail}</span>
    </p>
    children()
  </footer>
}
