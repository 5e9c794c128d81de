// Lets the owner weigh a request: as it was asked, on the suggested dates, or on any others.
import router
import ../chart_layout { Period }
import ../desk/clock
import ../desk/desk
import ../explain
import ../rules/book { Verdict }
import ../rules/days { Dates }
import ../rules/places { CabinId, Stay }
import ../rules/quote { quote }
import ../rules/request { Card, Request }
import ../rules/suggest
import ../words
import ./chart { Chart, Proposal }
import ./findings { Findings }
import ./nudges { Nudges }
import ./options { Options }
import ./verdict_bar { VerdictBar }

pub view Weigh(card: Card) {
  live request = card.entry.request

  var dates = @request.wanted
  var preferred_cabin: CabinId? = none

  live asked = quote(desk.book, @request.guests, @request.wanted, clock.today)
  live suggestions = suggest.suggestions(desk.book, @asked, clock.today)
  live shown = quote(desk.book, @request.guests, @dates, clock.today)
  live cabin = @shown.cabins.first_where(it => it.id == @preferred_cabin) else @shown.cabins.first()

  // The chart takes in all the options, so that it keeps still while she compares them.
  live period =
    Period.around([@request.wanted, @dates] + @suggestions.map(it => it.dates), clock.today)

  // The best cabin depends on the dates, so an earlier choice isn't kept.
  fn show(other: Dates) { (@dates, @preferred_cabin) = (other, none) }

  // The request stays on the screen as it leaves the queue, so that she can send her reply.
  fn decide(verdict: Verdict) {
    router.replace("/requests/{card.who.id}")
    desk.attempt(:verdict(card.who, verdict))
  }

  fn give_places() {
    free = @cabin else return
    decide(if @dates == @request.wanted { :accept(free.id) } else { :offer(free.id, @dates) })
  }

  <Options asked={@asked} suggestions={@suggestions} shown={@dates} on.choose={show(value)}/>
  <Nudges dates={@dates} on.change={show(value)}/>
  <Chart period={@period} proposal={Proposal { name: card.name(), quote: @shown, cabin: @cabin }}/>
  <Findings quote={@shown} cabin={@cabin} on.choose_cabin={@preferred_cabin = value}/>
  <VerdictBar outcome={explain.outcome(desk.book, @shown)}>
    if @dates == @request.wanted and @cabin is some(free) and can_be_here(@request, free.id) {
      <button on.click={decide(:already_here(free.id, clock.read_the_time()))}>
        "They're already here"
      </button>
    }
    <button on.click={decide(:decline)}>"Decline"</button>
    <button class="primary" disabled={@shown.obstacle is not none} on.click={give_places()}>
      if @dates == @request.wanted { "Accept" } else { "Offer {words.span(@dates, clock.today)}" }
    </button>
  </VerdictBar>
}

fn can_be_here(request: Request, cabin: CabinId) -> Bool {
  stay = Stay { guests: request.guests, cabin, dates: request.wanted }
  stay.dates.has_night(clock.today) and desk.book.places.shortage(stay) is none
}
