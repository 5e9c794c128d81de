// Lets the owner weigh a change to an accepted stay. Nothing is saved until she confirms it.
import time
import ../chart_layout { Period }
import ../desk/clock
import ../desk/desk
import ../explain { Outcome }
import ../rules/boat { Seats }
import ../rules/days { Dates, date_of, max_nights }
import ../rules/places { CabinId, Id, Stay }
import ../rules/quote { Quote }
import ../rules/request { Card }
import ../rules/requote { requote }
import ../rules/suggest
import ../words
import ./chart { Chart, Proposal }
import ./findings { Findings }
import ./nudges { Nudges }
import ./options { Options }
import ./verdict_bar { VerdictBar }

// `has_come_up` says whether the party's run up has left.
pub view ChangeStay(card: Card, was: Stay, has_come_up: Bool, on.close) {
  var arrive: time.Date? = date_of(was.dates.arrive)
  var leave: time.Date? = date_of(was.dates.leave)
  var guests = was.guests
  var preferred_cabin: CabinId? = none

  // These are the dates that she tried last, while she compares the suggestions near them.
  var compared_with: Dates? = none

  live dates = typed_dates(@arrive, @leave)
  live shown = quote_for(card.who.id, @guests, @dates)
  live tried = quote_for(card.who.id, @guests, @compared_with else @dates)
  live suggestions = if @tried is some(found) and not has_come_up {
    suggest.other_changes(desk.book, found, clock.today, clock.now)
  } else {
    []
  }

  live cabins = @shown?.cabins else []
  live cabin = @cabins.first_where(it => it.id == @preferred_cabin) else @cabins.first()
  live stay = if @shown is some(found) and found.obstacle is none and @cabin is some(free) {
    some(Stay { guests: found.guests, cabin: free.id, dates: found.dates })
  } else {
    none
  }

  fn show(other: Dates, near: Dates?) {
    (@arrive, @leave, @compared_with) = (date_of(other.arrive), date_of(other.leave), near)
  }

  fn confirm() {
    desk.carry_out(:change_stay(card.who, was, @stay else return)) catch refused {
      return refused.show()
    }

    on.close()
  }

  <div class="asked" on.input={@compared_with = none}>
    <label>"Arrive" <input type="date" value={edit @arrive} disabled={has_come_up}/></label>
    <label>"Leave" <input type="date" value={edit @leave}/></label>
    if has_come_up {
      <p class="muted">{explain.only_leaving_can_change(desk.book, was.dates)}</p>
    } else {
      <Guests guests={edit @guests}/>
    }
  </div>
  if @shown is some(found) and @tried is some(asked) {
    <Nudges dates={found.dates} keeps_arrival={has_come_up} on.change={show(value, none)}/>
    <Chart
      period={period_for(was.dates, [asked] + @suggestions)}
      proposal={Proposal { name: card.name(), quote: found, cabin: @cabin }}
    />
    if not has_come_up {
      <Options
        asked={asked}
        suggestions={@suggestions}
        shown={found.dates}
        on.choose={show(value, asked.dates)}
      />
    }
    <Findings quote={found} cabin={@cabin} on.choose_cabin={@preferred_cabin = value}/>
  }
  <VerdictBar outcome={outcome_of(@shown, @arrive, @leave)}>
    <button on.click={on.close()}>"Keep as it is"</button>
    <button class="primary" disabled={@stay is none or @stay == was} on.click={confirm()}>
      "Confirm change"
    </button>
  </VerdictBar>
}

fn typed_dates(arrive: time.Date?, leave: time.Date?) -> Dates? {
  Dates.between((try arrive).day_number(), (try leave).day_number())
}

fn quote_for(id: Id, guests: Seats, dates: Dates?) -> Quote? {
  requote(desk.book, id, guests, try dates, clock.today, clock.now)
}

fn outcome_of(shown: Quote?, arrive: time.Date?, leave: time.Date?) -> Outcome {
  if shown is some(found) { return explain.outcome(desk.book, found) }
  detail = if arrive is none or leave is none {
    "Give both dates."
  } else {
    "Check the dates. A stay is 1 to {max_nights} nights."
  }

  Outcome { headline: explain.cannot_change, detail }
}

// The chart takes in the options, and the stay as it's booked unless that's weeks away.
fn period_for(booked: Dates, options: [Quote]) -> Period {
  var stays = options.map(it => it.dates)
  if (booked.arrive - stays[0].arrive).abs() <= 2 * suggest.days_either_way { stays.push(booked) }
  Period.around(stays, clock.today)
}

view Guests(edit guests: Seats) {
  live fewer = Seats.of(@guests - 1)
  live more = Seats.of(@guests + 1)

  <div class="guests" role="group" aria-label="Guests">
    <button disabled={@fewer is none} on.click={@guests = @fewer else @guests}>"− Guest"</button>
    <output>{words.guests(@guests)}</output>
    <button disabled={@more is none} on.click={@guests = @more else @guests}>"+ Guest"</button>
  </div>
}
