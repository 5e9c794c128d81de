// The cabins night by night, with the river below them.
import ../chart_layout { Period }
import ../desk/clock
import ../desk/desk
import ../rules/days { date_of }
import ../rules/gaps
import ../rules/places { Cabin, CabinId, Id, Stay }
import ../rules/quote { FreeCabin, Quote }
import ../words
import ./river { River }

const least_day_width = 32  // This is in pixels.

// A stay that's drawn as if it had been accepted.
pub data Proposal { name: Text, quote: Quote, cabin: FreeCabin? }

pub view Chart(period: Period, proposal: Proposal? = none, highlighted: Id? = none) {
  live arrival = if highlighted is some(id) {
    desk.book.places.stays.get(id)?.dates.arrive
  } else {
    proposal.map(it => first_day_to_show(it.quote))
  }

  // On a narrow screen the chart scrolls, and is kept on the stay that it's about.
  task follow_the_stay {
    restart on period, @arrival

    await next_draw()
    if @arrival is some(day) {
      Window.scroll("chart", (day - period.first - 1) * least_day_width, 0)
    }
  }

  <figure class="chart">
    <div
      id="chart"
      class="scroller"
      tabindex="0"
      role="group"
      aria-label="Cabins and boat runs by day"
    >
      <div class="rows" style.--days={period.days} style.--least-day-width="{least_day_width}px">
        <Days period={period}/>
        for id, cabin in desk.book.places.cabins key id {
          <CabinRow
            id={id}
            cabin={cabin}
            period={period}
            proposal={proposal}
            highlighted={highlighted}
          />
        }
        if proposal is some(proposed) and proposed.cabin is none {
          <span class="label">"No cabin"</span>
          <div class="lane"><Proposed proposal={proposed} period={period}/></div>
        }
        <div class="label banks"><span>"Lodge"</span><span>{desk.book.terms.town}</span></div>
        <River period={period} quote={copy proposal?.quote}/>
      </div>
    </div>
    <Legend proposal={proposal}/>
  </figure>
}

// For a party that's at the lodge, it's the end of the stay that's in question.
fn first_day_to_show(quote: Quote) -> Int {
  is_here = quote.replaces is not none and quote.dates.arrive <= clock.today
  if is_here { max(quote.dates.arrive, quote.dates.leave - 5) } else { quote.dates.arrive }
}

view Days(period: Period) {
  <span class="label month">"{words.month(period.first)} {date_of(period.first).year}"</span>
  <div class="days">
    for day in period.first..period.end() {
      date = date_of(day)
      <span class.today={day == clock.today} class.weekend={date.weekday() > 5}>
        <small>
          if date.day == 1 { {words.month(day)} } else { {words.weekday(day)} }
        </small>
        "{date.day}"
      </span>
    }
  </div>
}

view CabinRow(id: CabinId, cabin: Cabin, period: Period, proposal: Proposal?, highlighted: Id?) {
  live here = if proposal?.cabin?.id == id { proposal } else { none }
  live replaced = proposal?.quote.replaces?.id

  <span class="label">"{cabin.name} " <small>"{cabin.beds}"</small></span>
  <div class="lane" data-cabin={id}>
    for night in gaps.unsellable_nights(desk.book, id, clock.today, without: @replaced) {
      is_vacated = proposal?.quote.replaces?.stay.cabin == id
        and proposal?.cabin?.vacated_nights.has(night) == true
      <Gap night={night} period={period} is_new={is_vacated}/>
    }
    for stay_id, stay in desk.book.places.stays
        if stay.cabin == id and stay_id != @replaced
        key stay_id {
      <Bar id={stay_id} stay={stay} period={period} is_highlighted={stay_id == highlighted}/>
    }
    if @here is some(proposed) {
      for night in proposed.cabin?.stranded_nights else [] {
        <Gap night={night} period={period} is_new={true}/>
      }
      <Proposed proposal={proposed} period={period}/>
    }
  </div>
}

view Bar(id: Id, stay: Stay, period: Period, is_highlighted: Bool) {
  stretch = period.stretch(stay.dates.arrive, stay.dates.leave) else return
  entry = desk.book.entries.get(id) else return
  name = entry.request.party.name

  <a
    class="bar"
    class.held={entry.status is :offered(_, _)}
    class.highlighted={is_highlighted}
    href="/requests/{id}"
    data-tip="{name}, {words.guests(stay.guests)}, {words.span(stay.dates, clock.today)}"
    style.left="{stretch.left}%"
    style.width="{stretch.width}%"
  >
    <span>"{name} "</span>
    <small>"{stay.guests}"</small>
  </a>
}

view Proposed(proposal: Proposal, period: Period) {
  stretch = period.stretch(proposal.quote.dates.arrive, proposal.quote.dates.leave) else return

  <span
    class="bar proposed"
    class.blocked={proposal.quote.obstacle is not none}
    style.left="{stretch.left}%"
    style.width="{stretch.width}%"
  >
    <span>"{proposal.name} "</span>
    <small>"{proposal.quote.guests}"</small>
  </span>
}

view Gap(night: Int, period: Period, is_new: Bool) {
  stretch = period.stretch(night, night + 1) else return

  <span
    class="gap"
    class.new={is_new}
    role="img"
    aria-label="The night of {words.day_name(night)} can't be sold"
    style.left="{stretch.left}%"
    style.width="{stretch.width}%"
  ></span>
}

view Legend(proposal: Proposal?) {
  <figcaption>
    if proposal is some(proposed) {
      what = if proposed.quote.replaces is none { "request" } else { "change" }
      <span><i class="bar proposed"></i>"This {what}, and its new runs"</span>
    }
    <span><i class="bar"></i>"Accepted"</span>
    <span><i class="bar held"></i>"On offer"</span>
    <span><i class="gap"></i>"Unsellable"</span>
    <span><i class="line"></i>"Run, with seats taken"</span>
    <span><i class="line unladen"></i>"Empty run"</span>
  </figcaption>
}
