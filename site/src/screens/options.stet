// The dates that were asked for and those that are suggested, side by side.
import ../desk/clock
import ../explain
import ../rules/days { Dates }
import ../rules/quote { Quote }
import ../words
import ./margin { Margin }

pub view Options(asked: Quote, suggestions: [Quote], shown: Dates, on.choose: Dates) {
  <div class="options" role="group" aria-label="Dates">
    <Option
      title={if asked.is_as_booked() { "As booked" } else { "As asked" }}
      quote={asked}
      shown={shown}
      on.choose={on.choose(value)}
    />
    for found in suggestions key (found.dates.arrive, found.dates.leave) {
      title = explain.change_of_plan(asked.dates, found.dates)
      <Option title={title} quote={found} shown={shown} on.choose={on.choose(value)}/>
    }
    if suggestions.is_empty() {
      <p class="no-better">
        if asked.obstacle is none {
          "There's no better boat to share within a week."
        } else {
          "No dates within a week have room for them."
        }
      </p>
    }
  </div>
}

view Option(title: Str, quote: Quote, shown: Dates, on.choose: Dates) {
  <button class="option" aria-pressed={quote.dates == shown} on.click={on.choose(quote.dates)}>
    <small class="title">{title}</small>
    <strong>{words.span(quote.dates, clock.today)}</strong>
    <Margin quote={quote}/>
    <small class="detail">
      if quote.obstacle is none {
        {words.extra_runs(quote.extra_runs())}
      } else {
        "can't be booked"
      }
    </small>
  </button>
}
