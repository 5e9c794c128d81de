// A request that has had its verdict: how it stands, and what can still be done about it.
import icons { Icon }
import widgets/dialog
import ../chart_layout { Period }
import ../desk/clock
import ../desk/desk
import ../rules/boat { Run }
import ../rules/places { Stay }
import ../rules/quote { free_cabins }
import ../rules/request { Card, Status }
import ../rules/timetable { run_down, run_up }
import ../words
import ./change_stay { ChangeStay }
import ./chart { Chart }
import ./money
import ./questions { is_sure_to_drop_letter }
import ./reply { Reply }

pub view Standing(card: Card, on.more_time) {
  var is_changing = false

  live stay = desk.book.places.stays.get(card.who.id)
  live changing = if @is_changing { desk.book.accepted_stay(card.who.id) } else { none }

  task stop_changing {
    restart on card.entry.status.holds_places()

    @is_changing = false
  }

  // A question about this request closes when the request goes.
  task withdraw_questions {
    on_exit(() => {
      ask_to_cancel.stop()
      ask_about_no_show.stop()
      ask_to_reopen.stop()
    })

    await until false
  }

  // What can be done about a stay changes on the minute that one of its runs leaves.
  task follow_the_time { await clock.follow_the_time() }

  <section
    class="standing"
    class.held={card.entry.status is :offered(_, _)}
    class.closed={@stay is none}
  >
    <div role="status">
      <h2>{headline(card.entry.status)}</h2>
      <p>{summary(card, @stay)}</p>
    </div>
    if @changing is none {
      <Actions
        card={card}
        stay={@stay}
        on.change_stay={@is_changing = true}
        on.more_time={on.more_time()}
      />
      if desk.queue.first() is some(next) {
        <a class="button" href="/requests/{next}">
          "Next request" <Icon name={icons.arrow_right}/>
        </a>
      }
    }
  </section>
  if @changing is some(was) {
    // It starts over if another tab changes the stay, or their run up leaves.
    has_come_up = has_left(run_up(was.dates))
    <ChangeStay
      key={(was, has_come_up)}
      card={card}
      was={was}
      has_come_up={has_come_up}
      on.close={@is_changing = false}
    />
  } else {
    if @stay is some(booked) and card.entry.request.party.companions.size >= booked.guests {
      <p class="alert warning">
        "There are now more names than guests, so the passenger list leaves out "
        "{words.listed(card.entry.request.party.companions[booked.guests - 1..])}. "
        "Use Edit to say who's coming."
      </p>
    }
    <Reply card={card}/>
    if @stay is some(booked) and clock.today < booked.dates.arrive {
      <OtherCabins card={card} stay={booked}/>
    }
    if @stay is some(booked) {
      <Chart period={Period.around([booked.dates], clock.today)} highlighted={card.who.id}/>
    }
  }
}

fn has_left(run: Run) -> Bool { desk.book.places.boat.has_left(run, clock.today, clock.now) }

fn headline(status: Status) -> Text {
  match status {
    :offered(_, until) => "On offer until the end of {words.day_name(until)}"
    :accepted(_) => "Accepted"
    :declined => "Declined"
    :canceled(_) => "Canceled"
    :waiting | :lapsed(_) => "Waiting"
  }
}

fn summary(card: Card, stay: Stay?) -> Text {
  asked = words.span(card.entry.request.wanted, clock.today)
  match (card.entry.status, stay) {
    (:accepted(price), some(booked)) => describe(card, booked, price)
    (:offered(price, _), some(held)) => "{describe(card, held, price)} They had asked for {asked}."
    (:canceled(dates), _) => "They were to stay {words.span(dates, clock.today)}."
    else => "They had asked for {asked}."
  }
}

fn describe(card: Card, stay: Stay, price: Int) -> Text {
  cabin = desk.book.places.cabin_name(stay.cabin)
  "{words.span(stay.dates, clock.today)} in {cabin}, for {money.price_for(card.who.id, price)}."
}

view Actions(card: Card, stay: Stay?, on.change_stay, on.more_time) {
  match card.entry.status {
    :offered(_, _) => {
      <button on.click={desk.attempt(:verdict(card.who, :offer_taken))}>"They said yes"</button>
      <button on.click={desk.attempt(:verdict(card.who, :offer_refused))}>"They said no"</button>
      <button on.click={on.more_time()}>"More time"</button>
    }
    :accepted(_) => if stay is some(booked) and not has_left(run_down(booked.dates)) {
      <button on.click={on.change_stay()}>"Change stay"</button>
      if clock.today < booked.dates.arrive {
        <button on.click={ask_to_cancel(card)}>"Cancel stay"</button>
      } else {
        <button on.click={ask_about_no_show(card)}>"No-show"</button>
      }
    }
    else => <button on.click={ask_to_reopen(card)}>"Back to the queue"</button>
  }
}

// Moving a party can close a gap, or make room for another. Its reply doesn't name its cabin.
view OtherCabins(card: Card, stay: Stay) {
  live free = free_cabins(desk.book, stay.guests, stay.dates, clock.today)

  if @free.is_empty() { return }
  <div class="row other-cabins">
    <span class="muted">"Also free on these nights:"</span>
    for cabin in @free {
      <button class="small" on.click={desk.attempt(:move(card.who, cabin.id))}>
        "Move to {desk.book.places.cabin_name(cabin.id)}"
      </button>
    }
  </div>
}

action ask_to_cancel(card: Card) {
  skip if running

  is_sure = await dialog.confirm(
    "Cancel {card.name()}'s stay?",
    detail: "Their cabin and their seats will be free for others.",
    accept: "Yes, cancel it",
    decline: "Keep it",
    is_destructive: true,
  )

  if is_sure { desk.attempt(:verdict(card.who, :cancel)) }
}

action ask_about_no_show(card: Card) {
  skip if running

  is_sure = await dialog.confirm(
    "Mark {card.name()} as a no-show?",
    detail: "Their stay will be canceled, and their cabin and their seats will be free for others.",
    accept: "Yes, they didn't come",
    decline: "Keep the stay",
    is_destructive: true,
  )

  if is_sure { desk.attempt(:no_show(card.who)) }
}

action ask_to_reopen(card: Card) {
  skip if running

  question = "Put {card.name()} back in the queue?"
  if not desk.has_unsent_cancellation(card.who) {
    desk.attempt(:verdict(card.who, :reopen(is_warned: false)))
  } else if await is_sure_to_drop_letter(
    card.who.id,
    question,
    "Yes, drop the letter",
    "Keep the letter",
  ) {
    desk.attempt(:verdict(card.who, :reopen(is_warned: true)))
  }
}
