// The main screen: the queue, and beside it the request that's open.
import icons { Icon }
import ../desk/clock
import ../desk/desk
import ../explain
import ../rules/places { Id }
import ../rules/request { Entry, Identity, Offer }
import ../words
import ./backup { SampleNotice }
import ./more_time_form { MoreTimeForm }
import ./queue { Queue }
import ./request_form { RequestForm }
import ./standing { Standing }
import ./weigh { Weigh }

// With nothing chosen, a wide screen opens the oldest request, and a phone shows just the queue.
pub view Requests(chosen: Id?) {
  var is_adding = false

  // Each form has its own copy, since the queue may move on while she types.
  var editing: (Id, Entry)? = none
  var extending: (Identity, Text, Offer)? = none
  live open = chosen else desk.queue.first()

  fn close_the_form() { (@is_adding, @editing, @extending) = (false, none, none) }

  fn ask_for_last_day(who: Identity) {
    @extending = desk.book.offer_to(who.id).map(offer => (who, desk.book.name_of(who.id), offer))
  }

  task close_on_leaving {
    restart on chosen

    close_the_form()
  }

  <main class="requests" class.has-choice={chosen is not none}>
    <div class="side">
      <button class="add" on.click={@is_adding = true}>
        <Icon name={icons.plus}/>"New request"
      </button>
      <Queue open={@open}/>
      <SampleNotice/>
    </div>
    <article class="sheet" tabindex="-1">
      <a class="back" href="/"><Icon name={icons.arrow_left}/>"All requests"</a>
      if @open is some(id) and desk.book.entries.get(id) is some(entry) {
        who = entry.request.identity(id)
        <Details
          key={who}
          id={id}
          entry={entry}
          on.edit={@editing = (id, copy entry)}
          on.more_time={ask_for_last_day(who)}
        />
      } else if chosen is none {
        <div class="empty">
          <img src="/river.svg" alt=""/>
          <h1>"The river is quiet"</h1>
          <p>"When someone writes to ask for a stay, add their request here."</p>
        </div>
      } else {
        <div class="empty"><h1>"That request isn't in the book"</h1></div>
      }
    </article>
    if @is_adding or @editing is not none {
      <RequestForm editing={@editing} on.close={close_the_form()}/>
    }
    if @extending is some((who, name, offer)) {
      <MoreTimeForm who={who} name={name} opened_on={offer} on.close={close_the_form()}/>
    }
  </main>
}

view Details(id: Id, entry: Entry, on.edit, on.more_time) {
  live request = entry.request
  live offer = desk.book.offer_to(id)

  <header>
    <hgroup>
      <h1>{@request.party.name}</h1>
      <p>"{words.guests(@request.guests)} · wrote on {words.day_name(@request.received)}"</p>
    </hgroup>
    if not @request.party.note.is_blank() { <p class="note">{@request.party.note}</p> }
    <button class="ghost small edit" on.click={on.edit()}>
      <Icon name={icons.pencil}/>"Edit"
    </button>
  </header>
  if entry.status is :lapsed(until) {
    <div class="alert warning expired">
      <div>
        <p>"Your offer expired after {words.day_name(until)}, and its places are free again."</p>
        if @offer is some(offer) {
          <p>"It was for {explain.offer(desk.book, offer, clock.today)}."</p>
        }
      </div>
      if @offer is not none { <button on.click={on.more_time()}>"More time"</button> }
    </div>
  }
  if entry.status.is_open() {
    <Weigh key={@request.wanted} id={id} request={@request}/>
  } else {
    <Standing id={id} entry={entry} on.more_time={on.more_time()}/>
  }
}
