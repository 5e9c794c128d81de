// The frame round every screen, and each screen's address.
import icons { Icon }
import router
import widgets/dialog
import widgets/shortcuts { Command }
import widgets/toasts
import widgets/tooltips
import ./desk/clock
import ./desk/deeds { Replacement }
import ./desk/desk
import ./desk/shelf
import ./desk/undo
import ./rules/book { Book }
import ./rules/history { Direction, History }
import ./rules/places { Id }
import ./sample
import ./screens/backup { SetAsideNotice, UnreadableNotice, UnsavedNotice }
import ./screens/boat_runs { BoatRuns }
import ./screens/calendar { Calendar }
import ./screens/lodge { Lodge }
import ./screens/questions { is_sure_to_drop_letter }
import ./screens/reply { Replies }
import ./screens/requests { Requests }

// The day was read from the clock, and not from the screen, and the book has been brought to it.
spec fn is_up_to_date(book: Book, day: Int) -> Bool {
  book.is_ready_for(day) and (any clock.read_the_date returned told { told == day })
}

// These are the changes that depend on the date. Only the sample's verdicts have made-up days.
claim before Book.move(book, _, _, day) { is_up_to_date(book, day) }

claim before Book.refit(book, _, _, day, now) {
  is_up_to_date(book, day) and (any clock.read_the_time returned told { told == now })
}

claim before Book.set_terms(book, _, day, now) {
  is_up_to_date(book, day) and (any clock.read_the_time returned told { told == now })
}

claim before Book.change_stay(book, _, _, _, day, now) {
  is_up_to_date(book, day) and (any clock.read_the_time returned told { told == now })
}

claim before Book.record_no_show(book, _, day, now) {
  is_up_to_date(book, day) and (any clock.read_the_time returned told { told == now })
}

claim before Book.give_more_time(book, _, _, _, day) { is_up_to_date(book, day) }
claim before Book.decide(book, _, _, day) { sample.begin called or is_up_to_date(book, day) }

// Undo and Redo go by the clock too, and only a step that replaces the whole book is let off.
claim before History.step(_, _, _, day, now) {
  (any clock.read_the_date returned told { told == day })
    and (any clock.read_the_time returned told { told == now })
}

claim never uses History.record_replacement except [desk.replace_book]

// No deed, Undo or Redo is saved until the desk has caught up with the clock and the other tabs.
claim before shelf.change(_) { desk.prepare_to_save returned _ }
claim before shelf.replace(_) { desk.prepare_to_save returned _ }

// No screen's change can make an offer expire early.
claim never uses Book.expire_offers except [desk.change, Book.as_of]

// The book is only replaced after the owner has said yes.
claim before desk.replace_book(_) { dialog.confirm returned true }
claim before Replacement.in_place_of(_, _, _) { dialog.confirm returned true }

// Nor is a party taken for a no-show without her yes.
claim before Book.record_no_show(_, _, _, _) { dialog.confirm returned true }

// The rules are only told that she has agreed to drop a cancellation if she has said yes to the
// warning about that same request.
claim before Book.remove(_, id, is_warned) {
  not is_warned or is_sure_to_drop_letter(id) returned true
}

claim before Book.decide(_, id, verdict, _) {
  verdict != :reopen(is_warned: true) or is_sure_to_drop_letter(id) returned true
}

// A request is only changed once the book has been found to have the one that was meant, and not
// another with its number.
spec fn is_the_one_meant(book: Book, id: Id) -> Bool {
  any Book.number_of(_, who) returned _ { who.id == id and book.has(who) }
}

claim before Book.decide(book, id, _, _) { sample.begin called or is_the_one_meant(book, id) }
claim before Book.mark_reply_sent(book, id, _) { sample.begin called or is_the_one_meant(book, id) }
claim before Book.move(book, id, _, _) { is_the_one_meant(book, id) }
claim before Book.change_stay(book, id, _, _, _, _) { is_the_one_meant(book, id) }
claim before Book.record_no_show(book, id, _, _) { is_the_one_meant(book, id) }
claim before Book.give_more_time(book, id, _, _, _) { is_the_one_meant(book, id) }
claim before Book.correct(book, id, _, _) { is_the_one_meant(book, id) }
claim before Book.remove(book, id, _) { is_the_one_meant(book, id) }

const commands = [
  Command { id: Direction.undo, label: "Undo", keys: "mod+z" },
  Command { id: Direction.redo, label: "Redo", keys: "mod+shift+z" },
]

view Frame(children: view()) {
  var keys = shortcuts.Listener()
  live section = router.segments().first() else ""
  live is_on_requests = @section is "" | "requests"

  // While the Lodge form has unsaved changes, she'd mean those, and not the book's.
  fn press(key: KeyEvent) {
    if not lodge.has_unsaved_changes and @keys.press(key, commands) is some(step) {
      undo.step(step)
    }
  }

  <div class="shell" on.keydown={press(event)}>
    <header class="dark">
      <a class="brand" href="/">
        <Icon name={icons.tree_palm}/><span>{desk.book.terms.lodge}</span>
      </a>
      <nav>
        <Link to="/" icon={icons.inbox} count={desk.queue.size} is_current={@is_on_requests}>
          "Requests"
        </Link>
        <Link to="/calendar" icon={icons.calendar_days} is_current={@section == "calendar"}>
          "Calendar"
        </Link>
        <Link to="/boat" icon={icons.ship} is_current={@section == "boat"}>"Boat"</Link>
        <Link
          to="/replies"
          icon={icons.mail}
          count={desk.unsent_replies.size}
          is_current={@section == "replies"}
        >
          "Replies"
        </Link>
        <Link to="/lodge" icon={icons.settings_2} is_current={@section == "lodge"}>"Lodge"</Link>
      </nav>
      <div class="row">
        <button class="ghost" disabled={not undo.can_undo} on.click={undo.step(:undo)}>
          <Icon name={icons.undo_2}/>"Undo"
        </button>
        <button
          class="ghost icon"
          aria-label="Redo"
          data-tip="Redo"
          disabled={not undo.can_redo}
          on.click={undo.step(:redo)}
        >
          <Icon name={icons.redo_2}/>
        </button>
      </div>
    </header>
    <UnreadableNotice/>
    <SetAsideNotice/>
    <UnsavedNotice/>
    children()
    <dialog.ConfirmDialog/>
    <toasts.ToastList class={if @is_on_requests { "on-requests" }}/>
    <tooltips.Tooltips/>
  </div>
}

view Link(to: Href, icon: icons.Drawing, is_current: Bool, count: Int = 0, children: view()) {
  <a href={to} aria-current={if is_current { "page" }}>
    <Icon name={icon}/>
    children()
    if count > 0 { <span class="count">" {count}"</span> }
  </a>
}

view Home() at "/" in Frame {
  <title>"Room and a Boat Seat"</title>
  <Requests chosen={none}/>
}

view OneRequest(id: Id) at "/requests/{id}" in Frame {
  <title>"Request {id} · Room and a Boat Seat"</title>
  <Requests chosen={id}/>
}

view CalendarScreen() at "/calendar" in Frame {
  <title>"Calendar · Room and a Boat Seat"</title>
  <Calendar/>
}

view BoatScreen() at "/boat" in Frame {
  <title>"Boat timetable · Room and a Boat Seat"</title>
  <BoatRuns/>
}

view RepliesScreen() at "/replies" in Frame {
  <title>"Replies · Room and a Boat Seat"</title>
  <Replies/>
}

view LodgeScreen() at "/lodge" in Frame {
  <title>"Lodge · Room and a Boat Seat"</title>
  <Lodge/>
}

view NotFound() at else in Frame {
  <title>"Not found"</title>
  <main class="flow narrow">
    <h1>"There's nothing on this stretch of the river"</h1>
    <p><a href="/">"Back to the requests"</a></p>
  </main>
}
