// The frame round every screen, and each screen's address.
import calls { CallError }
import icons { Icon }
import widgets/dialog
import widgets/toasts
import widgets/tooltips
import ./desk
import ./rules/places { Id }
import ./screens/requests { Requests }

view Frame(children: view()) {
  <div class="shell">
    <header>
      <a class="brand" href="/"><Icon name={icons.tree_palm}/>{desk.book.terms.lodge}</a>
    </header>
    children()
    <dialog.ConfirmDialog/>
    <toasts.ToastList/>
    <tooltips.Tooltips/>
  </div>
}

view Home() at "/" in Frame {
  <title>"Room and a Boat Seat"</title>
  <Requests chosen={none}/>
}

view OneRequest(id: Id) at "/requests/{id}" in Frame {
  <title>"Request {id} · Room and a Boat Seat"</title>
  <Requests chosen={id}/>
}

view NotFound(error: CallError) at else in Frame {
  <title>"Not found"</title>
  <main class="flow narrow">
    <h1>"There's nothing on this stretch of the river"</h1>
    <p><a href="/">"Back to the requests"</a></p>
  </main>
}
