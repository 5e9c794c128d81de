// The frame round every screen, and each screen's address.
import calls { CallError }
import icons { Icon }
import ./desk
import ./screens/queue { Queue }

view Frame(children: view()) {
  <div class="shell">
    <header>
      <a class="brand" href="/"><Icon name={icons.tree_palm}/>{desk.book.terms.lodge}</a>
    </header>
    children()
  </div>
}

view Home() at "/" in Frame {
  <title>"Room and a Boat Seat"</title>
  <main class="flow"><Queue open={none}/></main>
}

view NotFound(error: CallError) at else in Frame {
  <title>"Not found"</title>
  <main class="flow narrow">
    <h1>"There's nothing on this stretch of the river"</h1>
    <p><a href="/">"Back to the requests"</a></p>
  </main>
}
