// This bar stays in view, with what would come of it and the buttons that decide.
import ../explain { Outcome }

pub view VerdictBar(outcome: Outcome, children: view()) {
  <footer class="verdict">
    <p class="outcome" role="status">
      <strong class.loss={outcome.is_gain == false} class.gain={outcome.is_gain == true}>
        {outcome.headline}
      </strong>
      <span>{outcome.detail}</span>
    </p>
    children()
  </footer>
}
