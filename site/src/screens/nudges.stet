// The dates that are being weighed, with buttons that move them by a day.
import ../rules/days { Dates }
import ../words

pub view Nudges(dates: Dates, keeps_arrival: Bool = false, on.change: Dates) {
  <div class="nudges">
    <p>
      <strong>"{words.day_name(dates.arrive)} to {words.day_name(dates.leave)}"</strong>
      ", {words.nights(dates.nights())}"
    </p>
    <div role="group" aria-label="Try other dates">
      for nudge in Nudge.all if not keeps_arrival or nudge.arrive == 0 {
        moved = Dates.between(dates.arrive + nudge.arrive, dates.leave + nudge.leave)
        <button
          class="ghost small"
          disabled={moved is none}
          on.click={if moved is some(other) { on.change(other) }}
        >
          {nudge.label}
        </button>
      }
    </div>
  </div>
}

table Nudge | label: Str  | arrive: Int | leave: Int {
  earlier   | "← Earlier" | -1          | -1
  later     | "Later →"   | 1           | 1
  shorter   | "− Night"   | 0           | -1
  longer    | "+ Night"   | 0           | 1
}
