// The screen where the owner describes her own lodge.
import icons { Icon }
import router
import widgets/toasts
import ../desk/desk
import ../desk/shelf
import ../rules/terms { Currency }
import ../settings { Settings, TypedCabin, TypedHours }
import ./backup { Backup }

pub var has_unsaved_changes = false

pub view Lodge() {
  live saved = Settings.of(desk.book)

  <main class="flow lodge">
    <h1>"Your lodge"</h1>
    <SettingsForm saved={@saved}/>
    <Backup/>
  </main>
}

view SettingsForm(saved: Settings) {
  var typed = saved
  var began_as = saved
  var advice: Text? = none

  fn start_from(settings: Settings) { (@typed, @began_as, @advice) = (settings, settings, none) }

  // The form follows the saved settings, unless that would lose what has been typed.
  task follow_the_book {
    restart on saved

    if @typed == @began_as or @typed == saved { start_from(saved) }
  }

  task guard_unsaved_changes {
    run while @typed != saved

    @has_unsaved_changes = true
    on_exit(() => @has_unsaved_changes = false)
    await router.ask_before_leaving("Leave without saving the lodge's settings?")
  }

  fn save() {
    desk.carry_out(:settings(@began_as, @typed.checked())) catch refused {
      @advice = refused.advice
      if refused.is_overtaken { @began_as = Settings.of(desk.book) }
      return
    }

    start_from(Settings.of(desk.book))
    if not shelf.has_failed_to_save { toasts.show("The settings are saved.", kind: :success) }
  }

  <form on.submit={save()} on.input={@advice = none} novalidate>
    <div class="panels">
      <Prices typed={edit @typed}/>
      <TheBoat typed={edit @typed}/>
      <Cabins cabins={edit @typed.cabins}/>
    </div>
    <footer>
      if @advice is some(text) { <p class="alert danger" role="alert">{text}</p> }
      <button type="button" disabled={@typed == saved} on.click={start_from(saved)}>
        "Discard changes"
      </button>
      <button class="primary" disabled={@typed == saved}>"Save"</button>
    </footer>
  </form>
}

view Prices(edit typed: Settings) {
  <section>
    <h2>"Names and prices"</h2>
    <label class="whole">"Name of the lodge" <input value={edit @typed.lodge}/></label>
    <label>"Town" <input value={edit @typed.town}/></label>
    <label>
      "Currency"
      <select value={edit @typed.currency}>
        for currency in Currency.all { <option value={currency.name}>{currency.label}</option> }
      </select>
    </label>
    <label>
      "A night, per guest" <input inputmode="numeric" value={edit @typed.nightly_rate}/>
    </label>
    <label>"Cost of one run" <input inputmode="numeric" value={edit @typed.run_cost}/></label>
    <label>
      "Fewest nights sold" <input inputmode="numeric" value={edit @typed.shortest_stay}/>
    </label>
    <label>"Days to answer" <input inputmode="numeric" value={edit @typed.hold_days}/></label>
    <p class="whole">
      "A run is one way, full or empty. Prices that you've already quoted keep their figures and their currency."
    </p>
  </section>
}

view TheBoat(edit typed: Settings) {
  <section>
    <h2>"The boat"</h2>
    <label class="whole">
      "Seats for guests" <input inputmode="numeric" value={edit @typed.seats}/>
    </label>
    <Times hours={edit @typed.daylight} start="First light" end="Last light"/>
    <Times hours={edit @typed.down} start="Leaves the lodge" end="Reaches town"/>
    <Times hours={edit @typed.up} start="Leaves town" end="Reaches the lodge"/>
    <p class="whole">
      "A new town or new times write to each party with a run still to come that they alter."
    </p>
  </section>
}

view Times(edit hours: TypedHours, start: Str, end: Str) {
  <label>{start} <input type="time" value={edit @hours.start}/></label>
  <label>{end} <input type="time" value={edit @hours.end}/></label>
}

view Cabins(edit cabins: List<TypedCabin>) {
  fn add() {
    id = max(desk.book.unused_cabin_id(), (@cabins.map(cabin => cabin.id).max() else 0) + 1)
    @cabins.push(TypedCabin { id, name: "", beds: 2 })
  }

  <section class="cabins">
    <h2>"Cabins and their beds"</h2>
    for i, cabin in @cabins {
      <input
        aria-label="Name of cabin {i + 1}"
        value={edit @cabins[i].name}
        autofocus={cabin.name.is_empty()}
      />
      <input aria-label="Beds in cabin {i + 1}" inputmode="numeric" value={edit @cabins[i].beds}/>
      <button
        type="button"
        class="ghost icon"
        aria-label="Remove cabin {i + 1}"
        on.click={@cabins.retain(other => other.id != cabin.id)}
      >
        <Icon name={icons.trash_2}/>
      </button>
    }
    <button type="button" class="whole" on.click={add()}>
      <Icon name={icons.plus}/>"Add a cabin"
    </button>
  </section>
}
