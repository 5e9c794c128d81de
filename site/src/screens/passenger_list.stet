// One run's passengers, seat by seat, to print for the boatman.
import fields
import icons { Icon }
import extra/data_table { column }
import widgets/dialog
import ../desk/clock
import ../desk/desk
import ../explain
import ../manifest { Passenger, Sailing }
import ../words

data Row { seat: Int, name: Text, cabin: Text, note: Text }
Row is fields.Fields

const columns = [
  column("seat", "Seat", sortable: false, width: 56),
  column("name", "Name", sortable: false, cell_class: "wrap"),
  column("cabin", "Cabin", sortable: false, width: 100),
  column("note", "Note", sortable: false, cell_class: "wrap"),
]

fn row_for(seat: Int, passenger: Passenger) -> Row {
  name = passenger.name else "Guest of {desk.book.name_of(passenger.party)}"
  Row {
    seat,
    name: if passenger.is_on_offer { "{name} (on offer)" } else { name },
    cabin: passenger.cabin,
    note: passenger.note,
  }
}

pub view PassengerList(sailing: Sailing, on.close) {
  live rows = List.filled_by(sailing.passengers.size, i => row_for(i + 1, sailing.passengers[i]))
  live table = data_table.table(@rows, row => "{row.seat}", columns, is_paged: false)

  <dialog.Dialog class="passenger-list" aria-label="Passenger list" on.close={on.close()}>
    <hgroup>
      <h2>
        "{words.full_day_name(sailing.run.day, clock.today)}: {explain.route(desk.book, sailing.run)}"
      </h2>
      <p>"{desk.book.terms.lodge} · {words.hours(desk.book.places.boat.hours(sailing.run.way))}"</p>
    </hgroup>
    <data_table.Table table={@table} label="Passengers" cards={false}/>
    <footer>
      <button on.click={on.close()}>"Close"</button>
      <button class="primary" on.click={Window.print()}>
        <Icon name={icons.printer}/>"Print list"
      </button>
    </footer>
  </dialog.Dialog>
}
