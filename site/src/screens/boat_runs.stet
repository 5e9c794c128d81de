// The boat's timetable, from today on.
import fields
import icons { Icon }
import extra/data_table { column }
import ../desk/clock
import ../desk/desk
import ../explain
import ../manifest { Sailing }
import ../words
import ./money
import ./passenger_list { PassengerList }

data Row { half_day: Int, day: Text, route: Text, hours: Text, parties: Text }
Row is fields.Fields

// A timetable only makes sense in order of time, so it can't be sorted.
const columns = [
  column("day", "Day", sortable: false, width: 150),
  column("route", "Run", sortable: false, width: 170, cell_class: "wrap"),
  column("hours", "Hours", sortable: false, width: 130),
  column("seats", "Seats", width: 180, has_data: false),
  column("parties", "Parties", sortable: false, cell_class: "wrap"),
  column("list", "Passengers", width: 110, has_data: false),
]

live sailings = manifest.sailings(desk.book, clock.today)

fn sailing_at(half_day: Int) -> Sailing? {
  @sailings.first_where(sailing => sailing.run.half_day() == half_day)
}

fn row_for(sailing: Sailing) -> Row {
  (book, run) = (desk.book, sailing.run)
  Row {
    half_day: run.half_day(),
    day: words.full_day_name(run.day, clock.today),
    route: explain.route(book, run),
    hours: words.hours(book.places.boat.hours(run.way)),
    parties: words.listed(book.riders(run).map(id => book.name_of(id))),
  }
}

pub view BoatRuns() {
  var open: Int? = none

  live listed = if @open is some(half_day) { sailing_at(half_day) } else { none }
  live table =
    data_table.table(@sailings.map(row_for), row => "{row.half_day}", columns, is_paged: false)

  <main class="flow" class.has-list={@listed is not none}>
    <header>
      <hgroup><h1>"Boat timetable"</h1><p>{whereabouts()}</p></hgroup>
      <button on.click={Window.print()}><Icon name={icons.printer}/>"Print"</button>
    </header>
    <Totals/>
    <data_table.Table
      table={@table}
      class="framed"
      label="Runs"
      empty="The boat has no runs ahead. Accept a request, and they'll appear here."
    >
      view cell(row, field) {
        sailing = sailing_at(row.half_day) else return
        match field {
          "seats" => <Seats sailing={sailing}/>
          "parties" => <Parties sailing={sailing} names={row.parties}/>
          "list" => if not sailing.passengers.is_empty() {
            <button
              class="small"
              aria-label="Passengers on {explain.run_name(sailing.run)}"
              on.click={@open = row.half_day}
            >
              "List"
            </button>
          }
          else => "{@table.cell_text(row, field)}"
        }
      }
    </data_table.Table>
    if @listed is some(sailing) {
      <PassengerList sailing={sailing} on.close={@open = none}/>
    }
  </main>
}

fn whereabouts() -> Text {
  is_at_lodge = desk.book.places.timetable().last_where(run => run.day < clock.today)?.way == :up
  "The boat starts today {if is_at_lodge { "at the lodge" } else { "in {desk.book.terms.town}" }}."
}

view Totals() {
  <dl class="stats">
    <div><dt>"Runs ahead"</dt><dd>"{@sailings.size}"</dd></div>
    <div><dt>"Empty runs"</dt><dd>"{@sailings.count(it => it.passengers.is_empty())}"</dd></div>
    <div>
      <dt>"Seats taken"</dt>
      <dd>
        "{@sailings.sum(it => it.passengers.size)} of {@sailings.size * desk.book.places.boat.seats}"
      </dd>
    </div>
    <div><dt>"Cost"</dt><dd>{money.amount(@sailings.size * desk.book.terms.run_cost)}</dd></div>
  </dl>
}

view Seats(sailing: Sailing) {
  live seats = desk.book.places.boat.seats

  <span class="seats">
    <span class="hull {sailing.run.way.name}" aria-hidden="true">
      for seat in 0..@seats {
        passenger = sailing.passengers.get(seat)
        <i class.taken={passenger is not none} class.held={passenger?.is_on_offer == true}></i>
      }
    </span>
    " {sailing.passengers.size} of {@seats}"
  </span>
}

view Parties(sailing: Sailing, names: Str) {
  if sailing.passengers.is_empty() {
    is_spare = desk.book.places.spare_runs.any(run => run == sailing.run)
    <span class="unladen">
      if is_spare { "Went empty" } else { "Empty, to fetch the next party" }
    </span>
  }
  "{names} "
  if sailing.is_tentative {
    <span class="badge warning">"only if an offer is taken"</span>
  } else if sailing.seats_on_offer() > 0 {
    <span class="badge warning">"{sailing.seats_on_offer()} on offer"</span>
  }
}
