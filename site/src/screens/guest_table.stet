// Every request in the book, whatever came of it.
import fields
import locale
import time
import extra/data_table { DataTable, column }
import ../desk/desk
import ../rules/days { date_of }
import ../rules/places { Id }
import ../rules/request { Entry, Status }
import ./money

data Row {
  id: Int,
  name: Text,
  status: Text,
  guests: Int,
  arrive: time.Date,
  leave: time.Date,
  cabin: Text,
  price: Int?,
}

Row is fields.Fields

const columns = [
  column("name", "Name"),
  column("status", "Status", filter: true),
  column("guests", "Guests"),
  column("arrive", "Arrive"),
  column("leave", "Leave"),
  column("cabin", "Cabin"),
  column("price", "Price"),
]

table label(status: Status) -> Str {
  :waiting       => "Waiting"
  :offered(_, _) => "On offer"
  :lapsed(_)     => "Offer expired"
  :accepted(_)   => "Accepted"
  :declined      => "Declined"
  :canceled(_)   => "Canceled"
}

fn row_for(id: Id, entry: Entry) -> Row {
  stay = desk.book.places.stays.get(id)
  dates = if entry.status is :canceled(booked) {
    booked
  } else {
    stay?.dates else entry.request.wanted
  }

  Row {
    id,
    name: entry.request.party.name,
    status: label(entry.status),
    guests: entry.request.guests,
    arrive: date_of(dates.arrive),
    leave: date_of(dates.leave),
    cabin: if stay is some(booked) { desk.book.places.cabin_name(booked.cabin) } else { "" },
    price: if entry.status is :accepted(price) | :offered(price, _) { price } else { none },
  }
}

pub view GuestTable() {
  live rows = desk.book.entries.map(row_for)
  live table = data_table.table(@rows, row => "{row.id}", columns, default_sort: "-arrive")

  <DataTable table={@table} class="framed" label="Guests" empty="Nobody has asked to stay yet.">
    view cell(row, field) {
      match field {
        "name" => <a class="row-link" href="/requests/{row.id}">{row.name}</a>
        "arrive" => "{locale.date(row.arrive)}"
        "leave" => "{locale.date(row.leave)}"
        "price" => if row.price is some(price) { {money.price_for(row.id, price)} }
        else => "{@table.cell_text(row, field)}"
      }
    }
  </DataTable>
}
