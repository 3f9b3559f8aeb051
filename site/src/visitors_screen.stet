// The staff's register of visiting boats.
import fields
import time
import extra/data_table { DataTable }
import ../../share/dates
import ../../share/money { Money }
import ../../src/account
import ../../src/stays { StayRow }
import ./layout { Book }
import ./stay_dialog { StayDialog, key_of }
import ./year_strip { YearTurner }

data Line {
  id: Text,
  boat: Text,
  skipper: Text,
  berth: Text,
  berth_id: Text,
  arrives: time.Date,
  leaves: time.Date,
  nights: Int,
  fees: Money,
}

pub Line is fields.Fields

fn Line.new(row: StayRow) -> Line {
  visit = row.booking.visit
  Line {
    id: key_of(row.booking),
    boat: visit.boat,
    skipper: visit.skipper,
    berth: row.berth,
    berth_id: row.booking.berth_id,
    arrives: visit.dates.from,
    leaves: visit.dates.to,
    nights: row.nights,
    fees: row.fees,
  }
}

view VisitorsScreen(edit year: Int? = none) at "/visitors" in Book {
  live register = await Server.stays.list(@year)

  <title>"Visitors"</title>
  <header>
    <h1>"Visitors"</h1>
    <YearTurner year={@register.year} on.turn={@year = value}/>
    <a class="button primary" href="/visitors/new">"Enter a visitor"</a>
  </header>
  <VisitorsTable rows={@register.rows} year={@register.year}/>
}

pub view BerthVisitors(berth_id: Text, year: Int) {
  live register = Server.stays.list(year)

  if @register is some(register) {
    <VisitorsTable
      rows={register.rows.filter(row => row.booking.berth_id == berth_id)}
      year={year}
    />
  }
}

view VisitorsTable(rows: List<StayRow>, year: Int) {
  var open_id: Text? = none
  live columns = [
    data_table.column("boat", "Boat"),
    data_table.column("skipper", "Skipper"),
    data_table.column("berth", "Berth", filter: true),
    data_table.column("arrives", "Arrives"),
    data_table.column("leaves", "Leaves"),
    data_table.column("nights", "Nights"),
    data_table.column("fees", "Fees"),
    data_table.actions_column("Amend", width: 96),
  ]
  live table = data_table.table(
    rows.map(row => Line(row)),
    line => line.id,
    @columns,
    default_sort: "-arrives",
  )

  <DataTable
    table={@table}
    label="Visitors"
    empty="No visitors have been entered for {year}."
    class="ruled visitors"
  >
    view cell(line, field) {
      match field {
        "boat" => <i>{line.boat}</i>
        "berth" => <a href="/berths/{line.berth_id}?month={line.arrives.year_month()}">
          {line.berth}
        </a>
        "arrives" => "{dates.short(line.arrives.day_number())}"
        "leaves" => "{dates.short(line.leaves.day_number())}"
        "fees" => "{money.text(line.fees)}"
        "actions" => <button
          class="small"
          aria-label="Amend {line.boat}"
          on.click={@open_id = line.id}
        >
          "Amend"
        </button>
        else => "{@table.cell_text(line, field)}"
      }
    }
  </DataTable>
  if rows.first_where(row => @open_id == key_of(row.booking)) is some(row) {
    <StayDialog booking={row.booking} on.close={@open_id = none}/>
  }
}
