// One month of a berth's nights, with a ruled line for each.
import extra/data_table { Query }
import ../../share/dates
import ../../share/money
import ../../share/nights { Day }
import ../../src/ledger { Night, Sheet }
import ./year_strip { nights_in }

pub view NightsTable(sheet: Sheet) {
  live columns = [
    data_table.column("day", "Night of", has_data: false),
    data_table.column("use", "The berth", cell_class: "wrap", has_data: false),
    data_table.column("fee", "Fee", numeric: true, has_data: false),
    data_table.column(
      "credit",
      "Credit",
      hidden: sheet.summary is none,
      numeric: true,
      has_data: false,
    ),
  ]
  live table = data_table.table(
    nights_in(sheet, sheet.month),
    night => "{night.day}",
    @columns,
    Query { page_size: 31 },
  )

  <div class="nights">
    <h2>{dates.month(sheet.month)}</h2>
    <data_table.Table table={@table} label="Nights" cards={false} class="ruled">
      view cell(night, field) {
        match field {
          "day" => <span class.red-ink={night.day == sheet.today}>{dates.short(night.day)}</span>
          "use" => <UseOf night={night}/>
          "fee" => if night.fee is some(fee) { {money.text(fee)} }
          else => <CreditFor night={night} today={sheet.today}/>
        }
      }
    </data_table.Table>
    if sheet.summary is not none {
      <p class="hint">"Credit in brackets is still to come. It's owed once the night is over."</p>
    }
  </div>
}

view UseOf(night: Night) {
  <span class="swatch use-{night.use.name}"></span>
  match night.use {
    :home => <span class="muted">"Holder's own"</span>
    :free => "Away, not lent"
    :lent => if night.visitor is some(boat) {
      "Lent to " <i>{boat}</i>
    } else {
      "Lent to a visitor"
    }
  }
  if night.is_asked_back { <i class="red-ink">" · asked back"</i> }
}

view CreditFor(night: Night, today: Day) {
  if night.credit is some(credit) {
    if night.day < today {
      <b>{money.text(credit)}</b>
    } else {
      <span class="muted">"({money.text(credit)})"</span>
    }
  }
}
