// One month of a berth's nights, with a ruled line for each.
import extra/data_table { Query }
import ../../share/dates
import ../../share/money
import ../../share/nights { Day }
import ../../src/ledger { Night, Sheet }
import ./year_strip { nights_in }

pub view NightsTable(sheet: Sheet, edit picked: Day?) {
  live columns = [
    data_table.column("day", "Night of", has_data: false),
    data_table.column("use", "The berth", cell_class: "wrap", has_data: false),
    data_table.column("fee", "Fee", numeric: true, has_data: false),
    data_table.column(
      "credit",
      "Credit",
      hidden: sheet.summary is none,
      numeric: true,
      has_data: false,
    ),
    data_table.column(
      "notes",
      "Notes",
      hidden: sheet.summary is none,
      numeric: true,
      has_data: false,
    ),
  ]
  live table = data_table.table(
    nights_in(sheet, sheet.month),
    night => "{night.day}",
    @columns,
    Query { page_size: 31 },
  )

  fn pick(day: Day) {
    @picked = day

    // On a narrow screen, the margin is under the nights.
    if Window.matches_media("(max-width: 60rem)") { Window.scroll_to("margin") }
  }

  <div class="nights">
    <h2>{dates.month(sheet.month)}</h2>
    <data_table.Table table={@table} label="Nights" cards={false} class="ruled">
      view cell(night, field) {
        match field {
          "day" => <button
            class="plain row-link"
            class.red-ink={night.day == sheet.today}
            aria-current={if @picked == night.day { "true" }}
            on.click={pick(night.day)}
          >
            {dates.short(night.day)}
          </button>
          "use" => <UseOf night={night}/>
          "fee" => if night.fee is some(fee) { {money.text(fee)} }
          "notes" => <small class="red-ink">{notes_that_moved(sheet, night.day)}</small>
          else => <CreditFor night={night} today={sheet.today}/>
        }
      }
    </data_table.Table>
    if sheet.summary is not none {
      <p class="hint">
        "Pick a night to see the notes that explain it. Credit in brackets is earned once its night is over."
      </p>
    }
  </div>
}

fn notes_that_moved(sheet: Sheet, day: Day) -> Text {
  sheet.margin
    .filter(note => note.shifts.any(shift => shift.night == day))
    .map(note => "{note.number}")
    .join(", ")
}

view UseOf(night: Night) {
  <span class="swatch use-{night.use.name}"></span>
  match night.use {
    :home => <span class="muted">"Holder's own"</span>
    :free => "Away, not lent"
    :lent => if night.visitor is some(boat) {
      "Lent to " <i>{boat}</i>
    } else {
      "Lent to a visitor"
    }
  }
  if night.is_asked_back { <i class="red-ink">" · asked back"</i> }
}

view CreditFor(night: Night, today: Day) {
  if night.credit is some(credit) {
    if night.day < today {
      <b>{money.text(credit)}</b>
    } else {
      <span class="muted">"({money.text(credit)})"</span>
    }
  }
}
