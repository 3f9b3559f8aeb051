// How each holder's credit got from an earlier day's figure to today's.
import fields
import extra/data_table { Query }
import ../../share/dates
import ../../share/money { Money }
import ../../share/nights { Day }
import ../../src/credit_rows { Reckoning, CreditRow }
import ./margin_notes { NoteText }

pub view SinceThen(reckoning: Reckoning) {
  live moved = reckoning.rows.filter(it => not it.corrections.is_empty())

  <section class="stack since">
    <h2>"Written since {dates.with_year(reckoning.day)}"</h2>
    if @moved.is_empty() {
      <p class="hint">"Nothing written since then has moved the credit for {reckoning.year}."</p>
    }
    for row in @moved key "{row.berth_id}/{row.tenure}" {
      <Bridge row={row} day={reckoning.day}/>
    }
  </section>
}

// A line that's for a correction has its place in the row's list.
data Line {
  label: Text,
  earned: Money,
  to_come: Money,
  is_total: Bool = false,
  correction: Int? = none,
}

pub Line is fields.Fields

fn lines(row: CreditRow, day: Day) -> List<Line> {
  CreditRow { then, since_passed, now, .. } = row
  var found = List<Line>()
  found.push(Line {
    label: "As it read on {dates.short(day)}",
    earned: then.earned,
    to_come: then.to_come,
    is_total: true,
  })

  if since_passed != 0 {
    found.push(Line {
      label: "Nights that have passed since",
      earned: since_passed,
      to_come: -since_passed,
    })
  }

  for i, correction in row.corrections {
    moved = correction.moved
    found.push(Line {
      label: "Note {correction.note.number}",
      earned: moved.earned,
      to_come: moved.to_come,
      correction: i,
    })
  }

  found.push(Line {
    label: "As it reads today",
    earned: now.earned,
    to_come: now.to_come,
    is_total: true,
  })

  found
}

view Bridge(row: CreditRow, day: Day) {
  live title: Text = "{row.holder}, berth {row.berth}"
  live columns = [
    data_table.column("label", @title, sortable: false, cell_class: "wrap"),
    data_table.column("earned", "Earned", sortable: false),
    data_table.column("to_come", "To come", sortable: false),
  ]
  live table =
    data_table.table(lines(row, day), line => line.label, @columns, Query { page_size: 1000 })

  <data_table.Table table={@table} label={@title} cards={false} class="ruled bridge">
    view cell(line, field) {
      amount = if field == "earned" { line.earned } else { line.to_come }
      if field == "label" {
        <Label line={line} row={row}/>
      } else if line.is_total {
        <b>{money.text(amount)}</b>
      } else {
        <Change amount={amount}/>
      }
    }
  </data_table.Table>
}

view Label(line: Line, row: CreditRow) {
  if line.correction is some(i) and row.corrections.get(i) is some(correction) {
    <NoteText note={correction.note}/>
  } else if line.is_total {
    <b>{line.label}</b>
  } else {
    "{line.label}"
  }
}

pub view Change(amount: Money) {
  if amount == 0 {
    <span class="muted">"–"</span>
  } else {
    <span class.red-ink={amount < 0}>{money.signed_text(amount)}</span>
  }
}
