// A table that leads from one total to another, with a line for each thing that moved it.
import fields
import extra/data_table { Query }
import ../../share/money { Money }
import ../../src/margin { MarginNote }
import ./figures { SignedAmount }
import ./margin_notes { NoteText }

pub type Kind = total | passing_nights | note(MarginNote)

// It has an amount for each of the bridge's columns.
pub data Line { label: Text, kind: Kind, amounts: List<Money> }

pub fn total(label: Str, amounts: [Money]) -> Line { Line { label, kind: :total, amounts } }

pub fn passing_nights(amounts: [Money]) -> Line {
  Line { label: "Nights that have passed since", kind: :passing_nights, amounts }
}

pub fn later_note(note: MarginNote, amounts: [Money]) -> Line {
  Line { label: "Note {note.number}", kind: :note(note), amounts }
}

// The table is given only each line's label and place, so that it doesn't go through the notes.
data Place { label: Text, index: Int }

pub Place is fields.Fields

// `title` heads the lines' labels, and `headings` their amounts.
pub view Bridge(
  label: Str,
  title: Str,
  headings: List<Text>,
  lines: List<Line>,
  query: Query,
  ...div,
) {
  live columns = [data_table.column("label", title, sortable: false, cell_class: "wrap")]
    + List.filled_by(headings.size, i => {
      data_table.column("{i}", headings[i], numeric: true, has_data: false)
    })
  live places = List.filled_by(lines.size, index => Place { label: lines[index].label, index })
  live table = data_table.table(@places, place => place.label, @columns, query)

  <data_table.Table table={@table} label={label} cards={false} class="ruled" ...>
    view cell(place, field) {
      line = lines.get(place.index) else return
      if field.to_int() is some(column) {
        amount = line.amounts[column]
        if line.kind is :total {
          <b>{money.text(amount)}</b>
        } else {
          <SignedAmount amount={amount}/>
        }
      } else {
        match line.kind {
          :total => <b>{line.label}</b>
          :passing_nights => "{line.label}"
          :note(note) => <NoteText note={note}/>
        }
      }
    }
  </data_table.Table>
}
