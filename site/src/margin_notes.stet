// The margin of a berth's page.
import ../../share/dates
import ../../share/money { Money }
import ../../share/nights { Day }
import ../../src/ledger { Sheet }
import ../../src/margin { Amendable, MarginNote }
import ./payment_forms { CorrectDayDialog, StrikeOutDialog }

// It has the notes about the month that's open, or just those about the night that's picked.
pub view Margin(berth_id: Text, sheet: Sheet, edit picked: Day?) {
  var shows_all = false
  var striking: MarginNote? = none
  var redating: MarginNote? = none
  live first = @picked else sheet.month.first_day().day_number()
  live last = @picked else sheet.month.last_day().day_number()
  live shown = sheet.margin.filter(note => {
    is_about(note, @first, @last)
      or (@picked is none
        and (@shows_all or (note.nights.is_empty() and @first <= note.filed_under <= @last)))
  })

  <aside
    id="margin"
    class="margin"
    class.for-one-night={@picked is not none}
    aria-label="The margin"
  >
    <header>
      if @picked is some(day) {
        <h2>"Night of {dates.short(day)}"</h2>
        <button class="link no-print" on.click={@picked = none}>"Whole month"</button>
      } else {
        <h2>"In the margin"</h2>
        <label class="no-print">
          <input type="checkbox" checked={edit @shows_all}/>"Every note"
        </label>
      }
    </header>
    if @shown.is_empty() { <p class="hint">"Nothing has been written about this."</p> }
    <ol>
      for note in @shown.reversed() {
        <li>
          <span class="note-number">"{note.number}"</span>
          <NoteText note={note}/>
          <Moved
            amount={note.shifts
              .filter(shift => @picked is none or @picked == shift.night)
              .sum(shift => shift.amount)}
          />
          if not sheet.is_earlier and note.marks.amendable is some(entry) {
            <div class="row no-print">
              <button
                class="link"
                aria-label="Correct the day of note {note.number}"
                on.click={@redating = note}
              >
                "Correct the day"
              </button>

              // Under a correction, this would seem to strike out only that.
              if entry.id == note.number {
                <button
                  class="link"
                  aria-label="Strike out note {note.number}"
                  on.click={@striking = note}
                >
                  "Strike out"
                </button>
              }
            </div>
          }
        </li>
      }
    </ol>
  </aside>
  if @striking is some(note) {
    <StrikeOutDialog berth_id={berth_id} id={note.number} on.close={@striking = none}>
      <NoteText note={note}/>
    </StrikeOutDialog>
  }
  if @redating is some(note) and still_amendable(sheet, note) is some(entry) {
    <CorrectDayDialog berth_id={berth_id} entry={entry} on.close={@redating = none}>
      <NoteText note={note}/>
    </CorrectDayDialog>
  }
}

// Another manager may amend it while the form is open, so this looks at the note as it's now sent.
fn still_amendable(sheet: Sheet, note: MarginNote) -> Amendable? {
  sheet.margin.first_where(it => it.number == note.number)?.marks.amendable
}

fn is_about(note: MarginNote, first: Day, last: Day) -> Bool {
  note.nights.any(span => span.from <= last and first < span.to)
}

pub view NoteText(note: MarginNote) {
  <div class="note">
    <strong>
      {note.heading}
      if note.marks.is_corrected { <i class="red-ink">" · corrected"</i> }
      if note.marks.is_struck_out { <i class="red-ink">" · struck out"</i> }
    </strong>
    for i, line in note.lines key i {
      if line.was is some(was) { <p><del>{was}</del></p> }
      if line.now is some(now) {
        <p>
          if note.marks.is_struck_out { <del>{now}</del> } else { {now} }
        </p>
      }
    }
    if note.remark is some(remark) { <p>"“{remark}”"</p> }
    <small>{note.signed}</small>
  </div>
}

view Moved(amount: Money) {
  if amount != 0 {
    <b class="moved" class.red-ink={amount < 0}>{money.signed_text(amount)}</b>
  }
}
