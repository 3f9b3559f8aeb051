// The manager's forms for settling up with a holder.
import editing { Draft }
import widgets/toasts
import ../../share/money { Money, currency_sign }
import ../../share/nights { Year }
import ../../src/entries { Direction }
import ../../src/margin { Amendable }
import ../../src/payments
import ./layout { Field, FormButtons, FormDialog, ReasonField }

// What's left to pay to one holder, or what they were overpaid, as the form was opened.
pub data Due {
  berth_id: Text,
  tenure: Int,
  year: Year,
  berth: Text,
  holder: Text,
  direction: Direction,
  amount: Money,
}

pub view TransferDialog(due: Due, on.close) {
  live is_payment = due.direction is :payment

  // This is asked as the form opens, since the screen behind it may be yesterday's.
  live starting_day = Server.payments.starting_day()

  today = @starting_day else return

  <FormDialog
    title="{due.direction.label} {if @is_payment { "to" } else { "from" }} {due.holder}"
    on.close={on.close()}
  >
    // An amount that was typed and never saved mustn't come back, or turn up for another holder.
    <form
      data-never-store=""
      on.submit={
        // allow(unchecked-edit): This only adds a note, and the server checks what's left then.
        await Server.payments.record(due.berth_id, due.tenure, due.year, due.direction, form)
        toasts.show("{due.direction.label} recorded.", kind: :success)
        await on.close()
      }
    >
      <p>
        "For berth {due.berth} in {due.year}, {money.text(due.amount)} "
        if @is_payment { "is left to pay." } else { "has been overpaid." }
      </p>
      <Field
        label="Amount ({currency_sign})"
        name="amount"
        inputmode="decimal"
        value={due.amount}
        autocomplete="off"
        required
      />
      <Field label="Paid on" name="paid_on" type="date" value={today} required/>
      <Field
        label="Remark (optional)"
        name="remark"
        placeholder="Only the manager will read this"
        autocomplete="off"
      />
      <FormButtons submit="Sign the book" on.cancel={on.close()}/>
    </form>
  </FormDialog>
}

// `children` shows the note.
pub view StrikeOutDialog(berth_id: Text, id: Int, on.close, children: view()) {
  <FormDialog title="Strike out note {id}" on.close={on.close()}>
    <form
      data-never-store=""
      on.submit={
        await Server.payments.strike_out(berth_id, id, form)
        await on.close()
      }
    >
      children()
      <p>"This is for a mistake. The note stays in the margin, but no longer counts."</p>
      <p>
        "If only its day is wrong, cancel this and use “Correct the day”. Once it's struck out, the same amount may be refused."
      </p>
      <ReasonField readers="the manager"/>
      <FormButtons submit="Strike it out" on.cancel={on.close()}/>
    </form>
  </FormDialog>
}

// `children` shows the note.
pub view CorrectDayDialog(berth_id: Text, entry: Amendable, on.close, children: view()) {
  var draft = Draft.of(nights.date(entry.paid_on))

  <FormDialog title="Correct the day of note {entry.id}" on.close={on.close()}>
    <form
      data-never-store=""
      edits={edit @draft}
      key="{berth_id}/{entry.id}"
      on.submit={
        await Server.payments.correct_day(berth_id, entry.id, form)
        await on.close()
      }
    >
      children()
      <Field label="Paid on" type="date" value={edit @draft} required/>
      <ReasonField readers="the manager"/>
      <p class="hint">"No amount changes. The new note goes in the margin of that day's month."</p>
      <FormButtons submit="Sign the book" on.cancel={on.close()}/>
    </form>
  </FormDialog>
}
