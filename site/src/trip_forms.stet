// The forms for giving and changing dates away.
import time
import widgets/toasts
import ../../share/dates
import ../../share/nights { Span }
import ../../src/absences { Trip }
import ../../src/harbor_time { Dates }
import ../../src/ledger { Sheet }
import ./layout { Field, FormButtons, FormDialog }

pub view GiveDatesDialog(berth_id: Text, sheet: Sheet, on.close) {
  var leaving: time.Date? = none
  var chosen: Int? = none  // a holder's tenure

  // Dates from before the latest handover could be either holder's, so they start as nobody's.
  live must_choose =
    @leaving is some(day) and sheet.handed_over_on is some(handover) and day.day_number() < handover
  live present = sheet.former_holders.size
  live whose: Int? = if @chosen is none and not @must_choose { @present } else { @chosen }

  fn give(away: Dates) {
    match @chosen {
      some(tenure) => await Server.absences.give_for_holder(berth_id, tenure, away)
      none => await Server.absences.give(berth_id, away)
    }
  }

  <FormDialog title="Dates away" on.close={on.close()}>
    <form
      on.submit={
        await give(form)
        form.reset()
        toasts.show("Those dates are in the book.", kind: :success)
        on.close()
      }
    >
      <AwayFields span={none} on.leaving={@leaving = value}/>
      if not sheet.former_holders.is_empty() {
        <div>
          <label>
            "Whose dates"
            <select value={@whose} on.change={@chosen = value} required>
              if @whose is none { <option value="">"Choose a holder"</option> }
              <option value="{@present}">{sheet.holder}</option>
              for tenure, name in sheet.former_holders key tenure {
                <option value="{tenure}">"{name} (former)"</option>
              }
            </select>
          </label>
        </div>
      }
      <p class="hint">
        "The berth may be lent from the evening you leave until the morning you're back."
      </p>
      <FormButtons submit="Sign the book" on.cancel={on.close()}/>
    </form>
  </FormDialog>
}

// New dates replace any that are waiting, so the form starts from those.
pub view ChangeDatesDialog(trip: Trip, on.save: Dates, on.close) {
  <FormDialog title="Change the dates" on.close={on.close()}>
    // allow(unchecked-edit): These are sent with a Seen of the trip, which refuses a stale change.
    <form on.submit={await on.save(form)}>
      <AwayFields span={trip.waiting?.wanted else trip.nights}/>
      <p class="hint">{may_wait}</p>
      <FormButtons submit="Sign the book" on.cancel={on.close()}/>
    </form>
  </FormDialog>
}

pub view ReturnDialog(trip: Trip, on.save: time.Date, on.close) {
  live leaving = nights.day_of_leaving(trip.nights, trip.waiting?.wanted)

  fn come_back(day: time.Date) { await on.save(day) }

  <FormDialog title="Coming back early" on.close={on.close()}>
    <form on.submit={await come_back(form)}>
      <p>"The book has the berth free until {dates.long(trip.nights.to)}."</p>
      <p>
        "This goes by leaving on {dates.long(@leaving)}, "
        if @leaving == trip.nights.from {
          "as in the book."
        } else {
          "which is waiting for the manager."
        }
      </p>
      <Field label="Back on" name="day" type="date" required/>
      <p class="hint">{may_wait}</p>
      <FormButtons submit="Sign the book" on.cancel={on.close()}/>
    </form>
  </FormDialog>
}

const may_wait =
  "If a visitor has the berth on a night that you want back, the manager will decide."

view AwayFields(span: Span?, on.leaving: time.Date?) {
  <div class="fields">
    <Field
      label="Leaving on"
      name="from"
      type="date"
      value={span.map(it => nights.date(it.from))}
      on.input={on.leaving(value)}
      required
    />
    <Field
      label="Back on"
      name="to"
      type="date"
      value={span.map(it => nights.date(it.to))}
      required
    />
  </div>
}
