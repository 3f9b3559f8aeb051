// The ways to amend a stay.
import calls
import editing { Draft }
import locale
import time
import widgets/tabs
import ../../share/dates
import ../../share/money { currency_sign }
import ../../src/account
import ../../src/corrections
import ../../src/harbor_time { Dates }
import ../../src/stays { Booking }
import ./arrival_screen { VisitFields }
import ./layout { Field, FormButtons, FormDialog, ReasonField }

table Amendment | label: Str {
  correct       | "Correct"
  move          | "Move"
  reprice       | "Change the rate"
  strike_out    | "Strike out"
}

pub fn key_of(booking: Booking) -> Text { "{booking.berth_id}/{booking.id}" }

pub view StayDialog(booking: Booking, on.close) {
  live me = Server.account.me()
  live offered = Amendment.all.filter(it => it != :reprice or @me?.rights.has(:manage) == true)
  live stay = booking.visit.dates
  var chosen = Amendment.correct

  <FormDialog title="Amend the stay of {booking.visit.boat}" on.close={on.close()}>
    <p class="hint">
      "From {dates.short(@stay.from.day_number())} to {dates.short(@stay.to.day_number())}, at {money.text(booking.nightly_fee)} a night"
    </p>
    <tabs.Tabs
      id="amendments"
      aria-label="Amendments"
      items={@offered}
      selected={@chosen}
      on.select={@chosen = value}
    >
      view label(item) { {item.label} }
    </tabs.Tabs>
    <tabs.Panel id="amendments">
      // The other forms are only hidden, so that they keep what was typed.
      for amendment in @offered key amendment {
        <div hidden={amendment != @chosen}>
          match amendment {
            :correct => <CorrectForm booking={booking} on.close={await on.close()}/>
            :move => <MoveForm booking={booking} on.close={await on.close()}/>
            :reprice => <RateForm booking={booking} on.close={await on.close()}/>
            :strike_out => <StrikeForm booking={booking} on.close={await on.close()}/>
          }
        </div>
      }
    </tabs.Panel>
  </FormDialog>
}

view CorrectForm(booking: Booking, on.close) {
  var draft = Draft.of(booking.visit)

  <form
    edits={edit @draft}
    key={key_of(booking)}
    on.submit={
      await Server.corrections.correct(booking.berth_id, booking.id, form)
      await on.close()
    }
  >
    <VisitFields visit={edit @draft}/>
    <ReasonField readers="the staff"/>
    <FormButtons submit="Sign the book" on.cancel={on.close()}/>
  </form>
}

view MoveForm(booking: Booking, on.close) {
  live decision = calls.deciding_on(booking)
  var day = likely_move(booking.visit.dates, locale.local_date(Clock.now()))
  var berth_id = ""

  <form
    on.submit={
      await Server.corrections.move(@decision.seen, @day, @berth_id, form)
      await on.close()
    }
  >
    <Field label="From the night of" type="date" value={edit @day} required/>
    <label>
      "To"
      <OtherBerths
        booking={booking}
        wanted={[Dates { from: @day, to: booking.visit.dates.to }]}
        blank="Choose a berth"
        chosen={edit @berth_id}
        required
      />
    </label>
    <ReasonField readers="the staff"/>
    <FormButtons submit="Move the boat" on.cancel={on.close()}/>
  </form>
}

// A boat that's already here moves tonight, so that its holder keeps the nights lent so far.
fn likely_move(stay: Dates, today: time.Date?) -> time.Date {
  if today is some(day) and stay.from <= day and day < stay.to { day } else { stay.from }
}

// The berths that could take a visitor for some of its nights.
pub view OtherBerths(
  booking: Booking,
  wanted: List<Dates>,
  blank: Str,
  edit chosen: Text,
  shows_count: Bool = false,
  ...select,
) {
  live found = Server.stays.openings(booking.visit.size, wanted)

  // One that's taken after it was chosen stays in the list, so that the choice doesn't change
  // unseen.
  live offered = (@found else []).filter(it => it.objection is none or it.berth_id == @chosen)

  <select value={edit @chosen} ...>
    <option value="">{blank}</option>
    for opening in @offered {
      <option value={opening.berth_id}>"Berth {opening.name}"</option>
    }
  </select>
  if @found.failure is not none {
    <small>"The boat leaves on {dates.short(booking.visit.dates.to.day_number())}."</small>
  } else if shows_count and @found is some(openings) {
    count = openings.count(it => it.objection is none)
    berths: Text = if count == 0 { "No berth" } else { count.with_noun("berth", "berths") }
    <small>"{berths} could take {booking.visit.boat}."</small>
  } else if @found is not none and @offered.is_empty() {
    <small>"No other berth fits this boat and is free for those nights."</small>
  }
}

view RateForm(booking: Booking, on.close) {
  live decision = calls.deciding_on(booking)

  <form
    on.submit={
      await Server.corrections.reprice(@decision.seen, form)
      await on.close()
    }
  >
    <div class="fields">
      <Field
        label="Fee a night ({currency_sign})"
        name="fee"
        inputmode="decimal"
        value={booking.nightly_fee}
        required
      />
      <Field
        label="Holder's share (%)"
        name="share"
        inputmode="numeric"
        value={booking.share}
        required
      />
    </div>
    <ReasonField readers="the staff"/>
    <FormButtons submit="Sign the book" on.cancel={on.close()}/>
  </form>
}

view StrikeForm(booking: Booking, on.close) {
  live decision = calls.deciding_on(booking)

  <form
    on.submit={
      await Server.corrections.strike_out(@decision.seen, form)
      await on.close()
    }
  >
    <p>
      "This is for a boat that never came. The holder loses the credit for all its nights, and the entry stays in the margin."
    </p>
    <ReasonField readers="the staff"/>
    <FormButtons submit="Strike it out" on.cancel={on.close()}/>
  </form>
}
