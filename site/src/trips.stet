// A berth's dates away, and the buttons that change them.
import calls
import widgets/dialog
import widgets/toasts
import ../../share/dates
import ../../share/nights { Day, Span }
import ../../src/absences { Outcome, Trip }
import ../../src/harbor_time { Dates }
import ../../src/ledger { Declined }
import ./trip_forms { ChangeDatesDialog, ReturnDialog }

pub view Trips(trips: List<Trip>, today: Day, may_change: Bool) {
  if trips.is_empty() { <p class="empty">"No dates away have been given yet."</p> }
  <ul class="list trips">
    for trip in trips {
      <TripRow trip={trip} today={today} may_change={may_change}/>
    }
  </ul>
}

view TripRow(trip: Trip, today: Day, may_change: Bool) {
  live decision = calls.deciding_on(trip)
  live name = dates.range(trip.nights)
  var is_returning = false
  var is_changing = false

  fn change_to(away: Dates?) { finish(await Server.absences.change(@decision.seen, away)) }

  fn finish(outcome: Outcome) {
    (@is_returning, @is_changing) = (false, false)
    match outcome {
      :written => toasts.show("That's in the book.", kind: :success)
      :waits_for_manager =>
        toasts.show("A visitor has the berth then, so this waits for the manager.", kind: :warning)
    }
  }

  <li tabindex="-1">
    <div>
      <b>{@name}</b>
      <small>"{dates.night_count(trip.nights.count())}, {progress(trip.nights, today)}"</small>
    </div>
    if may_change {
      <button aria-label="Return early from {@name}" on.click={@is_returning = true}>
        "Return early"
      </button>
      <button class="ghost" aria-label="Change {@name}" on.click={@is_changing = true}>
        "Change"
      </button>
      <button
        class="ghost"
        aria-label="Call off {@name}"
        on.click={
          if await dialog.confirm(
            "Call off {@name}?",
            accept: "Call it off",
            decline: "Keep it",
            is_destructive: true,
          ) {
            await change_to(none)
          }
        }
      >
        "Call off"
      </button>
    }
    if @is_returning {
      <ReturnDialog
        trip={trip}
        on.save={finish(await Server.absences.return_early(@decision.seen, value))}
        on.close={@is_returning = false}
      />
    }
    if @is_changing {
      <ChangeDatesDialog
        trip={trip}
        on.save={await change_to(value)}
        on.close={@is_changing = false}
      />
    }
  </li>
}

fn progress(span: Span, today: Day) -> Str {
  if today < span.from { "still to come" } else if span.has(today) { "away now" } else { "over" }
}

// An early return in words, to follow "asks" or "asked".
pub fn return_text(standing: Span, wanted: Span?) -> Text {
  span = wanted else return "to call off {dates.range(standing)}"
  if span.from == standing.from {
    return "to be back on {dates.short(span.to)} instead of {dates.short(standing.to)}"
  }

  "to be away {dates.range(span)} instead of {dates.range(standing)}"
}

pub view WaitingNotice(trip: Trip, may_change: Bool) {
  live decision = calls.deciding_on(trip)

  if trip.waiting is some(early_return) {
    <div class="pinned waiting">
      <p>
        <b>"Waiting for the manager. "</b>
        "The holder has asked {return_text(trip.nights, early_return.wanted)}. Until that's answered, the old dates stand."
      </p>
      if may_change {
        <button on.click={await Server.absences.withdraw_return(@decision.seen)}>"Withdraw"</button>
      }
    </div>
  }
}

pub view DeclinedNotice(declined: Declined) {
  <div class="pinned">
    <p>
      <b>"Early return declined. "</b>
      "The holder asked {return_text(declined.nights, declined.wanted)}. The old dates stand."
      if declined.reply is some(reply) { " {reply.words}" }
    </p>
  </div>
}
