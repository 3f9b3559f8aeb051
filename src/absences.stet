// A holder's dates away.
import calls { Seen }
import time
import server/backend { ServerZone, Tx, User }
import ../share/dates
import ../share/nights { Day, Span }
import ./entries { Absence, Change, EarlyReturn }
import ./harbor_time { Dates, day_of }
import ./meaning
import ./objections
import ./page { Page }
import ./state { State, is_holder, permit }
import ./trip_rules

// An absence as someone saw it. `waiting` is an early return that the manager has yet to answer.
pub data Trip { berth_id: Text, key id: Int, nights: Span, waiting: EarlyReturn? }

pub type Outcome = written | waits_for_manager

fn trip(berth_id: Str, page: Page, id: Int, absence: Absence) -> Trip {
  Trip { berth_id, id, nights: absence.nights, waiting: page.early_returns.get(id) }
}

// The latest comes first.
export query list(user: User, db: State, berth_id: Text) -> List<Trip> {
  page = db.page_for(user, berth_id)
  page.absences
    .map((id, absence) => trip(berth_id, page, id, absence))
    .sorted_by(it => -it.nights.from)
}

// The dates are the present holder's.
export mutation give(
  user: User,
  zone: ServerZone,
  edit db: State,
  edit tx: Tx,
  berth_id: Text,
  away: Dates,
) {
  permit(user, :give_dates)
  page = db.page_for(user, berth_id)
  absence = Absence { tenure: page.tenure(), nights: away.checked_span() }
  trip_rules.check(db, user, zone, day_of(tx.now, zone), berth_id, page, absence, :given)
  db.write(tx, berth_id, :absence(db.next_number(berth_id), absence))
}

// This is for news that arrives after the berth has changed hands.
export mutation give_for_holder(
  user: User,
  zone: ServerZone,
  edit db: State,
  edit tx: Tx,
  berth_id: Text,
  tenure: Int,
  away: Dates,
) {
  permit(user, :manage)
  page = db.page_for(user, berth_id)
  if not (0 <= tenure <= page.tenure()) {
    fail calls.not_found("The berth has had no such holder.")
  }

  absence = Absence { tenure, nights: away.checked_span() }
  today = day_of(tx.now, zone)
  trip_rules.check(db, user, zone, today, berth_id, page, absence, :given_for_chosen_holder)
  db.write(tx, berth_id, :absence(db.next_number(berth_id), absence))
}

// `away` is none to call the trip off. New dates take the place of any that were waiting.
export mutation change(
  user: User,
  zone: ServerZone,
  edit db: State,
  edit tx: Tx,
  seen: Seen<Trip>,
  away: Dates?,
) -> Outcome {
  claim if succeeds {
    (old db).saved_page(seen.value.berth_id) is some(was)
      and db.saved_page(seen.value.berth_id) is some(now)
      and is_right_outcome(was, now, seen.value.id, nights_of(away), result)
  }

  // A holder whose screen is up to date is never refused a return, or calling the trip off.
  claim if is_holder(user)
      and tx.role == user.role
      and tx.user_id == user.id
      and (old db).saved_page(seen.value.berth_id) is some(was)
      and meaning.is_sound(was)
      and is_own_return(user, was, seen, away) {
    succeeds
  }

  (page, absence) = unchanged(db, user, seen)
  Trip { berth_id, id, waiting, .. } = seen.value
  wanted = away.map(given => given.checked_span())
  entry = wanted.map(span => Absence { ..absence, nights: span })
  if entry is some(changed) {
    trip_rules.check(db, user, zone, day_of(tx.now, zone), berth_id, page, changed, :changed(id))
  }

  new_dates: Change = :absence(id, entry)
  if objections.to_change(page, new_dates) == :visitor_in_the_way {
    early_return = EarlyReturn { wanted }
    if waiting != early_return { db.write(tx, berth_id, :early_return(id, early_return)) }
    return :waits_for_manager
  }

  if waiting is not none { db.write(tx, berth_id, :answer(id, :withdrawn)) }
  if wanted != absence.nights { db.write(tx, berth_id, new_dates) }
  :written
}

// New dates wait exactly when they take back a visitor's night, and then both entries stand as they
// were. Otherwise they're written at once.
spec fn is_right_outcome(was: Page, now: Page, id: Int, wanted: Span?, outcome: Outcome) -> Bool {
  now.stays == was.stays
    and every other: Int {
      other == id
        or (now.absences.get(other) == was.absences.get(other)
          and now.early_returns.get(other) == was.early_returns.get(other))
    }
    and if meaning.clashes(was, id, wanted) {
      outcome is :waits_for_manager
        and now.absences == was.absences
        and now.early_returns.get(id) is some(early_return)
        and early_return.wanted == wanted
    } else {
      outcome is :written
        and now.absences.get(id)?.nights == wanted
        and not now.early_returns.has(id)
    }
}

spec fn is_own_return(user: User, page: Page, seen: Seen<Trip>, away: Dates?) -> Bool {
  page.berth.holder.account_id == user.id
    and page.absences.get(seen.value.id) is some(absence)
    and absence.tenure == page.former_holders.size
    and absence.nights == seen.value.nights
    and page.early_returns.get(seen.value.id) == seen.value.waiting
    and identical(seen, Seen.of(seen.value))
    and (away is none
      or (nights_of(away) is some(wanted)
        and absence.nights.from <= wanted.from
        and wanted.to <= absence.nights.to
        and wanted.to - wanted.from <= 366))
}

spec fn nights_of(away: Dates?) -> Span? {
  given = try away
  nights.span(given.from.day_number(), given.to.day_number())
}

// `day` is when the holder will be back.
export mutation return_early(
  user: User,
  zone: ServerZone,
  edit db: State,
  edit tx: Tx,
  seen: Seen<Trip>,
  day: time.Date,
) -> Outcome {
  // The trip gains no night, either now or if a return that's left waiting is granted.
  spec id = seen.value.id
  claim if succeeds {
    (old db).saved_page(seen.value.berth_id) is some(was)
      and db.saved_page(seen.value.berth_id) is some(now)
      and every night: Int {
        if meaning.has_or_wants(now, id, night) {
          meaning.covers(was.absences.get(id)?.nights, night)
        }
      }
  }

  // A holder whose screen is up to date can come back on any day after leaving, and before the end.
  claim if is_holder(user)
      and tx.role == user.role
      and tx.user_id == user.id
      and (old db).saved_page(seen.value.berth_id) is some(was)
      and meaning.is_sound(was)
      and is_own_return(user, was, seen, none)
      and seen.value.nights.count() <= 366
      and seen.value.nights.from < day.day_number() < seen.value.nights.to
      and not (seen.value.waiting?.wanted is some(wanted) and day.day_number() <= wanted.from) {
    succeeds
  }

  _ = unchanged(db, user, seen)
  ReturnDays { leaving, last } = return_days(seen.value) else fail calls.invalid(
    "The dates that are waiting are after this trip. Change or withdraw them."
  )

  if day.day_number() <= leaving {
    fail calls.invalid(
      "Choose a day after {dates.short(leaving)}, or call the trip off.",
      field: "day",
    )
  }

  if day.day_number() > last {
    fail calls.invalid(
      "Choose a day before {dates.short(last + 1)}. To stay away longer, change the dates.",
      field: "day",
    )
  }

  change(user, zone, edit db, edit tx, seen, Dates { from: nights.date(leaving), to: day })
}

// "Return early" takes any day that's after `leaving`, up to and including `last`.
data ReturnDays { leaving: Day, last: Day }

// Returns none if the wanted dates of a return that's waiting lie wholly after the trip.
fn return_days(away: Trip) -> ReturnDays? {
  (booked, wanted) = (away.nights, away.waiting?.wanted)
  leaving = nights.day_of_leaving(booked, wanted)
  if leaving >= booked.to { return none }

  // The book's own day of coming back is only early for someone who wants to stay away longer.
  wants_longer = wanted is some(span) and span.to > booked.to
  ReturnDays { leaving, last: if wants_longer { booked.to } else { booked.to - 1 } }
}

export mutation withdraw_return(user: User, edit db: State, edit tx: Tx, seen: Seen<Trip>) {
  _ = unchanged(db, user, seen)
  if seen.value.waiting is none { fail calls.invalid("No early return is waiting.") }
  db.write(tx, seen.value.berth_id, :answer(seen.value.id, :withdrawn))
}

// Finds the absence, if the user may change it and it's still as they saw it.
fn unchanged(db: State, user: User, seen: Seen<Trip>) -> (Page, Absence) {
  claim if succeeds {
    db.saved_page(seen.value.berth_id) is some(saved)
      and saved.absences.get(seen.value.id) == result.1
      and result.0.absences.get(seen.value.id) == result.1
      and saved.early_returns.get(seen.value.id) == seen.value.waiting
      and every night: Int {
        if meaning.covers(result.1.nights, night) {
          meaning.is_lent(result.0, night) == meaning.is_lent(saved, night)
        }
      }
  }

  permit(user, :give_dates)
  Trip { berth_id, id, .. } = seen.value
  page = db.page_for(user, berth_id)
  absence =
    copy (page.absences.get(id) else fail calls.not_found("Those dates have been called off."))
  seen.check_unchanged(trip(berth_id, page, id, absence))
  (page, absence)
}
