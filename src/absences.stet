// A holder's dates away.
import calls { Seen }
import time
import zone { Zone }
import server/backend { ServerZone, Tx, User }
import ../share/dates
import ../share/nights { Day, Span }
import ./entries { Absence, Change, EarlyReturn }
import ./harbor_time { Dates, day_of }
import ./meaning
import ./objections
import ./page { Page }
import ./state { State, is_holder, may, permit }

// An absence as someone saw it. `waiting` is an early return that the manager has yet to answer.
pub data Trip { berth_id: Text, key id: Int, nights: Span, waiting: EarlyReturn? }

pub type Outcome = written | waits_for_manager

fn trip(berth_id: Str, page: Page, id: Int, absence: Absence) -> Trip {
  Trip { berth_id, id, nights: absence.nights, waiting: page.early_returns.get(id) }
}

// The latest comes first.
export query list(user: User, db: State, berth_id: Text) -> List<Trip> {
  page = db.page_for(user, berth_id)
  page.absences
    .map((id, absence) => trip(berth_id, page, id, absence))
    .sorted_by(it => -it.nights.from)
}

// The dates are the present holder's.
export mutation give(
  user: User,
  zone: ServerZone,
  edit db: State,
  edit tx: Tx,
  berth_id: Text,
  away: Dates,
) {
  permit(user, :give_dates)
  page = db.page_for(user, berth_id)
  absence = Absence { tenure: page.tenure(), nights: away.checked_span() }
  check_adds_no_past_night(user, absence.nights, none, day_of(tx.now, zone))
  if db.latest_handover_day(zone, berth_id, page) is some(day) and absence.nights.from < day {
    fail calls.invalid(
      "These dates begin before the handover on {dates.with_year(day)}. Choose whose they are."
    )
  }

  check_held_the_berth(db, zone, berth_id, page, absence, none)
  check_not_asked_for(page, none, absence.nights)
  db.write(tx, berth_id, :absence(db.next_number(berth_id), absence))
}

// This is for news that arrives after the berth has changed hands.
export mutation give_for_holder(
  user: User,
  zone: ServerZone,
  edit db: State,
  edit tx: Tx,
  berth_id: Text,
  tenure: Int,
  away: Dates,
) {
  permit(user, :manage)
  page = db.page_for(user, berth_id)
  if not (0 <= tenure <= page.tenure()) {
    fail calls.not_found("The berth has had no such holder.")
  }

  absence = Absence { tenure, nights: away.checked_span() }
  check_held_the_berth(db, zone, berth_id, page, absence, none)
  check_not_asked_for(page, none, absence.nights)
  db.write(tx, berth_id, :absence(db.next_number(berth_id), absence))
}

// `away` is none to call the trip off. New dates take the place of any that were waiting.
export mutation change(
  user: User,
  zone: ServerZone,
  edit db: State,
  edit tx: Tx,
  seen: Seen<Trip>,
  away: Dates?,
) -> Outcome {
  claim if succeeds {
    (old db).saved_page(seen.value.berth_id) is some(was)
      and db.saved_page(seen.value.berth_id) is some(now)
      and is_right_outcome(was, now, seen.value.id, nights_of(away), result)
  }

  // A holder whose screen is up to date is never refused a return, or calling the trip off.
  claim if is_holder(user)
      and tx.role == user.role
      and tx.user_id == user.id
      and (old db).saved_page(seen.value.berth_id) is some(was)
      and meaning.is_sound(was)
      and is_own_return(user, was, seen, away) {
    succeeds
  }

  (page, absence) = unchanged(db, user, seen)
  Trip { berth_id, id, waiting, .. } = seen.value
  wanted = away.map(given => given.checked_span())
  if wanted is some(span) {
    check_adds_no_past_night(user, span, absence.nights, day_of(tx.now, zone))
    changed = Absence { ..absence, nights: span }
    check_held_the_berth(db, zone, berth_id, page, changed, absence.nights)
    check_not_asked_for(page, id, span)
  }

  new_dates: Change = :absence(id, wanted.map(span => Absence { ..absence, nights: span }))
  if objections.to_change(page, new_dates) == :visitor_in_the_way {
    request = EarlyReturn { wanted }
    if waiting != request { db.write(tx, berth_id, :early_return(id, request)) }
    return :waits_for_manager
  }

  if waiting is not none { db.write(tx, berth_id, :answer(id, :withdrawn)) }
  if wanted != absence.nights { db.write(tx, berth_id, new_dates) }
  :written
}

// New dates wait exactly when they take back a visitor's night, and then both entries stand as they
// were. Otherwise they're written at once.
spec fn is_right_outcome(was: Page, now: Page, id: Int, wanted: Span?, outcome: Outcome) -> Bool {
  now.stays == was.stays
    and every other: Int {
      other == id
        or (now.absences.get(other) == was.absences.get(other)
          and now.early_returns.get(other) == was.early_returns.get(other))
    }
    and if meaning.clashes(was, id, wanted) {
      outcome is :waits_for_manager
        and now.absences == was.absences
        and now.early_returns.get(id) is some(request)
        and request.wanted == wanted
    } else {
      outcome is :written
        and now.absences.get(id)?.nights == wanted
        and not now.early_returns.has(id)
    }
}

spec fn is_own_return(user: User, page: Page, seen: Seen<Trip>, away: Dates?) -> Bool {
  page.berth.holder.account_id == user.id
    and page.absences.get(seen.value.id) is some(absence)
    and absence.tenure == page.former_holders.size
    and absence.nights == seen.value.nights
    and page.early_returns.get(seen.value.id) == seen.value.waiting
    and identical(seen, Seen.of(seen.value))
    and (away is none
      or (nights_of(away) is some(wanted)
        and absence.nights.from <= wanted.from
        and wanted.to <= absence.nights.to
        and wanted.to - wanted.from <= 366))
}

spec fn nights_of(away: Dates?) -> Span? {
  given = try away
  nights.span(given.from.day_number(), given.to.day_number())
}

// `day` is when the holder will be back.
export mutation return_early(
  user: User,
  zone: ServerZone,
  edit db: State,
  edit tx: Tx,
  seen: Seen<Trip>,
  day: time.Date,
) -> Outcome {
  // The trip gains no night, and asks for none that it would gain if that were granted.
  spec id = seen.value.id
  claim if succeeds {
    (old db).saved_page(seen.value.berth_id) is some(was)
      and db.saved_page(seen.value.berth_id) is some(now)
      and every night: Int {
        if meaning.has_or_asks_for(now, id, night) {
          meaning.covers(was.absences.get(id)?.nights, night)
        }
      }
  }

  // A holder whose screen is up to date can come back on any day after leaving, and before the end.
  claim if is_holder(user)
      and tx.role == user.role
      and tx.user_id == user.id
      and (old db).saved_page(seen.value.berth_id) is some(was)
      and meaning.is_sound(was)
      and is_own_return(user, was, seen, none)
      and seen.value.nights.count() <= 366
      and seen.value.nights.from < day.day_number() < seen.value.nights.to
      and not (seen.value.waiting?.wanted is some(wish) and day.day_number() <= wish.from) {
    succeeds
  }

  _ = unchanged(db, user, seen)
  (booked, wished) = (seen.value.nights, seen.value.waiting?.wanted)
  leaving = nights.day_of_leaving(booked, wished)
  if leaving >= booked.to {
    fail calls.invalid("The dates that are waiting are after this trip. Change or withdraw them.")
  }

  // The book's own day of coming back is early for someone who has asked to stay away longer.
  latest = if wished is some(span) and span.to > booked.to { booked.to + 1 } else { booked.to }
  if day.day_number() <= leaving {
    fail calls.invalid(
      "Choose a day after {dates.short(leaving)}, or call the trip off.",
      field: "day",
    )
  }

  if day.day_number() >= latest {
    fail calls.invalid(
      "Choose a day before {dates.short(latest)}. To stay away longer, change the dates.",
      field: "day",
    )
  }

  change(user, zone, edit db, edit tx, seen, Dates { from: nights.date(leaving), to: day })
}

export mutation withdraw_return(user: User, edit db: State, edit tx: Tx, seen: Seen<Trip>) {
  _ = unchanged(db, user, seen)
  if seen.value.waiting is none { fail calls.invalid("No early return is waiting.") }
  db.write(tx, seen.value.berth_id, :answer(seen.value.id, :withdrawn))
}

// Finds the absence, if the user may change it and it's still as they saw it.
fn unchanged(db: State, user: User, seen: Seen<Trip>) -> (Page, Absence) {
  claim if succeeds {
    db.saved_page(seen.value.berth_id) is some(saved)
      and saved.absences.get(seen.value.id) == result.1
      and result.0.absences.get(seen.value.id) == result.1
      and saved.early_returns.get(seen.value.id) == seen.value.waiting
      and every night: Int {
        if meaning.covers(result.1.nights, night) {
          meaning.is_lent(result.0, night) == meaning.is_lent(saved, night)
        }
      }
  }

  permit(user, :give_dates)
  Trip { berth_id, id, .. } = seen.value
  page = db.page_for(user, berth_id)
  absence =
    copy (page.absences.get(id) else fail calls.not_found("Those dates have been called off."))
  seen.check_unchanged(trip(berth_id, page, id, absence))
  (page, absence)
}

fn check_adds_no_past_night(user: User, wanted: Span, standing: Span?, today: Day) {
  if may(user, :manage) { return }
  for night in wanted.from..min(wanted.to, today) {
    if standing?.has(night) != true {
      fail calls.invalid(
        "The night of {dates.short(night)} has passed. Ask the manager to enter it for you."
      )
    }
  }
}

// Otherwise the return that's waiting couldn't be granted. `id` is none for a new trip. In a book
// from before this rule, a trip may have such a night already, and can keep it.
fn check_not_asked_for(page: Page, id: Int?, wanted: Span) {
  standing = if id is some(known) { page.absences.get(known)?.nights } else { none }
  for other_id, request in page.early_returns {
    asked = request.wanted else continue
    for night in max(wanted.from, asked.from)..min(wanted.to, asked.to) {
      if id != other_id and standing?.has(night) != true {
        fail calls.invalid(
          "That overlaps dates that are waiting for the manager, {dates.range(asked)}."
        )
      }
    }
  }
}

// Credit goes to whoever is away, so it has to have been their berth. A handover may be written
// down late, and so only says when the old holder's time was over.
pub fn check_held_the_berth(
  db: State,
  local: Zone,
  berth_id: Str,
  page: Page,
  wanted: Absence,
  standing: Span?,
) {
  if standing is some(span) and wanted.nights.is_within(span) { return }

  if db.handover_day(local, berth_id, wanted.tenure) is some(day) and day < wanted.nights.to {
    fail calls.invalid(
      "A former holder's dates away have to be over by the handover, on {dates.with_year(day)}."
    )
  }

  if page.absences.any(
    (_, other) => is_out_of_turn(other, wanted) or is_out_of_turn(wanted, other)
  ) {
    fail calls.invalid("The berth was another holder's then. Check whose dates these are.")
  }
}

fn is_out_of_turn(first: Absence, second: Absence) -> Bool {
  first.nights.to <= second.nights.from and first.tenure > second.tenure
}
