// Putting a stay right once it's in the book. Each of these can move a holder's credit, so each
// takes a reason for the margin.
import calls { Edit, Seen }
import time
import server/backend { Tx, User }
import ../share/dates
import ../share/money { Rate }
import ../share/nights { Span }
import ./entries { Change, Remark, Stay }
import ./meaning
import ./objections
import ./page { Page }
import ./state { State, permit }
import ./stays { Booking, Visit }

pub type Reason = Remark where not it.is_blank(), "Say why, for whoever reads this in the autumn."

export mutation correct(
  user: User,
  edit db: State,
  edit tx: Tx,
  berth_id: Text,
  id: Int,
  change: Edit<Visit>,
  reason: Reason,
) -> Visit {
  var stay = standing(db, user, berth_id, id)
  was = stays.booking(db, user, berth_id, id, stay).visit
  visit = change.over(was)
  if visit == was { return visit }

  stay.size = visit.size
  stay.nights = visit.dates.checked_span()
  stays.check_not_entered_twice(db, user, (berth_id, id), visit.visitor(), stay.nights)
  if visit.visitor() != was.visitor() { stay.visitor_id = db.add_visitor(edit tx, visit.visitor()) }
  db.write(tx, berth_id, :stay(id, stay), remark: reason)
  visit
}

export mutation strike_out(
  user: User,
  edit db: State,
  edit tx: Tx,
  seen: Seen<Booking>,
  reason: Reason,
) {
  _ = unchanged(db, user, seen)
  db.write(tx, seen.value.berth_id, :stay(seen.value.id, none), remark: reason)
}

export mutation move(
  user: User,
  edit db: State,
  edit tx: Tx,
  seen: Seen<Booking>,
  day: time.Date,
  to_berth_id: Text,
  reason: Reason,
) {
  stay = unchanged(db, user, seen)
  if not stay.nights.has(day.day_number()) {
    fail calls.invalid("Choose one of the nights of the stay, {dates.range(stay.nights)}.")
  }

  rest = Span { from: day.day_number(), to: stay.nights.to }
  vacate(edit db, tx, user, seen.value, rest, to_berth_id, reason)
}

export mutation reprice(
  user: User,
  edit db: State,
  edit tx: Tx,
  seen: Seen<Booking>,
  rate: Rate,
  reason: Reason,
) {
  permit(user, :manage)
  stay = unchanged(db, user, seen)
  if rate == stay.rate { return }
  db.write(tx, seen.value.berth_id, :stay(seen.value.id, Stay { ..stay, rate }), remark: reason)
}

// Takes a run of nights out of a stay, and gives the boat those in another berth if there is one.
// It keeps the fee that it was quoted, and that berth's holder gets their own share of it.
pub fn vacate(
  edit db: State,
  tx: Tx,
  user: User,
  booking: Booking,
  lost: Span,
  to_berth_id: Text?,
  reason: Remark,
) {
  claim if succeeds
      and (old db).saved_page(booking.berth_id) is some(was)
      and meaning.is_sound(was) {
    db.saved_page(booking.berth_id) is some(now) and is_vacated(lost, was, now)
  }

  if to_berth_id == booking.berth_id { fail calls.invalid("The boat is already in that berth.") }

  stay = standing(db, user, booking.berth_id, booking.id)
  if not lost.is_within(stay.nights) { panic("a stay loses only nights that it has") }
  change = cut(booking.id, stay, lost, db.next_number(booking.berth_id))
  proof {
    if db.saved_page(booking.berth_id) is some(was) {
      cuts_vacate(was, booking.id, stay, lost, db.next_number(booking.berth_id))
    }
  }

  db.write(tx, booking.berth_id, change, remark: reason)

  new_berth_id = to_berth_id else return
  rate = Rate { fee: stay.rate.fee, share: db.page_for(user, new_berth_id).berth.rate.share }
  moved = Stay { ..stay, nights: lost, rate }
  db.write(tx, new_berth_id, :stay(db.next_number(new_berth_id), moved), remark: reason)
}

// The first of the nights that are left keep the stay's id.
fn cut(id: Int, stay: Stay, lost: Span, later_id: Int) -> Change {
  if stay.nights.around(lost) is not none { return :split(id, lost, later_id) }
  kept = nights.span(stay.nights.from, lost.from) else nights.span(lost.to, stay.nights.to)
  :stay(id, kept.map(span => Stay { ..stay, nights: span }))
}

// The berth is empty on the lost nights, and as it was on all the others.
spec fn is_vacated(lost: Span, was: Page, now: Page) -> Bool {
  meaning.is_sound(now) and identical(now.absences, was.absences) and every night: Int {
    if meaning.covers(lost, night) {
      not meaning.is_lent(now, night)
    } else {
      meaning.is_lent_alike(was, now, night)
    }
  }
}

proof fn cuts_vacate(page: Page, id: Int, stay: Stay, lost: Span, later_id: Int) {
  claim if meaning.is_sound(page)
      and page.stays.get(id) == stay
      and lost.is_within(stay.nights)
      and objections.taken(page, cut(id, stay, lost, later_id)) is some(after) {
    is_vacated(lost, page, after)
  }
}

fn standing(db: State, user: User, berth_id: Str, id: Int) -> Stay {
  permit(user, :enter_visitors)
  page = db.page_for(user, berth_id)
  page.stays.get(id) else fail calls.not_found("That stay has been struck out or moved.")
}

fn unchanged(db: State, user: User, seen: Seen<Booking>) -> Stay {
  Booking { berth_id, id, .. } = seen.value
  stay = standing(db, user, berth_id, id)
  seen.check_unchanged(stays.booking(db, user, berth_id, id, stay))
  stay
}
