// Finding a berth for a visiting boat, and entering it.
import calls
import server/backend { Now, ServerZone, Tx, User }
import ../share/dates
import ../share/money { Money }
import ../share/nights { Span }
import ../share/sizes { Dimensions }
import ./entries { Name, Stay, Visitor }
import ./harbor_time { Dates }
import ./objections
import ./spelling { is_same_name }
import ./state { State, may, permit }

// What a dockhand writes down about a visitor.
pub data Visit { boat: Name, skipper: Name, size: Dimensions, dates: Dates }

pub fn Visit.visitor(self) -> Visitor { Visitor { boat: @boat, skipper: @skipper } }

// A stay as the staff saw it. The holder's `share` is none for a dockhand.
pub data Booking { berth_id: Text, id: Int, visit: Visit, nightly_fee: Money, share: Int? }

pub data StayRow { booking: Booking, berth: Text, nights: Int, fees: Money }
pub data Register { year: Int, rows: List<StayRow> }

// `objection` says why the berth can't take the boat, and is none if it can.
pub data Opening {
  key berth_id: Text,
  name: Text,
  room: Dimensions,
  nightly_fee: Money,
  objection: Text?,
}

pub fn visitor_of(db: State, user: User, stay: Stay) -> Visitor {
  permit(user, :see_harbor)
  db.visitor_for(user, stay.visitor_id) else panic("a stay's visitor is saved with it")
}

pub fn booking(db: State, user: User, berth_id: Str, id: Int, stay: Stay) -> Booking {
  Visitor { boat, skipper } = visitor_of(db, user, stay)
  visit = Visit { boat, skipper, size: stay.size, dates: Dates(stay.nights) }
  share: Int? = if may(user, :see_credit) { stay.rate.share } else { none }
  Booking { berth_id, id, visit, nightly_fee: stay.rate.fee, share }
}

// Every stay that has a night in the year, or else in this one, in order of arrival.
export query list(user: User, now: Now, zone: ServerZone, db: State, year: Int?) -> Register {
  permit(user, :see_harbor)
  open_year = harbor_time.checked_year(year else zone.to_local(now).date.year)
  var rows = List<StayRow>()
  for (berth_id, page) in db.pages_for(user) {
    for id, stay in page.stays {
      if not stay.nights.overlaps(nights.of_year(open_year)) { continue }
      rows.push(StayRow {
        booking: booking(db, user, berth_id, id, stay),
        berth: page.berth.name,
        nights: stay.nights.count(),
        fees: stay.rate.fee * stay.nights.count(),
      })
    }
  }

  Register { year: open_year, rows: rows.sorted_by(row => row.booking.visit.dates.from) }
}

// A berth has to be free for each run in `wanted`, but not in between. The shortest berth comes
// first, which leaves the long ones for long boats.
export query openings(
  user: User,
  db: State,
  size: Dimensions,
  wanted: List<Dates>,
) -> List<Opening> {
  permit(user, :enter_visitors)

  // A return takes back at most a run at each end of a trip.
  if wanted.size is not (1 | 2) { fail calls.invalid("Give one or two runs of nights.") }
  runs = wanted.map(it => it.checked_span())
  db.pages_for(user)
    .map(((berth_id, page)) => Opening {
      berth_id,
      name: page.berth.name,
      room: page.berth.room,
      nightly_fee: page.berth.rate.fee,
      objection: runs
        .filter_map(run => objections.to_stay(page, none, size, run))
        .first()
        ?.sentence(page.berth),
    })
    .sorted_by(opening => opening.room.length)
}

export mutation enter(user: User, edit db: State, edit tx: Tx, berth_id: Text, visit: Visit) {
  permit(user, :enter_visitors)
  rate = db.page_for(user, berth_id).berth.rate
  (id, span) = (db.next_number(berth_id), visit.dates.checked_span())
  check_not_entered_twice(db, user, (berth_id, id), visit.visitor(), span)
  visitor_id = db.add_visitor(edit tx, visit.visitor())
  db.write(tx, berth_id, :stay(id, Stay { visitor_id, size: visit.size, nights: span, rate }))
}

// If two dockhands put one boat in two berths, two holders would be credited for one fee.
pub fn check_not_entered_twice(
  db: State,
  user: User,
  own_key: (Text, Int),
  visitor: Visitor,
  span: Span,
) {
  for (berth_id, page) in db.pages_for(user) {
    for id, stay in page.stays {
      if (berth_id, id) == own_key or not stay.nights.overlaps(span) { continue }
      other = visitor_of(db, user, stay)
      if is_same_name(other.boat, visitor.boat) and is_same_name(other.skipper, visitor.skipper) {
        fail calls.invalid(
          "{other.boat} is already entered in {page.berth.name} for {dates.range(stay.nights)}."
        )
      }
    }
  }
}
