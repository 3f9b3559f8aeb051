// The whole harbor at a glance, for the staff.
import time
import server/backend { Now, ServerZone, User }
import ../share/nights { Day, Span }
import ../share/sizes { Dimensions }
import ./harbor_time
import ./ledger { Night }
import ./page { Page }
import ./state { State, bookmark, permit }
import ./stays { Booking }

const nights_shown = 21

// The chart opens a little before today, since late news is mostly about the last few nights.
const nights_before_today = 3

pub data Bar { booking: Booking, nights: Span }

pub data ChartRow {
  key id: Text,
  name: Text,
  room: Dimensions,
  holder: Text,
  nights: List<Night>,
  bars: List<Bar>,
}

pub data Movement { boat: Text, berth: Text }

pub data Movements {
  arriving: List<Movement> = [],
  leaving: List<Movement> = [],
  returning: List<Movement> = [],
}

// `today` is the day at which the book is open.
pub data Chart {
  today: Day,
  is_earlier: Bool,
  period: Span,
  rows: List<ChartRow>,
  movements: Movements,
}

export query chart(
  user: User,
  now: Now,
  zone: ServerZone,
  db: State,
  from: time.Date?,
  as_of: time.Date?,
) -> Chart {
  permit(user, :see_harbor)
  mark = bookmark(user, now, zone, as_of)
  (pages, today) = (db.pages_at(user, mark), mark.day)
  first = from?.day_number() else (today - nights_before_today)
  period = nights.span(first, first + nights_shown) else fail harbor_time.outside_the_book()
  rows = pages.map(((id, page)) => chart_row(db, user, id, page, period))
  Chart {
    today,
    is_earlier: mark.is_earlier(),
    period,
    rows,
    movements: movements(db, user, pages, today),
  }
}

fn chart_row(db: State, user: User, id: Str, page: Page, period: Span) -> ChartRow {
  var bars = List<Bar>()
  for stay_id, stay in page.stays {
    if not stay.nights.overlaps(period) { continue }
    bars.push(Bar { booking: stays.booking(db, user, id, stay_id, stay), nights: stay.nights })
  }

  ChartRow {
    id,
    name: page.berth.name,
    room: page.berth.room,
    holder: page.berth.holder.name,
    nights: ledger.nights_of(db, user, page, period),
    bars: bars.sorted_by(bar => bar.nights.from),
  }
}

fn movements(db: State, user: User, pages: [(Text, Page)], today: Day) -> Movements {
  var found = Movements {}
  for (_, page) in pages {
    berth = page.berth.name
    if page.tenure_on(today - 1) == page.tenure() and not page.is_away(today) {
      found.returning.push(Movement { boat: page.berth.holder.boat, berth })
    }

    for _, stay in page.stays {
      if stay.nights.from != today and stay.nights.to != today { continue }
      movement = Movement { boat: stays.visitor_of(db, user, stay).boat, berth }
      if stay.nights.from == today {
        found.arriving.push(movement)
      } else {
        found.leaving.push(movement)
      }
    }
  }

  found
}
