// A berth's page of nights for one year, with as much on it as the user may see.
import fields
import time
import server/backend { Now, ServerZone, User }
import ../share/money { Money }
import ../share/nights { Day, Span, Year }
import ../share/replies { Reply }
import ../share/sizes { Dimensions }
import ./credit { Balance }
import ./entries { EarlyReturn }
import ./harbor_time
import ./history { Step }
import ./margin { MarginNote }
import ./page { Page }
import ./paid
import ./state { State, bookmark, may }

pub type Use = home | free | lent

// `visitor` is none for a holder, and `credit` is none for a dockhand.
pub data Night {
  key day: Day,
  use: Use,
  is_asked_back: Bool = false,
  visitor: Text? = none,
  fee: Money? = none,
  credit: Money? = none,
}

pub Night is fields.Fields

// The present holder's credit for the year, and what they've been paid for it.
pub data Summary { tenure: Int, share: Int, nights_lent: Int, balance: Balance, paid: Money }

// A return that was declined. `id` and `nights` are its trip's. `reply` is none in a book from
// before set replies.
pub data Declined { key id: Int, nights: Span, wanted: Span?, reply: Reply? }

pub data Sheet {
  name: Text,
  room: Dimensions,
  nightly_fee: Money,
  holder: Text,
  boat: Text,
  former_holders: List<Text>,  // by tenure, and only for the manager
  handed_over_on: Day?,        // the latest time, and only for the manager
  today: Day,                  // the day at which the book is open
  is_earlier: Bool,
  month: time.YearMonth,
  nights: List<Night>,
  margin: List<MarginNote>,
  declined: List<Declined>,
  summary: Summary?,
}

// It opens at the month of the day that's being read, unless it's given another. It's none if the
// page hadn't been opened by `as_of`.
export query sheet(
  user: User,
  now: Now,
  zone: ServerZone,
  db: State,
  id: Text,
  month: time.YearMonth?,
  as_of: time.Date?,
) -> Sheet? {
  mark = bookmark(user, now, zone, as_of)
  (page, today) = (try db.page_at(user, id, mark), mark.day)
  written = db.notes_written(id, mark)
  steps = db.steps_for(user, id).filter(step => step.number <= written)
  open_month = month else nights.date(today).year_month()
  year = harbor_time.checked_year(open_month.year)
  Sheet {
    name: page.berth.name,
    room: page.berth.room,
    nightly_fee: page.berth.rate.fee,
    holder: page.berth.holder.name,
    boat: page.berth.holder.boat,
    former_holders: if may(user, :manage) { page.former_holders.map(it => it.name) } else { [] },
    handed_over_on: if may(user, :manage) { db.latest_handover_day(zone, id, page) } else { none },
    today,
    is_earlier: mark.is_earlier(),
    month: open_month,
    nights: nights_of(db, user, page, nights.of_year(year)),
    margin: margin.notes(db, user, zone, id, page, steps),
    declined: declined(steps, page, today),
    summary: if may(user, :see_credit) { summary(page, year, today) } else { none },
  }
}

// Each refusal that's the last note about a trip that isn't over, with the soonest trip first.
fn declined(steps: [Step], page: Page, today: Day) -> List<Declined> {
  var early_returns = Map<Int, EarlyReturn>(), replies = Map<Int, Reply?>()
  for step in steps {
    :other(_, change) = step.effect else continue
    match change {
      :answer(id, :declined_with(reply)) => replies[id] = reply
      :answer(id, :declined(_)) => replies[id] = none
      :absence(id, _) | :early_return(id, _) => _ = replies.swap_remove(id)
      else => {}
    }

    if change is :early_return(id, early_return) { early_returns[id] = early_return }
  }

  replies
    .map((id, reply) => Declined {
      id,
      nights: page.absences[id].nights,
      wanted: early_returns[id].wanted,
      reply,
    })
    .filter(it => today < it.nights.to)
    .sorted_by(it => it.nights.from)
}

fn summary(page: Page, year: Year, today: Day) -> Summary {
  period = nights.of_year(year)
  Summary {
    tenure: page.tenure(),
    share: page.berth.rate.share,
    nights_lent: credit.nights_lent(page, page.tenure(), period, today),
    balance: credit.balance(page, page.tenure(), period, today),
    paid: paid.total(page, page.tenure(), year),
  }
}

pub fn nights_of(db: State, user: User, page: Page, period: Span) -> List<Night> {
  List.filled_by(period.count(), i => night(db, user, page, period.from + i))
}

fn night(db: State, user: User, page: Page, day: Day) -> Night {
  tenure = page.tenure_on(day) else return Night { day, use: :home }
  is_asked_back = page.is_asked_back(day)
  stay = page.stay_on(day) else return Night { day, use: :free, is_asked_back }
  Night {
    day,
    use: :lent,
    is_asked_back,
    visitor: db.visitor_for(user, stay.visitor_id)?.boat,
    fee: stay.rate.fee,
    credit: if may(user, :see_credit) { credit.for_night(page, tenure, day) } else { none },
  }
}
