// Settling up with the holders. The money moves outside, and the manager writes it in the book.
import calls { Edit, Seen }
import fields
import time
import server/backend { Now, ServerZone, Tx, User }
import ../share/dates
import ../share/money { Amount }
import ../share/nights { Day, Year }
import ./corrections { Reason }
import ./entries { Change, Direction, Remark, Transfer }
import ./harbor_time { day_of }
import ./meaning
import ./objections { Objection }
import ./page { Page }
import ./paid
import ./roles { Role }
import ./state { State, is_holder, permit }

// The day with which the forms start. It's the marina's, wherever the browser is.
export query starting_day(user: User, now: Now, zone: ServerZone) -> time.Date {
  permit(user, :manage)
  nights.date(day_of(now, zone))
}

fn checked_day(paid_on: time.Date, year: Year, today: Day) -> Day {
  (first, day) = (nights.of_year(year).from, paid_on.day_number())
  if day < first or day > today {
    fail calls.invalid("Choose a day from {dates.with_year(first)} up to today.", field: "paid_on")
  }

  day
}

// The berth's page objects to more than is left to pay, or than has been overpaid.
export mutation record(
  user: User,
  zone: ServerZone,
  edit db: State,
  edit tx: Tx,
  berth_id: Text,
  tenure: Int,
  year: Year,
  direction: Direction,
  amount: Amount,
  paid_on: time.Date,
  remark: Remark,
) {
  // A payment is never for more than is left at that moment, nor a refund for more than is
  // overpaid.
  claim if succeeds {
    (old db).saved_page(berth_id) is some(was) and {
      left = paid.cents_left(was, tenure, year, day_of(tx.now, zone))
      amount.units <= if direction is :payment { left } else { -left }
    }
  }

  // On any day that the manager may choose, just those amounts are accepted.
  spec today = day_of((old tx).now, zone)
  claim if user.role >= Role.manager.rank()
      and (old tx).role == user.role
      and nights.of_year(year).from <= paid_on.day_number() <= today
      and (old db).saved_page(berth_id) is some(was) {
    left = paid.cents_left(was, tenure, year, today)
    succeeds == (amount.units <= if direction is :payment { left } else { -left })
  }

  // Paid moves by the amount, whatever the day.
  claim if succeeds and (old db).saved_page(berth_id) is some(was) {
    db.saved_page(berth_id) is some(now)
      and meaning.cents_paid(now, tenure, year)
        == meaning.cents_paid(was, tenure, year)
          + if direction is :payment { amount.units } else { -amount.units }
  }

  claim if succeeds { only_gains_dated(old db, db, paid_on.day_number(), today) }
  claim if succeeds { keeps_every_night(old db, db) }

  permit(user, :manage)
  written_on = day_of(tx.now, zone)
  day = checked_day(paid_on, year, written_on)
  transfer = Transfer { tenure, year, direction, amount, written_on, paid_on: day }
  db.write(tx, berth_id, :transfer(db.next_number(berth_id), transfer), remark: remark)
}

// `id` is the number of the payment's or the refund's note, whose amount can't have changed.
export mutation strike_out(
  user: User,
  edit db: State,
  edit tx: Tx,
  berth_id: Text,
  id: Int,
  reason: Reason,
) {
  claim if succeeds { keeps_every_night(old db, db) }

  permit(user, :manage)
  db.write(tx, berth_id, :struck_transfer(id), remark: reason)
}

// `id` is the number of the note that recorded the payment or the refund.
export mutation correct_day(
  user: User,
  zone: ServerZone,
  edit db: State,
  edit tx: Tx,
  berth_id: Text,
  id: Int,
  change: Edit<time.Date>,
  reason: Reason,
) -> time.Date {
  // No holder's Earned or Paid changes, in any berth or year.
  claim if succeeds {
    keeps_every_night(old db, db) and keeps_what_is_paid(old db, db)
  }

  // Only this one's day changes, and only if it still counts.
  claim if succeeds and (old db).saved_page(berth_id) is some(was) {
    db.saved_page(berth_id) is some(now)
      and now.counting(id)?.date() == result.day_number()
      and meaning.is_only_redated(was, now, id, result.day_number())
  }

  permit(user, :manage)
  page = db.page_for(user, berth_id)
  transfer = page.counting(id) else fail calls.invalid(Objection.not_counting.sentence(page.berth))
  was = nights.date(transfer.date())
  paid_on = change.over(was)
  if paid_on == was { return paid_on }

  today = day_of(tx.now, zone)
  day = checked_day(paid_on, transfer.year, today)
  db.write(tx, berth_id, :redated_transfer(id, day, today), remark: reason)
  paid_on
}

// No berth's dates away or stays change, and credit is worked out from those alone.
spec fn keeps_every_night(was: State, now: State) -> Bool {
  every berth_id: Text {
    (before, after) = (was.saved_page(berth_id), now.saved_page(berth_id))
    identical(after?.absences, before?.absences) and identical(after?.stays, before?.stays)
  }
}

spec fn keeps_what_is_paid(was: State, now: State) -> Bool {
  every berth_id: Text {
    if was.saved_page(berth_id) is some(before) {
      now.saved_page(berth_id) is some(after) and every tenure: Int {
        every year: Int {
          meaning.cents_paid(after, tenure, year) == meaning.cents_paid(before, tenure, year)
        }
      }
    }
  }
}

spec fn only_gains_dated(was: State, now: State, day: Day, today: Day) -> Bool {
  every berth_id: Text {
    if was.saved_page(berth_id) is some(before) {
      now.saved_page(berth_id) is some(after)
        and meaning.only_gains_dated(before, after, day, today)
    }
  }
}

// ## Paying everyone

pub data Payee { berth_id: Text, tenure: Int, berth: Text, holder: Text, amount: Amount }

pub Payee is fields.Fields

// Every holder, present or former, who has something left for the year.
pub data PayList { year: Year, payees: List<Payee> }

export query list(user: User, now: Now, zone: ServerZone, db: State, year: Year) -> PayList {
  permit(user, :manage)
  PayList { year, payees: payees(db, user, year, day_of(now, zone)) }
}

export mutation pay_everyone(
  user: User,
  zone: ServerZone,
  edit db: State,
  edit tx: Tx,
  seen: Seen<PayList>,
  paid_on: time.Date,
) {
  claim if succeeds { keeps_every_night(old db, db) }

  // Everyone who had something left is paid just that, and nobody else's Paid changes.
  spec today = day_of((old tx).now, zone)
  claim if succeeds {
    every id: Text {
      if (old db).saved_page(id) is some(was) {
        db.saved_page(id) is some(now) and every tenure in 0..=was.former_holders.size {
          meaning.cents_paid(now, tenure, seen.value.year)
            == meaning.cents_paid(was, tenure, seen.value.year)
              + max(paid.cents_left(was, tenure, seen.value.year, today), 0)
        }
      }
    }
  }

  claim if succeeds { only_gains_dated(old db, db, paid_on.day_number(), today) }

  permit(user, :manage)
  (year, written_on) = (seen.value.year, day_of(tx.now, zone))
  day = checked_day(paid_on, year, written_on)
  current = PayList { year, payees: payees(db, user, year, written_on) }
  seen.check_unchanged(
    current,
    message: "The list has changed, so nothing was recorded. Check it, and sign again.",
  )
  for index, payee in current.payees {
    invariant db.only_adds_to(old db, tx) and keeps_every_night(old db, db)
    invariant only_gains_dated(old db, db, day, written_on)
    invariant every id: Text {
      every tenure: Int {
        if (old db).saved_page(id) is some(was) {
          db.saved_page(id) is some(now)
            and meaning.cents_paid(now, tenure, year)
              == if has(current.payees[..index], id, tenure) {
                paid.cents_earned(was, tenure, year, written_on)
              } else {
                meaning.cents_paid(was, tenure, year)
              }
        }
      }
    }

    Payee { berth_id, tenure, amount, .. } = payee
    transfer = Transfer { tenure, year, direction: :payment, amount, written_on, paid_on: day }
    change: Change = :transfer(db.next_number(berth_id), transfer)
    proof {
      if db.saved_page(berth_id) is some(page) and (old db).saved_page(berth_id) is some(was) {
        paid.same_nights_earn_the_same(was, page, tenure, year, written_on)
        prove every other: Int { objections.is_paid_moved_rightly(page, change, other, year) } by {
          objections.moves_paid_rightly(page, change, other, year)
        }
      }
    }

    db.write(tx, berth_id, change)
  }
}

fn payees(db: State, user: User, year: Year, today: Day) -> List<Payee> {
  // The manager's list has each holder who has something left, for just that much.
  claim if not is_holder(user) {
    result.all(it => is_what_is_left(it, db, year, today)) and every id: Text {
      if db.saved_page(id) is some(page) {
        has_all_due(result, id, page, page.former_holders.size + 1, year, today)
      }
    }
  }

  var found = List<Payee>()
  pages = db.pages_for(user)
  for index, (berth_id, page) in pages {
    invariant is_holder(user) or found.all(it => is_what_is_left(it, db, year, today))
    invariant every done in pages[..index] {
      has_all_due(found, done.0, done.1, done.1.former_holders.size + 1, year, today)
    }

    for tenure in 0..=page.tenure() {
      invariant is_holder(user) or found.all(it => is_what_is_left(it, db, year, today))
      invariant every done in pages[..index] {
        has_all_due(found, done.0, done.1, done.1.former_holders.size + 1, year, today)
      }

      invariant has_all_due(found, berth_id, page, tenure, year, today)

      amount = Amount.of(paid.settlement(page, tenure, year, today).left()) else continue
      holder = page.holder_label(tenure)
      found.push(Payee { berth_id, tenure, berth: page.berth.name, holder, amount })
    }
  }

  found
}

spec fn has(payees: [Payee], berth_id: Str, tenure: Int) -> Bool {
  payees.any(it => it.berth_id == berth_id and it.tenure == tenure)
}

spec fn is_what_is_left(payee: Payee, db: State, year: Year, today: Day) -> Bool {
  db.saved_page(payee.berth_id) is some(page)
    and payee.amount.units == paid.cents_left(page, payee.tenure, year, today)
}

spec fn has_all_due(
  payees: [Payee],
  berth_id: Str,
  page: Page,
  holder_count: Int,
  year: Year,
  today: Day,
) -> Bool {
  every tenure in 0..holder_count {
    paid.cents_left(page, tenure, year, today) <= 0 or has(payees, berth_id, tenure)
  }
}
