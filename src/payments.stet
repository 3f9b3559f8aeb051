// Settling up with the holders. The money moves outside, and the manager writes it in the book.
import calls { Seen }
import fields
import server/backend { Now, ServerZone, Tx, User }
import ../share/money { Amount }
import ../share/nights { Day, Year }
import ./corrections { Reason }
import ./entries { Direction, Remark, Transfer }
import ./harbor_time { day_of }
import ./paid
import ./state { State, permit }

// The berth's page objects to more than is left to pay, or than has been overpaid.
export mutation record(
  user: User,
  zone: ServerZone,
  edit db: State,
  edit tx: Tx,
  berth_id: Text,
  tenure: Int,
  year: Year,
  direction: Direction,
  amount: Amount,
  remark: Remark,
) {
  // A payment is never for more than is left at that moment, nor a refund for more than is
  // overpaid.
  claim if succeeds {
    (old db).saved_page(berth_id) is some(was) and {
      left = paid.cents_left(was, tenure, year, day_of(tx.now, zone))
      amount.units <= if direction is :payment { left } else { -left }
    }
  }

  claim if succeeds { keeps_every_night(old db, db) }

  permit(user, :manage)
  transfer = Transfer { tenure, year, direction, amount, day: day_of(tx.now, zone) }
  db.write(tx, berth_id, :transfer(db.next_number(berth_id), transfer), remark: remark)
}

// `id` is the number of the payment's or the refund's note, whose amount can't have changed.
export mutation strike_out(
  user: User,
  edit db: State,
  edit tx: Tx,
  berth_id: Text,
  id: Int,
  reason: Reason,
) {
  claim if succeeds { keeps_every_night(old db, db) }

  permit(user, :manage)
  db.write(tx, berth_id, :struck_transfer(id), remark: reason)
}

// No berth's dates away or stays change, and credit is worked out from those alone.
spec fn keeps_every_night(was: State, now: State) -> Bool {
  every berth_id: Text {
    (before, after) = (was.saved_page(berth_id), now.saved_page(berth_id))
    identical(after?.absences, before?.absences) and identical(after?.stays, before?.stays)
  }
}

// ## Paying everyone

pub data Payee { berth_id: Text, tenure: Int, berth: Text, holder: Text, amount: Amount }

pub Payee is fields.Fields

// Every holder, present or former, who has something left for the year.
pub data PayList { year: Year, payees: List<Payee> }

export query list(user: User, now: Now, zone: ServerZone, db: State, year: Year) -> PayList {
  permit(user, :manage)
  PayList { year, payees: payees(db, user, year, day_of(now, zone)) }
}

export mutation pay_everyone(
  user: User,
  zone: ServerZone,
  edit db: State,
  edit tx: Tx,
  seen: Seen<PayList>,
) {
  claim if succeeds { keeps_every_night(old db, db) }

  permit(user, :manage)
  (year, day) = (seen.value.year, day_of(tx.now, zone))
  current = PayList { year, payees: payees(db, user, year, day) }
  seen.check_unchanged(
    current,
    message: "The list has changed, so nothing was recorded. Check it, and sign again.",
  )
  for Payee { berth_id, tenure, amount, .. } in current.payees {
    invariant db.only_adds_to(old db, tx) and keeps_every_night(old db, db)

    transfer = Transfer { tenure, year, direction: :payment, amount, day }
    db.write(tx, berth_id, :transfer(db.next_number(berth_id), transfer))
  }
}

fn payees(db: State, user: User, year: Year, today: Day) -> List<Payee> {
  var found = List<Payee>()
  for (berth_id, page) in db.pages_for(user) {
    for tenure in 0..=page.tenure() {
      amount = Amount.of(paid.settlement(page, tenure, year, today).left()) else continue
      holder = page.holder_label(tenure)
      found.push(Payee { berth_id, tenure, berth: page.berth.name, holder, amount })
    }
  }

  found
}
