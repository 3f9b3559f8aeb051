// Settling up with the holders. The money moves outside, and the manager writes it in the book.
import calls { Seen }
import fields
import server/backend { Now, ServerZone, Tx, User }
import ../share/money { Amount }
import ../share/nights { Day, Year }
import ./corrections { Reason }
import ./entries { Direction, Remark, Transfer }
import ./harbor_time { day_of }
import ./paid
import ./state { State, permit }

// The berth's page objects to more than is left to pay, or than has been overpaid.
export mutation record(
  user: User,
  zone: ServerZone,
  edit db: State,
  edit tx: Tx,
  berth_id: Text,
  tenure: Int,
  year: Year,
  direction: Direction,
  amount: Amount,
  remark: Remark,
) {
  permit(user, :manage)
  transfer = Transfer { tenure, year, direction, amount, day: day_of(tx.now, zone) }
  db.write(tx, berth_id, :transfer(db.next_number(berth_id), transfer), remark: remark)
}

// `id` is the number of the payment's or the refund's note, whose amount can't have changed.
export mutation strike_out(
  user: User,
  edit db: State,
  edit tx: Tx,
  berth_id: Text,
  id: Int,
  reason: Reason,
) {
  permit(user, :manage)
  db.write(tx, berth_id, :struck_transfer(id), remark: reason)
}

// ## Paying everyone

pub data Payee { berth_id: Text, tenure: Int, berth: Text, holder: Text, amount: Amount }

pub Payee is fields.Fields

// Every holder, present or former, who has something left for the year.
pub data PayList { year: Year, payees: List<Payee> }

export query list(user: User, now: Now, zone: ServerZone, db: State, year: Year) -> PayList {
  permit(user, :manage)
  PayList { year, payees: payees(db, user, year, day_of(now, zone)) }
}

export mutation pay_everyone(
  user: User,
  zone: ServerZone,
  edit db: State,
  edit tx: Tx,
  seen: Seen<PayList>,
) {
  permit(user, :manage)
  (year, day) = (seen.value.year, day_of(tx.now, zone))
  current = PayList { year, payees: payees(db, user, year, day) }
  seen.check_unchanged(
    current,
    message: "The list has changed, so nothing was recorded. Check it, and sign again.",
  )
  for Payee { berth_id, tenure, amount, .. } in current.payees {
    transfer = Transfer { tenure, year, direction: :payment, amount, day }
    db.write(tx, berth_id, :transfer(db.next_number(berth_id), transfer))
  }
}

fn payees(db: State, user: User, year: Year, today: Day) -> List<Payee> {
  var found = List<Payee>()
  for (berth_id, page) in db.pages_for(user) {
    for tenure in 0..=page.tenure() {
      amount = Amount.of(paid.settlement(page, tenure, year, today).left()) else continue
      holder = page.holder_label(tenure)
      found.push(Payee { berth_id, tenure, berth: page.berth.name, holder, amount })
    }
  }

  found
}
