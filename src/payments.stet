// Settling up with the holders. The money moves outside, and the manager writes it in the book.
import server/backend { ServerZone, Tx, User }
import ../share/money { Amount }
import ../share/nights { Year }
import ./corrections { Reason }
import ./entries { Direction, Remark, Transfer }
import ./harbor_time { day_of }
import ./state { State, permit }

// The berth's page objects to more than is left to pay, or than has been overpaid.
export mutation record(
  user: User,
  zone: ServerZone,
  edit db: State,
  edit tx: Tx,
  berth_id: Text,
  tenure: Int,
  year: Year,
  direction: Direction,
  amount: Amount,
  remark: Remark,
) {
  permit(user, :manage)
  transfer = Transfer { tenure, year, direction, amount, day: day_of(tx.now, zone) }
  db.write(tx, berth_id, :transfer(db.next_number(berth_id), transfer), remark: remark)
}

// `id` is the number of the payment's or the refund's note, whose amount can't have changed.
export mutation strike_out(
  user: User,
  edit db: State,
  edit tx: Tx,
  berth_id: Text,
  id: Int,
  reason: Reason,
) {
  permit(user, :manage)
  db.write(tx, berth_id, :struck_transfer(id), remark: reason)
}
