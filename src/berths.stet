// The berths, and who holds them.
import calls { Edit, Seen }
import unicode
import server/backend { ServerZone, Tx, User }
import ../share/dates
import ../share/nights { Day }
import ../share/sizes { Dimensions }
import ./entries { Berth, Holder }
import ./harbor_time { day_of }
import ./page { Page }
import ./roles
import ./state { State, permit }

pub data BerthLink { key id: Text, name: Text, boat: Text }

export query list(user: User, db: State) -> List<BerthLink> {
  db.pages_for(user).map(((id, page)) => {
    BerthLink { id, name: page.berth.name, boat: page.berth.holder.boat }
  })
}

export mutation add(user: User, edit db: State, edit tx: Tx, berth: Berth) -> Text {
  permit(user, :manage)
  id = tx.new_id()
  check_name(db, user, id, berth.name)
  check_account(tx, berth.holder)
  db.write(tx, id, :berth(berth))
  id
}

export query particulars(user: User, db: State, id: Text) -> Berth {
  permit(user, :manage)
  db.page_for(user, id).berth
}

export mutation update(
  user: User,
  zone: ServerZone,
  edit db: State,
  edit tx: Tx,
  id: Text,
  change: Edit<Berth>,
) -> Berth {
  permit(user, :manage)
  page = db.page_for(user, id)
  berth = change.over(page.berth)
  if berth == page.berth { return berth }

  check_name(db, user, id, berth.name)
  if berth.holder.account_id != page.berth.holder.account_id { check_account(tx, berth.holder) }
  check_visitors_still_fit(page, berth.room, day_of(tx.now, zone))
  db.write(tx, id, :berth(berth))
  berth
}

// The old holder's dates have to be over, or they'd be credited for a berth that isn't theirs.
export mutation hand_over(
  user: User,
  zone: ServerZone,
  edit db: State,
  edit tx: Tx,
  id: Text,
  from: Seen<Holder>,
  to: Holder,
) {
  permit(user, :manage)
  page = db.page_for(user, id)
  from.check_unchanged(page.berth.holder)
  check_account(tx, to)
  if not page.early_returns.is_empty() {
    fail calls.invalid("An early return is waiting on this berth. Answer it first.")
  }

  for _, absence in page.absences {
    if absence.nights.to > day_of(tx.now, zone) {
      fail calls.invalid(
        "The dates away {dates.range(absence.nights)} aren't over. End them first."
      )
    }
  }

  db.write(tx, id, :handover(to))
}

fn check_name(db: State, user: User, id: Str, name: Str) {
  for (other_id, other) in db.pages_for(user) {
    if other_id != id and unicode.name_key(other.berth.name) == unicode.name_key(name) {
      fail calls.invalid("There's already a berth called {other.berth.name}.")
    }
  }
}

// The staff enter visitors, so one who held a berth could raise their own credit.
fn check_account(tx: Tx, holder: Holder) {
  id = holder.account_id else return
  member =
    tx.members.get(id) else fail calls.invalid("That account no longer exists. Choose another.")
  if roles.with_rank(member.role) is not :holder {
    fail calls.invalid("That's a staff account. Choose one with the holder's role.")
  }
}

fn check_visitors_still_fit(page: Page, room: Dimensions, today: Day) {
  for _, stay in page.stays {
    if stay.nights.to > today and not stay.size.fits(room) {
      fail calls.invalid(
        "The visitor for {dates.range(stay.nights)} wouldn't fit. Move them first."
      )
    }
  }
}
