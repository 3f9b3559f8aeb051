// The berths, and who holds them.
import calls
import unicode
import server/backend { Tx, User }
import ./entries { Berth, Holder }
import ./page { Page }
import ./state { State, permit }

pub data BerthLink { key id: Text, name: Text, boat: Text }

export query list(user: User, db: State) -> List<BerthLink> {
  db.pages_for(user).map((id, page) => {
    BerthLink { id, name: page.berth.name, boat: page.berth.holder.boat }
  })
}

export mutation add(user: User, edit db: State, edit tx: Tx, berth: Berth) -> Text {
  permit(user, :manage)
  id = tx.new_id()
  check_name(db, user, id, berth.name)
  check_account(tx, berth.holder)
  db.pages.insert(id, Page { berth })
  id
}

fn check_name(db: State, user: User, id: Str, name: Str) {
  for other_id, other in db.pages_for(user) {
    if other_id != id and unicode.name_key(other.berth.name) == unicode.name_key(name) {
      fail calls.invalid("There's already a berth called {other.berth.name}.")
    }
  }
}

fn check_account(tx: Tx, holder: Holder) {
  if holder.account_id is some(id) and tx.members.get(id) is none {
    fail calls.invalid("That account no longer exists. Choose another.")
  }
}
