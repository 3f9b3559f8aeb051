// What accounts are called, and used to be. A note has only the id of a holder's account, so the
// margin needs the old names to read as it did.
part of state

data FormerName { name: Name, until: Moment }

// `name` is none for an account that's being removed.
pub fn State.set_name(edit self, tx: Tx, account_id: Str, name: Name?) {
  if name is some(given)
      and @names.get(account_id) != given
      and @is_anothers_name(account_id, given) {
    fail calls.invalid("Another account has that name, or has had it. Choose another.")
  }

  if @names.get(account_id) is some(was) and name != was {
    number = @former_names.count_under(account_id) + 1
    @former_names.insert((account_id, number), FormerName { name: was, until: tx.now })
  }

  if name is some(given) { @names.put(account_id, given) } else { @names.remove(account_id) }
}

// For a manager who is added as the server starts, when there's nobody to ask for a name.
pub fn State.name_new_manager(edit self, account_id: Str) {
  var name: Name = "Harbor Manager", number = 1
  while @is_anothers_name(account_id, name) {
    number += 1
    name = "Harbor Manager {number}"
  }

  @names.insert(account_id, name)
}

// An account that has been removed goes on by its last name.
pub fn State.name_at(self, account_id: Str, moment: Moment) -> Name? {
  former = @former_names.all().under(account_id).values()
  if former.first_where(it => moment <= it.until) is some(then) { return then.name }
  @names.get(account_id) else former.last()?.name
}

// A withdrawn invitation has no name any more, which frees all that it had. The signatures are read
// too, for a book from before former names were kept. A sample's are made up, and marked so.
fn State.is_anothers_name(self, account_id: Str, name: Str) -> Bool {
  var taken = Set<Text>()
  for row in @names.all() {
    if row.key() == account_id { continue }
    taken.add(row.value())
    for former in @former_names.all().under(row.key()).values() { taken.add(former.name) }
  }

  for row in @notes.all() {
    signature = row.value().signature
    if signature.account_id != account_id and not signature.is_sample { taken.add(signature.name) }
  }

  taken.any(other => is_same_name(other, name))
}
