// What accounts are called, and used to be. A note has only the id of a holder's account, so the
// margin needs the old names to read as it did.
part of state

data FormerName { name: Name, until: Moment }

// `name` is none for an account that's being removed.
pub fn State.set_name(edit self, tx: Tx, account_id: Str, name: Name?) {
  if @names.get(account_id) is some(was) and name != was {
    number = @former_names.count_under(account_id) + 1
    @former_names.insert((account_id, number), FormerName { name: was, until: tx.now })
  }

  if name is some(given) { @names.put(account_id, given) } else { @names.remove(account_id) }
}

// An account that has been removed goes on by its last name.
pub fn State.name_at(self, account_id: Str, moment: Moment) -> Name? {
  former = @former_names.all().under(account_id).values()
  if former.first_where(it => moment <= it.until) is some(then) { return then.name }
  @names.get(account_id) else former.last()?.name
}

fn State.has_kept_name(self, account_id: Str, name: Name, now: Moment) -> Bool {
  @former_names.all().under(account_id).values().has(FormerName { name, until: now })
}
