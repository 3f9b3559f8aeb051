// The rules that every change has to follow, whichever mutation made it. If one is broken, nothing
// is saved. The mutations refuse for themselves, in plain words, so these are for the day that one
// has a bug. state.tests breaks each on purpose.
part of state

pub State is saved_state.Stored {
  keeps_members = true
  keeps_jobs = true
  staff_role = Role.manager.rank()  // An export that takes `Staff` is only for the manager.

  // Every rule is checked after each change. With `guard_rule`, that's all. With `keeps_rule` and
  // `proved require`, `stet prove` also shows that no mutation can break it.
  fn rules(before: State, after: State, edit tx: Tx) {
    // A new table won't compile until it's listed here, and so thought about.
    State { names: _, pages: _, notes: _, visitors: _, remarks: _, former_names: _ } = after

    // Accounts
    tx.guard_rule("only the manager names people", only_manager_names(before, after, tx))
    tx.guard_rule("a name that's replaced is kept", old_names_are_kept(before, after, tx))
    tx.guard_rule(
      "no account is given a name that another has had or signed under",
      new_names_are_own(before, after),
    )
    tx.guard_rule("a berth's holder isn't one of the staff", no_holder_is_staff(before, after, tx))

    // Notes
    kept_history =
      tx.keeps_rule("no note is ever changed or removed", history_stands(before, after))
    proved require kept_history

    kept_signatures = tx.keeps_rule(
      "a note is signed by its writer, with the time",
      notes_are_signed(before, after, tx),
    )
    proved require kept_signatures

    kept_roles = tx.keeps_rule(
      "each role writes only its own kinds of note",
      notes_suit_role(before, after, tx),
    )
    proved require kept_roles

    // Trips and visitors
    kept_own_page = tx.keeps_rule(
      "a holder changes only their own page",
      holder_keeps_to_own_page(before, after, tx),
    )
    proved require kept_own_page

    kept_credit = tx.keeps_rule(
      "nothing that a holder does moves credit",
      holder_moves_no_credit(before, after, tx),
    )
    proved require kept_credit

    tx.guard_rule("a visitor is only entered where the boat fits", boats_fit(before, after))
    tx.guard_rule(
      "no trip takes a night that another's waiting return wants",
      wanted_nights_stay_open(before, after),
    )

    // Payments
    tx.guard_rule(
      "a payment isn't dated before its year, or after it's written",
      payment_days_fit(before, after),
    )
  }

  // These are true of every row, so they're also checked when a new release first opens the book.
  fn invariants(before: State, after: State, edit checks: saved_state.Checks) {
    State { pages, notes, .. } = after

    are_sound =
      pages.all_changes(before.pages, (_, _, now) => now is some(page) and page.is_sound())
    checks.guard_rule("a berth has one boat a night", are_sound)

    pages_agree = pages.all_changes(before.pages, (id, _, _) => after.is_explained(id))
    notes_agree = notes.all_changes(before.notes, ((id, number), _, _) => {
      count = notes.count_under(id)
      1 <= number < count or (number == count and after.is_explained(id))
    })

    checks.guard_rule("a page says just what its notes add up to", pages_agree and notes_agree)
  }
}

fn is_by_manager(tx: Tx) -> Bool { tx.role >= Role.manager.rank() }
fn is_by_staff(tx: Tx) -> Bool { tx.role >= Role.dockhand.rank() }

// ## Accounts

fn only_manager_names(before: State, after: State, tx: Tx) -> Bool {
  is_by_manager(tx) or after.names.all_changes(before.names, (_, _, _) => false)
}

fn old_names_are_kept(before: State, after: State, tx: Tx) -> Bool {
  after.names.all_changes(before.names, (id, was, now) => {
    name = was else return true
    now == name or after.has_kept_name(id, name, tx.now)
  })
}

fn State.has_kept_name(self, account_id: Str, name: Name, now: Moment) -> Bool {
  @former_names.all().under(account_id).values().has(FormerName { name, until: now })
}

fn new_names_are_own(before: State, after: State) -> Bool {
  after.names.all_changes(before.names, (id, was, now) => {
    name = now else return true
    was == name or not after.is_anothers_name(id, name)
  })
}

// A book from before this rule may have a staff holder, so it only looks at what's set now.
fn no_holder_is_staff(before: State, after: State, tx: Tx) -> Bool {
  are_holders_chosen = after.pages.all_changes(before.pages, (_, was, now) => {
    id = now?.berth.holder.account_id else return true
    is_as_before = was?.berth.holder.account_id == id and was?.tenure() == now?.tenure()
    is_as_before or not (tx.members.get(id) is some(member) and member.role >= Role.dockhand.rank())
  })

  are_holders_kept = tx.members.new_roles().all(it => {
    it.role < Role.dockhand.rank() or after.berth_held_by(it.id) is none
  })

  are_holders_chosen and are_holders_kept
}

// ## Notes

fn history_stands(before: State, after: State) -> Bool {
  after.notes.all_old_rows(before.notes, _ => false)
    and after.visitors.all_old_rows(before.visitors, _ => false)
    and after.remarks.all_old_rows(before.remarks, _ => false)
    and after.former_names.all_old_rows(before.former_names, _ => false)
}

fn notes_are_signed(before: State, after: State, tx: Tx) -> Bool {
  after.notes.all_new_values(
    before.notes,
    note => note.signature,
    signature => before.is_genuine(signature, tx),
  )
}

fn State.is_genuine(self, signature: Signature, tx: Tx) -> Bool {
  if signature.account_id != tx.user_id { return false }
  if signature.is_sample { return @notes.size() == 0 }
  signature.at == tx.now
    and @names.get(tx.user_id) == signature.name
    and signature.role == roles.with_rank(tx.role)
}

fn notes_suit_role(before: State, after: State, tx: Tx) -> Bool {
  (is_manager, is_staff) = (is_by_manager(tx), is_by_staff(tx))
  after.notes.all_new_values(
    before.notes,
    note => note.change,
    change => match change {
      :stay(_, _) => is_staff
      :absence(_, _) | :early_return(_, _) | :answer(_, :withdrawn) => is_manager or not is_staff
      else => is_manager
    },
  )
}

fn State.is_explained(self, berth_id: Str) -> Bool {
  @pages.get(berth_id) == replay(@notes_of(berth_id))
}

// ## Trips and visitors

fn holder_keeps_to_own_page(before: State, after: State, tx: Tx) -> Bool {
  is_by_staff(tx)
    or after.pages.all_old_rows(before.pages, page => page.berth.holder.account_id == tx.user_id)
}

fn holder_moves_no_credit(before: State, after: State, tx: Tx) -> Bool {
  is_by_staff(tx) or after.pages.all_changes(before.pages, (_, was, now) => {
    was is some(earlier) and now is some(later) and credit.is_untouched(earlier, later)
  })
}

fn boats_fit(before: State, after: State) -> Bool {
  after.pages.all_changes(before.pages, (_, was, now) => {
    now is some(page) and new_visitors_fit(was, page)
  })
}

// A stay that only loses nights isn't tested again, since the berth may have shrunk meanwhile.
fn new_visitors_fit(was: Page?, now: Page) -> Bool {
  every id, stay in now.stays {
    stay.size.fits(now.berth.room)
      or (was is some(page)
        and page.stays.get(id) is some(earlier)
        and earlier.size == stay.size
        and stay.nights.is_within(earlier.nights))
  }
}

fn wanted_nights_stay_open(before: State, after: State) -> Bool {
  after.pages.all_changes(before.pages, (_, was, now) => {
    (some(earlier), some(later)) = (was, now) else return true
    keeps_wanted_nights_open(earlier, later)
  })
}

// A book from before this rule may have an overlap, so it only looks at the nights that are gained.
fn keeps_wanted_nights_open(was: Page, now: Page) -> Bool {
  for id, absence in now.absences {
    waiting = now.early_returns.get(id)
    if was.absences.get(id) == absence and was.early_returns.get(id) == waiting { continue }
    for other_id, other in now.early_returns {
      wanted = other.wanted else continue
      gains_one = any night in wanted.from..wanted.to {
        now.has_or_wants(id, night) and not was.has_or_wants(id, night)
      }

      if other_id != id and gains_one { return false }
    }
  }

  true
}

// ## Payments

fn payment_days_fit(before: State, after: State) -> Bool {
  after.notes.all_changes(before.notes, ((berth_id, _), _, now) => {
    (year, paid_on, written_on) = match now?.change {
      some(:transfer(_, transfer)) => (transfer.year, transfer.date(), transfer.written_on)
      some(:redated_transfer(id, day, today)) =>
        (after.pages.get(berth_id)?.counting(id)?.year else return false, day, today)
      else => return true
    }

    nights.of_year(year).from <= paid_on <= written_on
  })
}
