// What the server saves, and the rules that every change has to follow.
part access
part earlier_days
part naming
part writing

import calls
import time
import zone { Zone }
import extra/text_order
import server/backend { User }
import server/members
import server/private_rows { Private }
import server/saved_state { Tx }
import server/store
import ../share/nights { Day }
import ./credit
import ./entries { BerthName, Change, Name, Note, Remark, Signature, Tenure, Visitor }
import ./harbor_time { day_of }
import ./history { Step }
import ./meaning
import ./objections
import ./page { Page, opened_by, replay }
import ./roles { Role }
import ./spelling { is_same_name }

// The notes are the record. A page is only what they add up to, kept so that it's quick to read.
pub type State {
  pub names: store.Table<Text, Name> = store.Table(),     // by account id
  pages: store.Table<Text, Page> = store.Table(),         // by berth id
  notes: store.Table<(Text, Int), Note> = store.Table(),  // by berth id, and number from 1

  // Only the staff can look inside these. A remark is here since it may name a visitor.
  visitors: store.Table<Text, Private<Visitor>> = store.Table(),
  remarks: store.Table<(Text, Int), Private<Remark>> = store.Table(),  // by its note's key

  // by account id, and number from 1
  former_names: store.Table<(Text, Int), FormerName> = store.Table(),
}

pub State is store.Tables

pub const database = saved_state.Database<State>.new()

// Users sign in with an email address that they've shown is theirs. Their session is in a cookie.
pub const store_options: saved_state.Options = saved_state.Options {
  members: members.Options {
    token_transport: :cookie,
    names: :confirmed_emails,
    top_role: Role.manager.rank(),  // This lets one manager remove another who has left.
  },
}

pub State is saved_state.Stored {
  keeps_members = true
  keeps_jobs = true
  staff_role = Role.manager.rank()  // An export that takes `Staff` is only for the manager.

  // These run after every change, whichever mutation made it. If one is broken, nothing is saved.
  fn rules(before: State, after: State, edit tx: Tx) {
    State { names, pages, notes, visitors, remarks, former_names } = after
    is_manager = tx.role >= Role.manager.rank()
    is_staff = tx.role >= Role.dockhand.rank()

    same_names = names.all_changes(before.names, (_, _, _) => false)
    tx.guard_rule("only the manager names people", is_manager or same_names)

    names_are_kept = names.all_changes(before.names, (id, was, now) => {
      name = was else return true
      now == name or after.has_kept_name(id, name, tx.now)
    })

    tx.guard_rule("a name that's replaced is kept", names_are_kept)

    names_are_own = names.all_changes(before.names, (id, was, now) => {
      name = now else return true
      was == name or not after.is_anothers_name(id, name)
    })

    tx.guard_rule("no account is given a name that another has had or signed under", names_are_own)

    history_stands = notes.all_old_rows(before.notes, _ => false)
      and visitors.all_old_rows(before.visitors, _ => false)
      and remarks.all_old_rows(before.remarks, _ => false)
      and former_names.all_old_rows(before.former_names, _ => false)
    kept_history = tx.keeps_rule("no note is ever changed or removed", history_stands)
    proved require kept_history

    is_signed = notes.all_new_values(
      before.notes,
      note => note.signature,
      signature => before.is_genuine(signature, tx),
    )
    kept_signatures = tx.keeps_rule("a note is signed by its writer, with the time", is_signed)
    proved require kept_signatures

    suits_role = notes.all_new_values(
      before.notes,
      note => note.change,
      change => match change {
        :stay(_, _) => is_staff
        :absence(_, _) | :early_return(_, _) | :answer(_, :withdrawn) => is_manager or not is_staff
        else => is_manager
      },
    )
    kept_roles = tx.keeps_rule("each role writes only its own kinds of note", suits_role)
    proved require kept_roles

    is_own_page =
      pages.all_old_rows(before.pages, page => page.berth.holder.account_id == tx.user_id)
    kept_own_page = tx.keeps_rule("a holder changes only their own page", is_staff or is_own_page)
    proved require kept_own_page

    // A book from before this rule may have a staff holder, so it only looks at what's set now.
    are_holders_chosen = pages.all_changes(before.pages, (_, was, now) => {
      id = now?.berth.holder.account_id else return true
      is_as_before = was?.berth.holder.account_id == id and was?.tenure() == now?.tenure()
      is_as_before
        or not (tx.members.get(id) is some(member) and member.role >= Role.dockhand.rank())
    })

    are_holders_kept = tx.members.new_roles().all(it => {
      it.role < Role.dockhand.rank() or after.berth_held_by(it.id) is none
    })

    tx.guard_rule(
      "a berth's holder isn't one of the staff",
      are_holders_chosen and are_holders_kept,
    )

    credit_stands = is_staff or pages.all_changes(before.pages, (_, was, now) => {
      was is some(earlier) and now is some(later) and credit.is_untouched(earlier, later)
    })

    kept_credit = tx.keeps_rule("nothing that a holder does moves credit", credit_stands)
    proved require kept_credit

    boats_fit = pages.all_changes(before.pages, (_, was, now) => {
      now is some(page) and new_visitors_fit(was, page)
    })

    tx.guard_rule("a visitor is only entered where the boat fits", boats_fit)

    wanted_stay_open = pages.all_changes(before.pages, (_, was, now) => {
      (some(earlier), some(later)) = (was, now) else return true
      keeps_wanted_nights_open(earlier, later)
    })

    tx.guard_rule("no trip takes a night that another's waiting return wants", wanted_stay_open)

    days_fit = notes.all_changes(before.notes, ((berth_id, _), _, now) => {
      (year, paid_on, written_on) = match now?.change {
        some(:transfer(_, transfer)) => (transfer.year, transfer.date(), transfer.written_on)
        some(:redated_transfer(id, day, today)) =>
          (pages.get(berth_id)?.counting(id)?.year else return false, day, today)
        else => return true
      }

      nights.of_year(year).from <= paid_on <= written_on
    })

    tx.guard_rule("a payment isn't dated before its year, or after it's written", days_fit)
  }

  fn invariants(before: State, after: State, edit checks: saved_state.Checks) {
    State { pages, notes, .. } = after

    are_sound =
      pages.all_changes(before.pages, (_, _, now) => now is some(page) and page.is_sound())
    checks.guard_rule("a berth has one boat a night", are_sound)

    pages_agree = pages.all_changes(before.pages, (id, _, _) => after.is_explained(id))
    notes_agree = notes.all_changes(before.notes, ((id, number), _, _) => {
      count = notes.count_under(id)
      1 <= number < count or (number == count and after.is_explained(id))
    })

    checks.guard_rule("a page says just what its notes add up to", pages_agree and notes_agree)
  }
}

fn State.is_genuine(self, signature: Signature, tx: Tx) -> Bool {
  if signature.account_id != tx.user_id { return false }
  if signature.is_sample { return @notes.size() == 0 }
  signature.at == tx.now
    and @names.get(tx.user_id) == signature.name
    and signature.role == roles.with_rank(tx.role)
}

// A stay that only loses nights isn't tested again, since the berth may have shrunk meanwhile.
fn new_visitors_fit(was: Page?, now: Page) -> Bool {
  every id, stay in now.stays {
    stay.size.fits(now.berth.room)
      or (was is some(page)
        and page.stays.get(id) is some(earlier)
        and earlier.size == stay.size
        and stay.nights.is_within(earlier.nights))
  }
}

// A book from before this rule may have an overlap, so it only looks at the nights that are gained.
fn keeps_wanted_nights_open(was: Page, now: Page) -> Bool {
  for id, absence in now.absences {
    waiting = now.early_returns.get(id)
    if was.absences.get(id) == absence and was.early_returns.get(id) == waiting { continue }
    for other_id, other in now.early_returns {
      wanted = other.wanted else continue
      gains_one = any night in wanted.from..wanted.to {
        now.has_or_wants(id, night) and not was.has_or_wants(id, night)
      }

      if other_id != id and gains_one { return false }
    }
  }

  true
}

// One of the berths that an account holds now, if there are any.
pub fn State.berth_held_by(self, account_id: Str) -> BerthName? {
  for row in @pages.all() {
    berth = row.value().berth
    if berth.holder.account_id == account_id { return berth.name }
  }

  none
}

fn State.is_explained(self, berth_id: Str) -> Bool {
  @pages.get(berth_id) == replay(@notes_of(berth_id))
}

fn State.notes_of(self, berth_id: Str) -> List<Note> { @notes.all().under(berth_id).values() }

// For claims: a berth's whole page as it's saved, whoever may see it.
pub spec fn State.saved_page(self, berth_id: Str) -> Page? { @pages.row(berth_id) }

pub spec fn State.saved_notes(self, berth_id: Str) -> List<Note> { @notes_of(berth_id) }

// Whether the page took each of its notes in turn, which `write` sees to, and is what they add up
// to, which `invariants` checks.
pub spec fn State.is_in_order(self, berth_id: Str) -> Bool {
  history.page_after(@saved_notes(berth_id)) is some(page) and @saved_page(berth_id) == page
}
