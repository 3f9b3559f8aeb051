// Who may see and do what. Queries and mutations get their rows from these functions, and don't
// test the user themselves.
part of state

pub type Right = see_harbor | see_credit | give_dates | enter_visitors | manage

// The first row that matches wins.
table has_right(role: Role, right: Right) -> Bool {
  :manager  | _                              => true
  :dockhand | :see_harbor or :enter_visitors => true
  :holder   | :see_credit or :give_dates     => true
  _         | _                              => false
}

table refusal(right: Right) -> Str {
  :see_harbor     => "Only the marina's staff can see the whole harbor."
  :see_credit     => "Credit is between a holder and the manager."
  :give_dates     => "Only the holder or the manager can change dates away."
  :enter_visitors => "Only the marina's staff can enter or change a visitor."
  :manage         => "Only the manager can do that."
}

pub fn may(user: User, right: Right) -> Bool { has_right(roles.with_rank(user.role), right) }

pub fn permit(user: User, right: Right) {
  if not may(user, right) { fail calls.forbidden(refusal(right)) }
}

table right_to_make(change: Change) -> Right {
  :stay(_, _) => :enter_visitors
  :absence(_, _) or :early_return(_, _) or :answer(_, :withdrawn) => :give_dates
  else        => :manage
}

fn permit_change(tx: Tx, page: Page, change: Change) {
  (role, right) = (roles.with_rank(tx.role), right_to_make(change))
  if not has_right(role, :see_harbor) and page.berth.holder.account_id != tx.user_id {
    fail no_such_berth()
  }

  if not has_right(role, right) { fail calls.forbidden(refusal(right)) }
}

// Someone else's berth gets the same answer as one that doesn't exist.
fn no_such_berth() -> calls.CallError { calls.not_found("There's no such berth in your book.") }

// As much of a page as the user may see.
fn shown_to(user: User, page: Page) -> Page? {
  claim (result is not none) == can_open(user, page)
  claim if result is some(shown) { is_right_view(user, page, shown) }

  if may(user, :see_harbor) { return page }
  if page.berth.holder.account_id == user.id { page.of_present_holder() } else { none }
}

// The claims say this for themselves, so that a slip in `has_right` can't change them too.
pub spec fn is_holder(user: User) -> Bool { user.role < Role.dockhand.rank() }

spec fn can_open(user: User, page: Page) -> Bool {
  not is_holder(user) or page.berth.holder.account_id == user.id
}

pub spec fn is_right_view(user: User, page: Page, shown: Page) -> Bool {
  can_open(user, page)
    and if is_holder(user) { meaning.is_own_part(shown, page) } else { identical(shown, page) }
}

pub fn State.page_for(self, user: User, berth_id: Str) -> Page {
  claim succeeds == (@saved_page(berth_id) is some(saved) and can_open(user, saved))
  claim if succeeds {
    @saved_page(berth_id) is some(saved) and is_right_view(user, saved, result)
  }

  page = @pages.get(berth_id) else fail no_such_berth()
  shown_to(user, page) else fail no_such_berth()
}

// Each page that the user may see, with its berth's id, in the order of the berths' names.
pub fn State.pages_for(self, user: User) -> List<(Text, Page)> {
  claim every entry in result {
    @saved_page(entry.0) is some(saved) and is_right_view(user, saved, entry.1)
  }

  // No page that the user may open is left out.
  claim every id: Text {
    if @saved_page(id) is some(saved) and can_open(user, saved) { result.any(it => it.0 == id) }
  }

  var found = List<(Text, Page)>()
  for row in @pages.all() {
    invariant every entry in found {
      @saved_page(entry.0) is some(saved) and is_right_view(user, saved, entry.1)
    }

    invariant every id: Text {
      if @saved_page(id) is some(saved) and can_open(user, saved) {
        _rest.rows_left().has(id) or found.any(it => it.0 == id)
      }
    }

    if shown_to(user, row.value()) is some(page) { found.push((row.key(), page)) }
  }

  text_order.sort_by(edit found, ((_, page)) => page.berth.name)
  found
}

// What each note did, leaving out the first `skipped`. A holder gets only those that concern them,
// and a dockhand gets none about money.
pub fn State.steps_for(self, user: User, berth_id: Str, skipped: Int = 0) -> List<Step> {
  spec notes = @saved_notes(berth_id)
  claim if succeeds
      and @is_in_order(berth_id)
      and 0 <= skipped <= notes.size
      and @saved_page(berth_id) is some(saved) {
    (then, now) = (history.page_after(notes[..skipped]), history.page_after(notes))
    own = saved.former_holders.size
    if is_holder(user) {
      // A holder's margin accounts for all of their credit, and has nothing of a former holder's.
      can_open(user, saved)
        and history.explain(result, own, then, now)
        and history.are_own(result, notes, own)
    } else if user.role >= Role.manager.rank() {
      every tenure: Int { history.explain(result, tenure, then, now) }
    } else {
      every step in result { step.shifts.is_empty() and step.effect is not :transfer(_) }
    }
  }

  claim if succeeds {
    every step in result { not history.has_typed_reply(step) }
  }

  tenure = @page_for(user, berth_id).tenure()
  holder: Tenure? = if may(user, :see_harbor) { none } else { tenure }
  var steps = history.steps(@notes_of(berth_id), skipped: skipped, holder: holder)
  if not may(user, :see_credit) {
    steps.retain(step => step.effect is not :transfer(_))
    for edit step in steps { step.shifts.clear() }
  }

  steps
}

// The margin as one of the berth's holders reads it. Only the manager may ask for another's.
pub fn State.steps_of_holder(self, user: User, berth_id: Str, tenure: Tenure) -> List<Step> {
  claim succeeds
    == (@saved_page(berth_id) is some(saved) and can_open_statement(user, saved, tenure))

  // They account for all of that holder's credit and payments, and have nothing of another's.
  spec notes = @saved_notes(berth_id)
  claim if succeeds and history.page_after(notes) is some(page) {
    history.explain(result, tenure, none, page)
      and history.explain_paid(result, tenure, page)
      and history.are_own(result, notes, tenure)
  }

  permit(user, :see_credit)
  present = @page_for(user, berth_id).tenure()
  if not (tenure == present or (0 <= tenure < present and may(user, :manage))) {
    fail calls.not_found("There's no such statement in your book.")
  }

  history.steps(@notes_of(berth_id), holder: tenure)
}

// The manager may open any holder's, and a holder only their own.
spec fn can_open_statement(user: User, page: Page, tenure: Tenure) -> Bool {
  if user.role >= Role.manager.rank() { return 0 <= tenure <= page.former_holders.size }
  is_holder(user) and page.berth.holder.account_id == user.id and tenure == page.former_holders.size
}

// The owner of every private row.
const staff = "staff"

// This is the only way to look inside a private row, as main.stet claims.
pub fn for_staff<T>(user: User, stored: Private<T>) -> read T? {
  from stored

  claim if result is not none { user.role >= Role.dockhand.rank() }

  if may(user, :see_harbor) { stored.read(private_rows.read_as(staff)) } else { none }
}

// Returns none to a holder.
pub fn State.visitor_for(self, user: User, visitor_id: Str) -> Visitor? {
  stored = try @visitors.get(visitor_id)
  for_staff(user, stored)
}

// Returns none to a holder, and for a note that has no remark. Only the manager gets one that's
// about a payment or a refund.
pub fn State.remark_for(self, user: User, berth_id: Str, number: Int) -> Remark? {
  claim if is_holder(user) { result is none }
  claim if user.role < Role.manager.rank()
      and @notes.row((berth_id, number)) is some(note)
      and meaning.is_about_money(note.change) {
    result is none
  }

  change = (try @notes.get((berth_id, number))).change
  if change.is_about_money() and not may(user, :manage) { return none }
  if @remarks.get((berth_id, number)) is some(stored) { return for_staff(user, stored) }
  :answer(_, :declined(typed)) = change else return none
  if may(user, :see_harbor) and not typed.is_blank() { typed } else { none }
}
