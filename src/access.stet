// Who may see and do what. Queries and mutations get their rows from these functions, and don't
// test the user themselves.
part of state

pub type Right = see_harbor | see_credit | give_dates | enter_visitors | manage

// The first row that matches wins.
table has_right(role: Role, right: Right) -> Bool {
  :manager  | _                              => true
  :dockhand | :see_harbor or :enter_visitors => true
  :holder   | :see_credit or :give_dates     => true
  _         | _                              => false
}

table refusal(right: Right) -> Str {
  :see_harbor     => "Only the marina's staff can see the whole harbor."
  :see_credit     => "Credit is between a holder and the manager."
  :give_dates     => "Only the holder or the manager can change dates away."
  :enter_visitors => "Only the marina's staff can enter or change a visitor."
  :manage         => "Only the manager can do that."
}

pub fn may(user: User, right: Right) -> Bool { has_right(roles.with_rank(user.role), right) }

pub fn permit(user: User, right: Right) {
  if not may(user, right) { fail calls.forbidden(refusal(right)) }
}

// The pages that the user may see, by berth id.
pub fn State.pages_for(self, user: User) -> Map<Text, Page> {
  var found = Map<Text, Page>()
  for row in @pages.all() {
    page = row.value()
    if may(user, :see_harbor) or page.berth.holder.account_id == user.id { found[row.key()] = page }
  }

  found
}
