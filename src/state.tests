// These tests break each rule on purpose. The mutations never do, so nothing else would notice if a
// rule were weakened or removed.
import ./berths { berth_for }

fn is_allowed(role: Role, make_edit: fn(edit State)) -> Bool {
  before = State {}
  var after = copy before, tx = saved_state.fake_tx("ann", Moment.epoch(), role.rank())
  make_edit(edit after)
  saved_state.run_rules(before, after, edit tx)
  tx.broken_rule is none
}

test "only the manager names people" (role: Role) {
  expect is_allowed(role, db => db.names.put("ann", "Ann")) == (role == :manager)
}

test "only the manager sets up berths" (role: Role) {
  page = Page { berth: berth_for("A1", "Ann", "ann") }
  expect is_allowed(role, db => db.pages.put("a1", page)) == (role == :manager)
}
