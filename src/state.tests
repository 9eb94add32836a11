// These tests break each rule in `State.rules` on purpose. The routes never do, so nothing else
// would notice if a rule were weakened or removed.

// Returns whether the rules let someone in `role` make this edit to a small bank's data.
fn is_allowed(role: Role, make_edit: fn(edit State)) -> Bool {
  var before = State {}
  before.firms.insert("acme", Firm { name: "Acme" })
  var after = copy before, tx = saved_state.fake_tx("ann", Moment.epoch(), role.number)
  make_edit(edit after)
  saved_state.run_rules(before, after, edit tx)
  tx.broken_rule is none
}

test "only procurement staff change the register" {
  role = each(Role.all)
  expect is_allowed(role, state => state.firms.remove("acme")) == (role is :procurement)
  expect is_allowed(role, state => add_services(edit state, 1)) == (role is :procurement)
}

fn add_firms(edit state: State, count: Int) {
  for n in 0..count { state.firms.insert("f{n}", Firm { name: "F{n}" }) }
}

test "there are at most 10,000 firms" {
  expect is_allowed(:procurement, state => add_firms(edit state, 9_999))
  expect not is_allowed(:procurement, state => add_firms(edit state, 10_000))
}

fn add_services(edit state: State, count: Int) {
  for n in 0..count {
    state.services.insert("s{n}", Service { name: "S{n}", criticality: :low })
  }
}

test "there are at most 2,000 services" {
  expect is_allowed(:procurement, state => add_services(edit state, 2_000))
  expect not is_allowed(:procurement, state => add_services(edit state, 2_001))
}
