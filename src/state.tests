// These tests break each rule in `State.rules` on purpose. The mutations never do, so nothing else
// would notice if a rule were weakened or removed.

const high_street = Shop { name: "High Street", address: "", team: ["fay", "frank", "dana"] }

// Returns whether the rules let this person make this edit.
fn is_allowed(user_id: Str, role: Role, make_edit: fn(edit State)) -> Bool {
  var before = State {}
  before.shops.insert("high", high_street)
  var after = copy before, tx = saved_state.fake_tx(user_id, Moment.epoch(), role.rank())
  make_edit(edit after)
  saved_state.run_rules(before, after, edit tx)
  tx.broken_rule is none
}

test "only a manager sets someone else's name" (role: Role) {
  expect is_allowed("fay", role, db => db.names.put("fay", "Fay"))
  expect is_allowed("frank", role, db => db.names.put("fay", "Fay")) == (role is :manager)
}

test "only a manager changes a store, and nobody deletes one" (role: Role) {
  (id, changed) = (each("high", "new"), Shop { ..high_street, team: ["fay"] })
  expect is_allowed("fay", role, db => db.shops.put(id, changed)) == (role is :manager)
  expect not is_allowed("fay", role, db => db.shops.remove("high"))
}
