// These tests break each rule in `State.rules` on purpose. The routes never do, so nothing else
// would notice if a rule were weakened or removed.

fn broken_rule(before: State, user_id: Str, make_edit: fn(edit State)) -> Text? {
  var after = copy before, tx = saved_state.fake_tx(user_id, Moment.epoch())
  make_edit(edit after)
  saved_state.run_rules(before, after, edit tx)
  tx.broken_rule.map(failure => "{failure.text()}")
}

test "nobody makes themselves a custodian" {
  promoted = Employee { name: "ann", role: roles.custodian }
  expect broken_rule(State {}, "ann", state => state.staff.put("ann", promoted))
    == "only the administrator gives out roles"
}
