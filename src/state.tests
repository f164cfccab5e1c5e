// These tests break each rule in `State.rules` on purpose. The routes never do, so nothing else
// would notice if a rule were weakened or removed.
import ./held
import ./samples

fn broken_rule(before: State, user_id: Str, make_edit: fn(edit State)) -> Text? {
  var after = copy before, tx = saved_state.fake_tx(user_id, Moment.epoch())
  make_edit(edit after)
  saved_state.run_rules(before, after, edit tx)
  tx.broken_rule.map(failure => "{failure.text()}")
}

test "nobody makes themselves a custodian" {
  promoted = Employee { name: "ann", role: roles.custodian }
  expect broken_rule(State {}, "ann", state => state.staff.put("ann", promoted))
    == "only the administrator gives out roles"
}

fn State.put_text(edit self, text: Str) {
  @circulars.put("c", Circular("Pay", samples.teams, samples.parsed(text)))
}

fn held_save(take status: held.Status) -> HeldSave {
  HeldSave {
    circular: "c",
    author_id: "hal",
    author: "hal",
    role: "hr",
    held_at: Moment.epoch(),
    status,
  }
}

fn office() -> State {
  var state = State {}
  for (name, role) in [("cora", "custodian"), ("hal", "hr"), ("lee", "legal")] {
    state.staff.put(name, Employee { name, role })
  }

  state.put_text("Up ⟦finance|3%⟧")
  state.held.put("waiting", held_save(:waiting(held.Proposal { base: "Up ", text: "" })))
  state.held.put("decided", held_save(:rejected("cora")))
  state
}

test "a team's change alters nothing that is hidden from it" {
  rule = "a team's change alters nothing that is hidden from it"
  expect broken_rule(office(), "hal", state => state.put_text("Down ⟦finance|3%⟧")) is none
  expect broken_rule(office(), "cora", state => state.put_text("Up")) is none
  expect broken_rule(office(), "lee", state => state.put_text("Down ⟦finance|3%⟧")) == rule
  expect broken_rule(office(), "hal", state => state.circulars.remove("c")) == rule

  text = each("Up ⟦finance|4%⟧", "Up 3%", "Up ", "Up ⟦press|3%⟧", "Up ⟦finance|%3⟧")
  expect broken_rule(office(), "hal", state => state.put_text(text)) == rule
}

test "a held save is decided once, by a custodian" {
  (rule, accepted) = ("a held save is decided once, by a custodian", held_save(:accepted("cora")))
  expect broken_rule(office(), "cora", state => state.held.put("waiting", accepted)) is none
  expect broken_rule(office(), "hal", state => state.held.put("waiting", accepted)) == rule
  expect broken_rule(office(), "cora", state => state.held.put("decided", accepted)) == rule
}
