import ./samples { finance, parsed, press, teams }

test "a copy can be rebuilt a thousand revisions back, and older versions are dropped" {
  var history = History {}, circular = Circular("Pay", teams, parsed("Up ⟦finance|1⟧ now"))
  history.record("c", none, circular, "ann", Moment.epoch())
  for revision in 2..=1_002 {
    before = copy circular
    expect circular.save(finance, parsed("Up ⟦finance|{revision}⟧ now"))
    history.record("c", before, circular, "ann", Moment.epoch())
  }

  for revision in [2, 500, 1_002] {
    expect history.text_at("c", circular, finance, revision) == "Up ⟦finance|{revision}⟧ now"
  }

  expect history.text_at("c", circular, finance, 1) is none
  expect history.text_at("c", circular, finance, 1_003) is none
  expect history.text_at("c", circular, press, 1) == "Up  now"
  expect history.undo.count_under(("c", "finance")) == 1_000
}
