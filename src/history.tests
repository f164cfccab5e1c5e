import ./samples { finance, parsed, press, teams }

test "a copy can be rebuilt a thousand revisions back, and older versions are dropped" {
  var history = History {}, circular = Circular("Pay", teams, parsed("Up ⟦finance|1⟧ now"))
  history.record("c", none, circular, "ann", Moment.epoch())
  for revision in 2..=1_002 {
    before = copy circular
    expect circular.save(finance, parsed("Up ⟦finance|{revision}⟧ now"))
    history.record("c", before, circular, "ann", Moment.epoch())
  }

  for revision in [2, 500, 1_002] {
    expect history.text_at("c", circular, finance, revision) == "Up ⟦finance|{revision}⟧ now"
  }

  expect history.text_at("c", circular, finance, 1) is none
  expect history.text_at("c", circular, finance, 1_003) is none
  expect history.text_at("c", circular, press, 1) == "Up  now"
  expect history.undo.count_under(("c", "finance")) == 1_000
}

// Has the press office save `after`, and returns the memory that it takes to undo that.
fn undo_size(before: Str, after: Str) -> Int {
  var history = History {}, circular = Circular("Pay", teams, parsed(before))
  first = copy circular
  expect circular.save(press, parsed(after))
  history.record("c", first, circular, "pat", Moment.epoch())
  expect history.text_at("c", circular, press, 1) == before

  // A splice was measured at about 60 bytes.
  undo = history.undo.get(("c", "press", 2)) else return 0
  undo.splices.sum(splice => 60 + splice.insert.size)
}

test "changing every other line doesn't store many times the copy" {
  text = List.filled_by(1_000, i => "{i}\na\n").join("")
  expect undo_size(text, text.replace("a", "b")) < 2 * text.size
}

test "whichever lines change, undoing that takes little more than the copy or the changes do" (
  lines: List<(Bool, Bool)>,
) {
  var before = "", after = ""
  for i, (is_long, is_changed) in lines {
    line = "{i}{"-".repeat(if is_long { 200 } else { 0 })}"
    before += "{line}\na\n"
    after += if is_changed { "{line}\nb\n" } else { "{line}\na\n" }
  }

  expect undo_size(before, after) <= min(60 + before.size, 61 * lines.count(line => line.1))
}

test "the custodians' versions are kept while a save waits, and dropped afterward" {
  var history = History {}, circular = Circular("Pay", teams, parsed("Up ⟦finance|1⟧ now"))
  for revision in 2..=1_020 {
    before = copy circular
    expect circular.save(finance, parsed("Up ⟦finance|{revision}⟧ now"))
    history.record(
      "c",
      before,
      circular,
      "ann",
      Moment.epoch(),
      if revision < 1_020 { 5 } else { none },
    )
    if revision == 1_019 {
      expect history.undo.count_under(("c", "custodian")) == 1_019 - 5
    }
  }

  for name in ["custodian", "finance"] { expect history.undo.count_under(("c", name)) == 1_000 }
}
