import ../samples { Piece, Word, parsed, spelled }

fn releases(before: Str, after: Str) -> Bool {
  (from, to) = (parsed(before), parsed(after))
  releases_wording(from, to, align.edits(from, to))
}

test "taking the marks off wording, or adding a reader, releases it" {
  full = "Up by ⟦finance|3.25%⟧ now."
  expect releases(full, "Up by 3.25% now.")
  expect releases(full, "3.25% is the rise.")
  expect releases(full, "Up by ⟦finance|3⟧.25% now.")
  expect releases(full, "Up by ⟦finance,hr|3.25%⟧ now.")
  expect releases("⟦hr|the cut in ⟧the pay", "the cut in the pay")
  expect releases("GBP⟦hr|300⟧", "GBP300")
}

test "a word is released just when it gains a reader" {
  readers: List<Str> = ["finance", "hr", "press", "finance,hr", "hr,press", "finance,hr,press"]
  (from, to) = (each(readers), each(readers))
  expect releases("⟦{from}|3%⟧", "⟦{to}|3%⟧") == to.split(',').any(team => not from.contains(team))
}

test "editing, moving, deleting or narrowing a passage doesn't" {
  full = "Up by ⟦finance,hr|the 3%⟧ in the year."
  expect not releases(full, "Up by ⟦finance,hr|the 4%⟧ in the next year.")
  expect not releases(full, "In the year, up by ⟦finance,hr|the 3%⟧, the most.")
  expect not releases(full, "Up in the year.")
  expect not releases(full, "Up by ⟦finance,hr|the⟧ ⟦finance,hr|3%⟧ in the year.")
  expect not releases("⟦hr|Pay rises.\n⟧Pay rises.\n", "Pay rises.\n")
  expect not releases("⟦hr|the cut in ⟧the pay", "the pay")
  expect not releases(full, "Up by ⟦hr|the 3% in the year⟧.")
}

test "a figure is released though the same number goes from the public text" {
  expect releases(
    "1. Up ⟦finance|3%⟧.\n2. Leave stays.\n3. Ask us.\n",
    "1. Up 3%.\n2. Leave stays.\n",
  )
  expect releases("Up ⟦finance|3%⟧ now.\nLeave stays.\nAsk 3.\n", "Up 3% soon.\nLeave stays.\n")
  expect releases("Grade A: ⟦finance|£500⟧\nBonus: £500\n", "Grade A: £500\n")
  expect releases("Grade x: ⟦hr|1⟧\nGrade y: 1\n", "Band x: 1\nBand y: ⟦hr|1⟧\n")
  expect releases("Grade x: 1⟦hr|1⟧1\nGrade y: ⟦hr|11⟧1\n", "Band x: ⟦hr|111⟧\nBand y: 1⟦hr|1⟧1\n")
  expect releases("A: ⟦finance|500⟧\nB: 500\n", "A: 500\nB: ⟦finance|500⟧\n")
}

test "so is part of a figure" {
  expect releases("Pay is £2⟦finance|5⟧,000.", "Pay is £25,000.")
  expect releases("Pay is £⟦finance|25000⟧.", "Pay is £25⟦finance|000⟧.")
  expect releases("Pay changes by ⟦finance|-⟧3%.", "Pay changes by -3%.")
}

test "nor does a new public line that shares a word with the passage after it" {
  passage = "⟦hr|London staff leave early.⟧\n"
  expect not releases("Pay rises.\n{passage}", "Pay rises.\nIt is in London now.\n{passage}")

  repeated = "⟦hr|pay. ⟧, ⟦hr|\npay. ⟧\n"
  expect not releases(repeated, ", \npay\n" + repeated)
}

test "adding or deleting public lines releases nothing" (pieces: List<Piece>, added: List<Word>) {
  (text, line) =
    (spelled(pieces) + parsed("\n"), parsed(added.map(word => word.spelling).join(" ") + "\n"))
  for (before, after) in [(text, line + text), (line + text, text), (text, text + line)] {
    expect not releases_wording(before, after, align.edits(before, after))
  }
}
