import ./samples { Piece, parsed, shown, spelled }

// Writes each edit into the old text, as <removed/added>.
fn marked(before: Str, after: Str) -> Text {
  text = parsed(before)
  var out = "", done: Size = 0
  for change in edits(text, parsed(after)) {
    out.add(shown(text[done..change.start]))
    out.add("<{shown(text[change.start..change.end])}/{shown(change.added)}>")
    done = change.end
  }

  out + shown(text[done..])
}

test "words are replaced whole, and the space around them is kept" {
  expect marked("Pay rises in May.", "Pay rose in June.") == "Pay <rises/rose> in <May/June>."
  expect marked("up by  from May", "up by about  until May") == "up by</ about>  <from/until> May"
  expect marked("Café at 3000", "Cafés at 3500") == "<Café/Cafés> at <3000/3500>"
  expect marked("a big rise now", "a small cut now") == "a <big rise/small cut> now"
  expect marked("", "New") == "</New>" and marked("Same", "Same") == "Same"
}

test "a line goes with its own line break" {
  expect marked("Ay\nBee\nCee\n", "Ay\nCee\n") == "Ay\n<Bee\n/>Cee\n"
  expect marked("Ay\n\nCee\n", "Ay\n\nBee\n\nCee\n") == "Ay\n\n</Bee\n\n>Cee\n"
}

test "a paragraph is known by its words, and not by its number" {
  expect marked("1. Grade A gets .\n2. Grade B gets .\n", "1. Grade B gets .\n")
    == "1. <Grade A gets .\n2. />Grade B gets .\n"
}

test "rows that change places aren't taken for rows that were renamed" {
  expect marked("Grade A: \nGrade B: \n", "Grade B: \nGrade A: \n")
    == "<Grade A: \n/>Grade B: \n</Grade A: \n>"
}

test "a letter whose readers change is replaced" {
  expect marked("up 3% in May", "up ⟦hr|3%⟧ in May") == "up <3%/⟦hr|3%⟧> in May"
}

test "the edits are apart, and turn one text into the other" (
  old_pieces: List<Piece>,
  new_pieces: List<Piece>,
) {
  (before, after) = (spelled(old_pieces), spelled(new_pieces))
  changes = edits(before, after)
  expect applied(before, changes) == after
  for i in 1..changes.size { expect changes[i - 1].end < changes[i].start }
}

test "matching by rows turns one text into the other too" (
  old_pieces: List<Piece>,
  new_pieces: List<Piece>,
) {
  (before, after) = (spelled(old_pieces), spelled(new_pieces))
  expect applied(before, edits(before, after, :by_rows)) == after
}

test "an edit to passages touches no public letter" (pieces: List<(Piece, Bool, Bool)>) {
  before = spelled(pieces.filter(it => it.0.audience is :public or it.1).map(it => it.0))
  after = spelled(pieces.filter(it => it.0.audience is :public or it.2).map(it => it.0))
  for change in edits(before, after) {
    expect before[change.start..change.end].all(letter => letter.readers is :only(_))
  }
}
