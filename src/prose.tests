import ./samples { Piece, parsed, shown, spelled }

// The parts of a text, with a slash between them.
fn parts(source: Str, find: fn([Letter]) -> List<Span>) -> Text {
  text = parsed(source)
  find(text).map(span => shown(span.of(text))).join("/")
}

test "a leader ends one kind of sentence, and not the other" {
  row = "A ... 1, 2. B\nC"
  expect parts(row, text => pieces(text, whole(text), starts_sentence)) == "A ... /1, 2. /B\n/C"
  expect parts(row, text => pieces(text, whole(text), starts_sentence_ignoring_leaders))
    == "A ... 1, 2. /B\n/C"
}

test "the pieces make up the whole text" (drawn: List<Piece>) {
  text = spelled(drawn)
  expect pieces(text, whole(text), starts_clause).flat_map(span => copy span.of(text)) == text
}

test "a line leaves out its LF or CR LF, and no other CR" {
  expect parts("A\r\nB\rC\n\nD\r", text => lines(text).map(line => line.wording)) == "A/B\rC//D\r"
  expect parts("A\n", text => lines(text).map(line => line.wording)) == "A/"
}

test "a word runs on through digits and marks, and a token doesn't" {
  row = "A2, 2⟦hr|5⟧0"
  expect parts(row, text => words(text, whole(text))) == "A2/2⟦hr|5⟧0"
  expect word_tokens(parsed(row)).map(token => shown(token)).join("/") == "A/2/2/⟦hr|5⟧/0"
}
