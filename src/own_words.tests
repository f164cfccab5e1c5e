import ./samples { Piece, parsed, spelled }

// Each sentence's own words, with a slash between sentences.
fn own(text: Str) -> Text {
  by_sentence(parsed(text)).map(sentence => sentence.own_spellings().join(" ")).join("/")
}

test "own words are the distinct ones that neither neighbor has" {
  expect own("Grade A:  a year\nGrade B:  a year\nGrade A:  a year\n") == "A/B/A"
  expect own("Pay is pay, and pay is due. It is due.") == "Pay pay and/It"
  expect own("Same words.\nSame words.\n") == "/"
  expect own("") == ""
}

test "a word is a run of letters and digits, whoever may read them" {
  expect own("Grade A\nGrade A2\nGrade ⟦hr|A⟧2b\n") == "A/A2/A2b"
  expect own("Café ⟦hr|pay⟧. Caf pay.") == "Café/Caf"
}

test "numbers count only if there's no other own word, and then just the first" {
  expect own("Point 1 | 21,000 | 23,000\nPoint 2 | 24,000 | 26,000\n") == "1/2"
  expect own("Grade A | 21,000\nGrade B | 24,000\n") == "A/B"
  expect own("2027 point 1\n2027 point 2\n") == "1/2"
  expect own("11 \n12 \n") == "11/12"
}

test "a paragraph's number is no part of any sentence" {
  number = each("2. ", "2.\t", "  2.1. ", "2) ", "2.\n")
  expect own("Point 2\n{number}Point 3\n") == "2/3"
}

test "rows are neighbors across lines with no words, and dots don't split one" {
  expect own("Grade A\r\n\r\n-----\r\nGrade B\r\n") == "A/B"
  expect own("Grade A ....  a year\nGrade B ....  a year\n") == "A/B"
}

test "sentences are the same whether they're found together or one at a time" (
  pieces: List<Piece>,
) {
  text = spelled(pieces)
  all = sentences.with_words(text)
  expect List.filled_by(all.size, index => sentence_at(text, all, index)) == by_sentence(text)
}
