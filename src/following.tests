import ./samples { parsed, shown }

// Returns `after` with a ^ where the one in `before` goes, or none if it doesn't follow.
fn followed(before: Str, after: Str) -> Text? {
  gap = parsed(before).find_where(letter => letter.char == '^') else panic("there's no ^")
  var text = parsed(after)
  text.insert(try new_gaps(parsed(before.replace("^", "")), text, [gap])[0], Letter { char: '^' })
  shown(text)
}

test "a place follows its line, whatever its number and line break" {
  (before, after) = each(
    ("A: ^ a year\nB:  a year\n", "B:  a year\nA: ^ a year\n"),
    ("^A\nB\n", "B\n^A\n"),
    ("A^\nB", "B\nA^"),
    ("A\nB^", "B^\r\nA"),
    ("A^\r\nB\r\n", "B\nA^\n"),
    ("A\r^\nB\r\n", "B\r\nA\r^\n"),
    ("A\r^\nB\r\n", "A^\nB\n"),
    ("9. Pay ^ now\n10. End\n", "9. End\n  10.1) Pay ^ now\n"),
    ("2.^ Pay\n", "End\n13.^ Pay\n"),
    ("7: ^\n8: \n", "8: \n7: ^\n"),
    ("É ^\nB\n", "B\nÉ ^\n"),
    ("⟦press|A⟧: ^\nA: \n", "A: \n⟦press|A⟧: ^\n"),
  )

  expect followed(before, after.replace("^", "")) == after
}

test "a place doesn't follow a line that is changed, repeated or has no words" {
  (before, after) = each(
    ("A: ^ a year\nB\n", "B\nA:  a week\n"),
    ("A: ^\nB\n", "B\nA:\n"),
    ("A: ^\nB\n", "B\n⟦press|A⟧: \n"),
    ("A: ^\nB\n", "B\n1. A: \n"),
    ("A: ^\nB\nA: \n", "B\nA: \n"),
    ("1. A: ^\n2. A: \n", "1. A: \n"),
    ("A: ^\nB\n", "B\nA: \nA: "),
    ("- ^ -\nB\n", "B\n-  -\n"),
    ("1. ^\n2. B\n", "1. B\n2. \n"),
    ("B\n^", "\nB"),
    ("^", ""),
  )

  expect followed(before, after) is none
}

test "a place before or inside a paragraph's number doesn't follow" {
  number = each("^ 12.", " ^12.", " 1^2.", " 12^.")
  expect followed("{number} Pay\n13. End\n", "13. End\n 12. Pay\n") is none
}
