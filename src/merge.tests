import ./samples { Piece, parsed, shown, spelled }

// The merged text, or else the lines of each conflict.
fn outcome(base: Str, sent: Str, current: Str) -> Text {
  match merge(parsed(base), parsed(sent), parsed(current)) {
    :merged(text) => shown(text)
    :collides(all) | :in_doubt(all) => "conflicts {all.map(it => (it.your_line, it.current_line))}"
  }
}

test "changes to different words of a line are both kept" {
  base = "Pay rises in April."
  expect outcome(base, "Pay rises in May.", "Wage rises in April.") == "Wage rises in May."
  expect outcome(base, "Pay rises in May.", "Wages rise in April.") == "conflicts [(1, 1)]"
  expect outcome(base, "Pay rises in May.", "Pay rises in April. Good.")
    == "Pay rises in May. Good."
  expect outcome("Up ⟦hr|3 or 4⟧.", "Up ⟦hr|2 or 4⟧.", "Up ⟦hr|3 or 5⟧.") == "Up ⟦hr|2 or 5⟧."
}

test "a new line is clear of a figure that begins the next, in either order" {
  (base, titled, raised) = ("£100 is due.\n", "Rates\n£100 is due.\n", "£200 is due.\n")
  expect outcome(base, titled, raised) == "Rates\n£200 is due.\n"
  expect outcome(base, raised, titled) == "Rates\n£200 is due.\n"
}

test "a change that both made is made once" {
  expect outcome("Pay rises.", "Pay rises soon.", "All Pay rises soon.") == "All Pay rises soon."
}

test "changes to the same word or figure conflict" {
  expect outcome("A\nin April", "A\nin May", "New\nA\nin June") == "conflicts [(2, 3)]"
  expect outcome("Pay 25,000 now", "Pay 26,000 now", "Pay 25,500 now") == "conflicts [(1, 1)]"
  expect outcome("A\nB c d\nE\n", "A\nB x d\nE\n", "A\nE\n") == "conflicts [(2, 2)]"
  expect outcome("A\n", "A\nB\n", "A\nC\n") == "conflicts [(2, 2)]"
}

test "a stale copy doesn't bring back wording that has been hidden" {
  base = "Posts close.\nPay rises.\nLeave stays.\n"
  without = "Pay rises.\nLeave stays.\n"
  expect outcome(base, base.replace("stays", "grows"), without) == "Pay rises.\nLeave grows.\n"
  expect outcome(base, without + "Posts close.\n", without) == "conflicts [(1, 1)]"
  expect outcome("Up by a lot.", "Up by one lot.", "Up ⟦hr|by a lot⟧.") == "conflicts [(1, 1)]"
}

test "a stale copy doesn't bring back hidden words inside another sentence" {
  (base, without) = ("Pay rises despite closures.\nLeave stays.\n", "Pay rises.\nLeave stays.\n")
  sent = "Pay rises.\nLeave stays despite all closures.\n"
  expect outcome(base, sent, without) == "conflicts [(1, 1)]"
}

test "deleting a line conflicts with someone else's earlier move of it" {
  without = "Pay rises.\nLeave stays.\n"
  expect outcome("Posts close.\n" + without, without, without + "Posts close.\n")
    == "conflicts [(1, 1)]"
}

test "moving one of two lines that someone else deleted conflicts, in either order" {
  rest = "Pay rises.\nLeave stays.\nAsk us.\n"
  (base, moved) = ("Posts close.\nBonuses end.\n" + rest, rest + "Posts close.\n")
  expect outcome(base, moved, rest) == "conflicts [(1, 1)]"
  expect outcome(base, rest, moved) == "conflicts [(1, 1)]"
}

test "replacing a line conflicts with a move of it, though both write the same in its place" {
  (indent, line_break) = (each("", "  "), each("\n", " \r\n"))
  (line, rest) = ("{indent}Posts close{line_break}", "Pay rises{line_break}Leave stays{line_break}")
  replaced = "{indent}Nothing new{line_break}{rest}"
  expect outcome(line + rest, replaced, replaced + line) == "conflicts [(1, 1)]"
  expect outcome(line + rest, replaced + line, replaced) == "conflicts [(1, 1)]"
}

test "a word that both replaced isn't moved, though someone else has since used it" {
  current = "Pay rises in May.\nLeave ends in April.\n"
  base = "Pay rises in April.\nLeave ends in March.\n"
  expect outcome(base, base.replace("April", "May"), current) == current
}

test "a deletion that both made conflicts, if one uses its words in a new line" {
  added = "Pay rises.\nNo Posts close in May.\n"
  expect outcome("Posts close.\nPay rises.\n", "Pay rises.\n", added) == "conflicts [(1, 1)]"
  expect outcome("Posts close.\nPay rises.\n", added, "Pay rises.\n") == "conflicts [(1, 1)]"
}

const grades = "Grade A: TBC a year\nGrade B: TBC a year\nGrade C: TBC a year\n"

// The outcome if the later save relabels row B, which has to be the same if the earlier one does.
fn with_new_label(base: Str, edited: Str) -> Text? {
  relabeled = base.replace("Grade B", "Grade X")
  (one, other) = (outcome(base, relabeled, edited), outcome(base, edited, relabeled))
  if one.starts_with("conflicts") and other.starts_with("conflicts") { return none }
  expect one == other
  one
}

test "text that is added at either end of a row is inside it" {
  base =
    grades.replace("\n", each("\n", "\r\n", "\n\n")).replace("Grade", each("Grade", "1. Grade"))
  (from, to) = each(
    ("Grade B", "⟦hr|£1⟧ Grade B"),
    ("Grade B", "New. Grade B"),
    ("Grade B", " Grade B"),
    ("B: TBC a year", "B: TBC a year ⟦hr|£1⟧"),
    ("B: TBC a year", "B: TBC a year. Or more."),
    ("B: TBC a year", "B: TBC a year "),
    ("B: TBC a year", "B: TBC a year or so\nGrade B2: TBC"),
  )

  expect with_new_label(base, base.replace(from, to)) is none
}

test "a whole new line before or after a row isn't inside it" {
  (line_break, indent) = (each("\n", "\r\n", "\n\n"), each("", "  ", "- "))
  rows = grades.lines().map(row => "{indent}{row}")
  added = each("{indent}Grade B2: TBC a year", "⟦hr|Note⟧", "")
  (size, at) = (each(2, 3), each(1, 2))
  edited = (rows[..at] + [added] + rows[at..size]).join(line_break)
  expect with_new_label(rows[..size].join(line_break), edited)
    == edited.replace("Grade B:", "Grade X:")
}

test "a paragraph's number isn't inside it" {
  mark = each(". ", ") ", ".\t")
  base = "1{mark}Grade A gets TBC.\n2{mark}Grade B gets TBC.\n"
  edited = base.replace("2", "3").replace("1", "2")
  expect with_new_label(base, edited) == edited.replace("Grade B", "Grade X")
}

test "after a full stop, a whole sentence is outside a line's only one, and a figure is inside" {
  base = "Grade A gets TBC p.a.\nGrade B gets TBC p.a.\n"
  expect with_new_label(base, base.trim() + " ⟦hr|£1⟧\n") is none
  expect with_new_label(base, base.trim() + " Leave stays.\n")
    == "Grade A gets TBC p.a.\nGrade X gets TBC p.a. Leave stays.\n"
}

test "a word that is lengthened, hidden, moved or split off from the change is removed" {
  row = each(
    "Grade B2: TBC a year",
    "Grade ⟦hr|B⟧: TBC a year",
    "Grade: TBC a year B",
    "Grade B: none\nOthers: TBC a year",
  )

  current = grades.replace("Grade B: TBC a year", row)
  expect outcome(grades, grades.replace("B: TBC", "B: £1"), current).starts_with("conflicts")
}

test "a change merges into the part of a split sentence that has most of its own words" {
  (base, sent) = ("Overtime is paid at £18.", "Overtime is paid at £19.")
  expect outcome(base, sent, "Overtime is paid. Parking is at £18.") == "conflicts [(1, 1)]"
  expect outcome(base, sent, "Overtime rises. It is paid at £18.")
    == "Overtime rises. It is paid at £19."
}

test "a change that both made counts for neither" {
  relabeled = grades.replace("Grade B", "Grade X")
  both = grades.replace("year", "month")
  expect outcome(grades, both, both.replace("Grade B", "Grade X"))
    == relabeled.replace("year", "month")
  expect outcome(grades, relabeled.replace("TBC", "£1"), relabeled.replace("year", "month"))
    == relabeled.replace("TBC", "£1").replace("year", "month")
}

test "a reworded row's words aren't taken for a new row's" {
  current = "Grade A2: TBC per annum\n" + grades.replace("a year", "per annum")
  expect outcome(grades, grades.replace("A: TBC", "A: £1"), current)
    == current.replace("A: TBC", "A: £1")
}

test "what looks like an overlap is a conflict, though the labels are left alone" {
  base = "TBC a year for Grade A\nTBC a year for Grade B\n"
  current = each(
    "TBC for Grade A a year\nTBC for Grade B a year\n",
    base.replace("A\n", "A\nTBC a year for Grade A2\n"),
  )
  expect outcome(base, base.replace("A\nTBC", "A\n£2"), current).starts_with("conflicts")
}

test "each clash is reported once, in order, by its line in each text" {
  sent = "Draft\nRates\nGrade A: £1 a year\nGrade B: £2 a year\nGrade C: £3 a week\n"
  current = "Rates\nBand X: TBC a year\n\n\nGrade B: £4 a year\nGrade Y: TBC a day\n"
  expect outcome("Rates\n" + grades, sent, current) == "conflicts [(3, 2), (4, 5), (5, 6)]"
}

test "a copy that is unedited, or was already saved, changes nothing" (
  one: List<Piece>,
  other: List<Piece>,
) {
  (base, current) = (spelled(one), spelled(other))
  expect merge(base, base, current) == :merged(current)
  expect merge(base, current, current) == :merged(current)
}

// Every word is different, so each is one of its sentence's own, and the outcome is plain.
table Change | suffix: Str {
  nobody     | ""
  sent       | "s"
  current    | "c"
}

test "nobody's edit is lost" (changes: List<Change>) {
  var base = "", sent = "", current = "", both = ""
  for i, change in changes {
    word = "w".repeat(i + 1)
    rest = if i % 3 == 0 { " {i}.\n" } else { " {i} " }
    edited = word + change.suffix
    base += word + rest
    sent += (if change is :sent { edited } else { word }) + rest
    current += (if change is :current { edited } else { word }) + rest
    both += edited + rest
  }

  // The first sentence has one word, and the others have up to three.
  is_conflict = changes[min(1, changes.size)..].chunks(3).any(words => {
    words.has(:sent) and words.has(:current) and (words.size == 2 or not words.has(:nobody))
  })

  text = outcome(base, sent, current)
  expect if is_conflict { text.starts_with("conflicts") } else { text == both }
}

test "a line that both added isn't doubled, though one also deleted the line before it" {
  (one, other) =
    ("Pay rises.\nDesks move.\nAsk us.\n", "Pay rises.\nLeave stays.\nDesks move.\nAsk us.\n")
  base = "Pay rises.\nLeave stays.\nAsk us.\n"
  expect outcome(base, one, other) == "conflicts [(2, 3)]"
  expect outcome(base, other, one) == "conflicts [(3, 2)]"
}
