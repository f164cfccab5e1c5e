import ./letters { visible }
import ./outline
import ./samples { Piece, finance, parsed, press, public_part, shown, spelled }
import ./prose

fn stranded_by(full: [Letter], role: Role, wanted: [Letter]) -> List<Letter> {
  parts = outline.split(full, role)
  best_reading(parts.outline, role, wanted).stranded.flat_map(index => parts.runs[index])
}

// The wording that is stranded if the press office, which sees no passage, saves `wanted`.
fn lost(full: Str, wanted: Str) -> Text {
  var wording = ""
  for letter in stranded_by(parsed(full), press, parsed(wanted)) { wording.push_char(letter.char) }
  wording
}

test "deleting the text on both sides strands a figure" {
  full = "Pay rises by ⟦hr|3%⟧ from April."
  expect lost(full, "Pay rises April.") == "3%"
  expect lost(full, "") == "3%"
  expect lost(full, "Pay rises by .") == ""
  expect lost(full, "Pay rises to  until April.") == ""
  expect lost(full, "Pay rises by from April.") == ""
}

test "deleting its sentence or its row strands a figure, wherever in it the figure is" {
  expect lost("One. The rate is ⟦hr|3⟧. Two.", "One. Two.") == "3"
  expect lost("One. The rate is ⟦hr|3⟧.", "One.") == "3"
  expect lost("One.\n⟦hr|3⟧ is the rate.\nTwo.\n", "One.\nTwo.\n") == "3"
  expect lost("One.\nRate: ⟦hr|3⟧", "One.\n") == "3"
  expect lost("A, ⟦hr|1⟧\nB, ⟦hr|2⟧\nC, ⟦hr|3⟧\n", "A, \nC, \n") == "2"
  expect lost("1. Grade A gets ⟦hr|x⟧.\n2. Grade B gets ⟦hr|y⟧.\n", "1. Grade B gets .\n") == "x"
}

test "so does deleting its clause, or rewriting all its words" {
  expect lost("Pay rises, by ⟦hr|3%⟧, in May.", "Pay rises, in May.") == "3%"
  expect lost("Pay rises, by ⟦hr|3%⟧, in May.", "Pay rises, by .") == ""
  expect lost("The rate is ⟦hr|3⟧.", "Leave was .") == "3"
  expect lost("The rate is ⟦hr|3⟧.", "The rate was .") == ""
}

test "rows that change places don't swap their figures" {
  expect lost("Grade A: ⟦hr|1⟧\nGrade B: ⟦hr|2⟧\n", "Grade B: \nGrade A: \n") == "1"
}

test "nor do rows that are edited as they change places" {
  full = "Grade A | 25,000 | ⟦hr|1⟧\nGrade B | 31,000 | ⟦hr|2⟧\nGrade C | 40,000 | ⟦hr|3⟧\n"
  expect lost(full, "Grade B | 31,500 | \nGrade A | 25,500 | \nGrade C | 40,000 | \n") == "12"
  expect lost(full, "Grade C | 40,500 | \nGrade B | 31,000 | \nGrade A | 25,500 | \n") == "13"

  // Each grade moving up to the next one's salary is an ordinary edit.
  expect lost(full, "Grade A | 31,000 | \nGrade B | 40,000 | \nGrade C | 45,000 | \n") == ""
}

test "dropping a row from a reworded table strands just that row's figure" {
  full = "Grade A: ⟦hr|1⟧ a year\nGrade B: ⟦hr|2⟧ a year\nGrade C: ⟦hr|3⟧ a year\n"
  expect lost(full, "Band B:  per annum\nBand C:  per annum\n") == "1"
  expect lost(full, "Band A:  per annum\nBand C:  per annum\n") == "2"
  expect lost(full, "Band A:  per annum\nBand B:  per annum\n") == "3"
}

test "matching by rows doesn't clear what looks like a deletion by words" {
  full = "Grade A gets ⟦hr|1⟧ a year.\nGrade B gets ⟦hr|2⟧ a year.\n"
  expect lost(full, "Pay a year for Grade A: \nPay a year for Grade B: \n") != ""

  rows = "⟦hr|1⟧ for grade Senior a year\n⟦hr|2⟧ for grade A a year\n"
  expect lost(rows, " a year for grade A2\n a year for grade Senior\n a year for grade A\n") != ""
}

test "nor does it pull a figure out of a row that is broken in two" {
  full = "Grade A gets a yearly ⟦hr|1⟧\nGrade B gets a yearly ⟦hr|2⟧\n"
  expect lost(full, "Grade A gets a yearly \nGrade B gets\na yearly \n") == "2"
}

test "a word that is lengthened, joined to another or moved is lost" {
  full = "Grade A for all staff: ⟦hr|1⟧\nGrade B for all staff: ⟦hr|2⟧\n"
  row = each(
    "Grade A2 for all staff: ",
    "Grade 2A for all staff: ",
    "Grade a for all staff: ",
    "GradeA for all staff: ",
    "Grade for all staff A: ",
  )

  expect lost(full, "{row}\nGrade B for all staff: \n") == "1"
}

test "a word that is used twice is lost when both go" {
  full = "Point 1 | 1,000 | ⟦hr|x⟧\nPoint 2 | 3,000 | ⟦hr|y⟧\n"
  expect lost(full, "Point 1 | 4,000 | \nPoint 2 | 5,000 | \n") == ""
  expect lost(full, "Point 6 | 4,000 | \nPoint 2 | 5,000 | \n") == "x"
}

test "a word that ends up in another sentence or row than the figure is lost" {
  full = "Overtime is paid at ⟦hr|£19⟧ now."
  expect lost(full, "Overtime is paid. Parking is at  now.") == "£19"
  expect lost(full, "Overtime is new. It is paid at  now.") == ""

  rows = "Grade A: ⟦hr|1⟧ a year\nGrade B: ⟦hr|2⟧ a year\n"
  expect lost(rows, "Grade A: none\nOthers:  a year\nGrade B:  a year\n") == "1"
  expect lost(rows, "Grade A: approx.  a year\nGrade B: approx.  a year\n") == ""
}

test "a figure is inside its row at either end of it, or after a line of dots" {
  row = each(
    "⟦hr|#⟧ for grade @\n",
    "Grade @: ⟦hr|#⟧\n",
    "Grade @...⟦hr|#⟧\n",
    "Grade @ ... ⟦hr|#⟧\r\n",
  )
  full = row.replace("@", "A").replace("#", "1") + row.replace("@", "B").replace("#", "2")
  expect lost(full, shown(public_part(full)).replace("B", "X")) == "2"
}

test "a sentence with no own words needs only one of its words" {
  full = "The rate is ⟦hr|1⟧.\nThe rate is ⟦hr|2⟧ now.\n"
  expect lost(full, "A fee is .\nThe rate is  now.\n") == ""
}

test "own words make no difference to a hidden paragraph" {
  full = each(
    "Pay rises.\n⟦hr|Secret.\n⟧Leave stays.\n",
    "Pay rises.\n⟦hr|Secret.⟧\nLeave stays.\n",
    "Pay rises.⟦hr|\nSecret.⟧\nLeave stays.\n",
  )

  seen = shown(public_part(full))
  expect lost(full, seen.replace("rises", "falls").replace("stays", "ends")) == ""
}

test "a hidden paragraph needs one of its neighbors" {
  full = "One.\n⟦hr|Secret.\n⟧Two.\nThree.\n"
  expect lost(full, "Two.\nThree.\n") == ""
  expect lost(full, "One.\nThree.\n") == ""
  expect lost(full, "Three.\n") == "Secret.\n"
  expect lost(full, "First.\nSecond.\nThree.\n") == "Secret.\n"
  expect lost("⟦hr|Secret.\n⟧One.\n", "") == "Secret.\n"
  expect lost("⟦hr|Secret.\n⟧", "One.\n") == ""
  expect lost("⟦hr|Secret.\n⟧", "One.") == "Secret.\n"
}

test "a hidden line that goes with its heading isn't given another's blank line" {
  gap = each("\n", "\n\n")
  (london, leeds) = ("London{gap}\n\n", "Leeds{gap}\n\n")
  full = "Rates\n\nLondon{gap}⟦hr|1⟧\n\nLeeds{gap}⟦hr|2⟧\n\nEnd\n"
  expect lost(full, "Rates\n\n{leeds}End\n") == "1"
  expect lost(full, "Rates\n\n{london}End\n") == "2"
  expect lost(full, "Rates\n\n{leeds}{london}End\n") != ""
}

test "of the hidden lines in a run, just those that are left without a line are stranded" {
  expect lost("One.\n⟦hr|A⟧\n⟦hr|B⟧\nTwo.\n", "One.\n\nTwo.\n") == "B"
  expect lost("One.\n⟦hr|A⟧\n⟦hr|B⟧\nTwo.\n", "One.\nNew.\n\nTwo.\n") == "A"
  expect lost("One.\n⟦hr|A⟧ ⟦hr|B⟧\nTwo.\n", "One.\nTwo.\n") == "AB"
}

test "what would land on a hidden line is stranded, and the hidden line isn't" {
  row = each("Rate: ⟦hr|A⟧", "⟦hr|A⟧Rate")
  expect lost("One.\n{row}\n⟦hr|B⟧\nTwo.\n", "One.\n\nTwo.\n") == "A"
}

test "adding lines strands nothing" (pieces: List<Piece>, added: List<Piece>) {
  full = outline.split(spelled(pieces), finance).outline
  (seen, lines) = (visible(full, finance), visible(spelled(added), finance) + parsed("\n"))
  for at in 0..=seen.size {
    if not prose.starts_line(seen, at) { continue }
    expect Reading(full, finance, [Edit { start: at, end: at, added: lines }]).stranded.is_empty()
  }
}

test "deleting every word strands all that is hidden" (pieces: List<Piece>) {
  full = spelled(pieces) + parsed("end")
  expect stranded_by(full, finance, []) == letters.hidden(full, finance)
}

test "a row that loses a separator beside an empty cell has everything in it stranded" {
  full = "Clerk, senior\t⟦hr|A⟧\tabout ⟦hr|B⟧\t-\nNurse\tnone\tabout ⟦hr|C⟧\t-\n"
  expect lost(full, "Clerk, senior\t\tabout \nNurse\tnone\tabout \n") == "AB"
  expect lost(full, "Clerk senior\t\tabout \t-\nNurse\tnone\tabout \t-\n") == ""
  expect lost(full, "Clerk, senior\t\tabout \t-\t\nNurse\tnone\tabout \t-\t\n") == ""
}

test "a hidden line or an empty numbered paragraph may lose its tabs" {
  expect lost("One.\n\t⟦hr|A⟧\t\nTwo.\n", "One.\n\nTwo.\n") == ""
  expect lost("1.\tOne.\n2.\t⟦hr|A⟧\n3.\tTwo.\n", "1. One.\n2. \n3. Two.\n") == ""
}

test "a changed sentence is stranded by a copy, unless an unchanged one is between them" {
  full = "Leave stays.\nClerks get ⟦hr|3%⟧ from April.\nAsk us.\n"
  expect lost(full, "Nurses get  from April.\nLeave stays.\nClerks get  from May.\nAsk us.\n") == ""
  expect lost(full, "Leave stays.\nClerks get  from May.\nAsk us.\nNurses get  from April.\n") == ""
  expect lost(full, "Leave stays.\nClerks get  from May.\nAsk them.\nNurses get  from April.\n")
    == "3%"
}

test "rewording rows that have the same label copies none of them" {
  full = "Clerk: ⟦hr|1⟧ a year\nClerk: ⟦hr|2⟧ a year\nPorter: ⟦hr|3⟧ a year\nClerk: ⟦hr|4⟧ a year\n"
  rows = shown(public_part(full))
  expect lost(full, rows.replace("a year", each("per annum", "approx. a year, as Clerk"))) == ""
}
