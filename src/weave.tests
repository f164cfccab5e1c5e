import ./letters { hidden, visible }
import ./samples { Piece, finance, parsed, press, shown, spelled }

fn saved(full: [Letter], role: Role, wanted: [Letter]) -> List<Letter> {
  text_after(weave(full, role, align.edits(visible(full, role), wanted)))
}

// The full text once the press office, which sees no passage, has saved `wanted`.
fn after_press(full: Str, wanted: Str) -> Text { shown(saved(parsed(full), press, parsed(wanted))) }

test "a hidden figure stays between its words" {
  full = "Pay rises by ⟦hr|3%⟧ from April."
  expect after_press(full, "All pay rises by  from May.") == "All pay rises by ⟦hr|3%⟧ from May."
  expect after_press(full, "Pay rises to  until April.") == "Pay rises to ⟦hr|3%⟧ until April."
  expect after_press(full, "Pay rises by about  from April.")
    == "Pay rises by about ⟦hr|3%⟧ from April."
  expect after_press(full, "Pay rises by  a year from April.")
    == "Pay rises by ⟦hr|3%⟧ a year from April."
}

test "text that is typed right at a hidden figure goes on the side where it reads well" {
  full = "The rate is ⟦hr|300⟧."
  expect after_press(full, "The rate is about .") == "The rate is about ⟦hr|300⟧."
  expect after_press(full, "The rate is £.") == "The rate is £⟦hr|300⟧."
  expect after_press(full, "The rate is %.") == "The rate is ⟦hr|300⟧%."
  expect after_press(full, "The rate is  a year.") == "The rate is ⟦hr|300⟧ a year."
  expect after_press("Rate: ⟦hr|3⟧", "Rate: \nNotes") == "Rate: ⟦hr|3⟧\nNotes"
  expect after_press("Rate: ⟦hr|3⟧\n", "Rate: \r\n") == "Rate: ⟦hr|3⟧\r\n"
  expect after_press("⟦hr|3⟧ is due.", "Title\n is due.") == "Title\n⟦hr|3⟧ is due."
}

test "a hidden paragraph stays whole, between its neighbors" {
  full = "One.\n⟦hr|Secret.\n⟧Two.\nThree.\n"
  expect after_press(full, "One.\nNow Two.\nThree.\n") == "One.\n⟦hr|Secret.\n⟧Now Two.\nThree.\n"
  expect after_press(full, "One.\nNew.\nTwo.\nThree.\n")
    == "One.\nNew.\n⟦hr|Secret.\n⟧Two.\nThree.\n"
  expect after_press(full, "One.\nThree.\n") == "One.\n⟦hr|Secret.\n⟧Three.\n"
  expect after_press("One.⟦hr|\nSecret.⟧", "One. More.") == "One. More.⟦hr|\nSecret.⟧"
}

test "a new row doesn't take its neighbor's figure" {
  expect after_press("Grade A: ⟦hr|1⟧\nGrade B: ⟦hr|2⟧\n", "Grade A: \nGrade AB: \nGrade B: \n")
    == "Grade A: ⟦hr|1⟧\nGrade AB: \nGrade B: ⟦hr|2⟧\n"
}

test "the editor gets the copy that they sent, and what is hidden stays" (
  old_pieces: List<Piece>,
  new_pieces: List<Piece>,
) {
  (full, wanted) = (spelled(old_pieces), visible(spelled(new_pieces), finance))
  expect visible(saved(full, finance, wanted), finance) == wanted
  expect hidden(saved(full, finance, wanted), finance) == hidden(full, finance)
  expect saved(full, finance, visible(full, finance)) == full
}
