import ./letters
import ./samples { Piece, Word, finance, hr, parsed, press, spelled, teams }

fn drafted(text: [Letter]) -> Circular { Circular("Pay", teams, copy text) }

test "a save counts as a revision only for the roles whose copy it changes" {
  var circular = drafted(parsed("Up ⟦finance|3%⟧ in ⟦hr|May⟧ or so."))
  expect circular.save(finance, parsed("Up ⟦finance|4%⟧ in  or so."))
  expect circular.revisions == [2, 2, 1, 1]
  expect circular.save(press, parsed("Up  in  or later."))
  expect circular.revisions == [3, 3, 2, 2]
  expect circular.save(hr, circular.copy_for(hr))
  expect circular.revisions == [3, 3, 2, 2]
  expect circular.text == parsed("Up ⟦finance|4%⟧ in ⟦hr|May⟧ or later.")
}

test "a passage that is moved stays hidden" {
  var circular = drafted(parsed("Up ⟦finance|3%⟧.\nLeave stays.\n"))
  expect circular.save(finance, parsed("Leave stays.\nUp ⟦finance|3%⟧.\n"))
  expect circular.text_for(press) == "Leave stays.\nUp .\n"
}

test "a passage may come to repeat the text around it" {
  var circular = drafted(parsed("a ⟦finance|x⟧ b ⟦hr|y⟧ c"))
  expect circular.save(finance, parsed("a ⟦finance|x b  c a⟧ b  c"))
  expect circular.text == parsed("a ⟦finance|x b  c a⟧ b ⟦hr|y⟧ c")
}

test "reordering passages can't shuffle another team's copy" {
  var circular = drafted(parsed("So ⟦finance,hr|a⟧⟦press|b⟧⟦finance,press|c⟧ then."))
  wanted = parsed("So ⟦finance,press|c⟧⟦finance,hr|a⟧ then.")
  expect circular.preview(finance, wanted).concerns == [:disturbs_team]
  expect not circular.save(finance, wanted)
}

test "reordering passages is held whoever may read what is hidden between them" {
  readers = each("press", "hr", "custodian")
  var circular = drafted(parsed("So ⟦finance,hr|a⟧⟦{readers}|b⟧⟦finance,press|c⟧ then."))
  expect not circular.save(finance, parsed("So ⟦finance,press|c⟧⟦finance,hr|a⟧ then."))
}

test "removing takes out the stranded figure, and leaves the others in their places" {
  rows = ["Grade A: ⟦hr|1⟧\n", "Grade B: ⟦hr|2⟧⟦finance|3⟧\n", "Grade C: ⟦hr|4⟧\n"]
  dropped = each(0..3)
  var circular = drafted(parsed(rows.join("")))
  rest = parsed((rows[..dropped] + rows[dropped + 1..]).join(""))
  expect circular.preview(press, visible(rest, press)).stranded == [rows[dropped][9..].trim()]
  circular.accept(press, visible(rest, press), removes_stranded: true)
  expect circular.text == rest
}

test "a save keeps what is hidden, and a held one changes nothing" (
  old_pieces: List<Piece>,
  new_pieces: List<Piece>,
) {
  (before, wanted) = (drafted(spelled(old_pieces)), visible(spelled(new_pieces), finance))
  var after = copy before
  if after.save(finance, wanted) {
    expect after.copy_for(finance) == wanted
    expect hidden(after.text, finance) == hidden(before.text, finance)
  } else {
    expect after == before
  }
}

test "an edit to one team's passages leaves the others alone" (pieces: List<(Piece, Bool, Bool)>) {
  before =
    drafted(spelled(pieces.filter(it => it.0.audience is not :finance or it.1).map(it => it.0)))
  edited = spelled(pieces.filter(it => it.0.audience is not :finance or it.2).map(it => it.0))
  role = each(finance, Role.custodian)
  expect not before.preview(role, visible(edited, role)).concerns.has(:disturbs_team)

  var after = copy before
  expect after.save(role, visible(edited, role)) or role == finance
  for outsider in [hr, press] {
    expect after.text_for(outsider) == before.text_for(outsider) and after.revision(outsider) == 1
  }
}

// Sets of readers that have finance, and sets that don't.
type Colleagues = u16 where it == 1 or it == 3 or it == 5 or it == 7
type Others = u16 where it == 0 or it == 2 or it == 4 or it == 6

// A word that finance can read, and perhaps something hidden after it, in each of two circulars.
data Slot { word: Word, readers: Colleagues?, secrets: ((Word, Others), (Word, Others))? }
type Slots = List<Slot> where it.size <= 6

fn letters_of(word: Word, readers: letters.Teams?) -> List<Letter> {
  word.spelling.char_list().map(char => {
    Letter { char, readers: if readers is some(listed) { :only(listed) } else { :everyone } }
  })
}

test "whether a save is held doesn't depend on hidden wording, its length or its readers" (
  slots: Slots,
  rewritten: List<Piece>,
) {
  var one = List<Letter>(), other = List<Letter>()
  words = slots.map(slot => letters_of(slot.word, slot.readers))
  for i, slot in slots {
    one.extend(words[i])
    other.extend(words[i])
    (first, second) = slot.secrets else continue
    one.extend(letters_of(first.0, first.1))
    other.extend(letters_of(second.0, second.1))
  }

  var copies: List<List<Letter>> = [visible(spelled(rewritten), finance)]
  for i in 0..words.size {
    copies.push((words[i..] + words[..i]).join([]))
    copies.push((words[..i] + words[i + 1..]).join([]))
  }

  for wanted in copies {
    expect drafted(one).preview(finance, wanted).concerns
      == drafted(other).preview(finance, wanted).concerns
  }
}

// A line of digits, and what the editor does to it. Those that are true are marked for finance.
data Line { digits: Digits, treatment: Treatment }
type Digits = List<(Digit, Bool)> where 1 <= it.size <= 3
type Digit = Int where 1 <= it <= 3
type Treatment = keep | delete | hide | unmark_first | unmark_all
type Lines = List<Line> where it.size <= 4

fn line_text(number: Size, digits: [(Digit, Bool)]) -> Text {
  figure =
    digits.map(((digit, is_marked)) => if is_marked { "⟦finance|{digit}⟧" } else { "{digit}" })
  "Grade {"x".repeat(number + 1)}: {figure.join("")}\n"
}

test "whatever else a team does to its copy, it can't take the marks off a digit" (lines: Lines) {
  var before = "", after = "", is_release = false
  for i, line in lines {
    first = line.digits.find_where(it => it.1)
    digits = List.filled_by(line.digits.size, at => {
      (digit, is_marked) = line.digits[at]
      (
        digit,
        match line.treatment {
          :keep | :delete => is_marked
          :hide => true
          :unmark_first => is_marked and first != at
          :unmark_all => false
        },
      )
    })

    before += line_text(i, line.digits)
    if line.treatment is not :delete { after += line_text(i, digits) }
    if first is not none and line.treatment is :unmark_first | :unmark_all { is_release = true }
  }

  circular = drafted(parsed(before))
  expect circular.preview(finance, parsed(after)).concerns.has(:releases_wording) == is_release

  // Nor if every line is reworded too. README.md says why deleted lines are left out.
  if is_release and lines.all(line => line.treatment is not :delete) {
    expect circular.preview(finance, parsed(after.replace("Grade", "Band"))).concerns
      == [:releases_wording]
  }
}
