// Draws saves that move lines, and decisions that place what those strand. What is expected is
// worked out from README.md's rules, and shares no code with the suggestions or the placing.
import /src/circular { Circular }
import /src/layout { Fault }
import /src/letters { Letter, hidden, visible }
import /src/markup
import /src/samples { Piece, finance, hr, parsed, press, shown, spelled, teams }

table Wording | text: Str {
  clerk       | " Clerk:  a year"
  porter      | " Porter:  a year"
  leave       | " Leave is unchanged."
  heading     | "London"
  rule        | " --"
  blank       | ""
}

// `secret_at` is where something is hidden in the line, if it's long enough. The save sorts the
// lines by `rank`, and deletes those that have none.
data Line { wording: Wording, is_numbered: Bool, secret_at: Column?, rank: Rank? }
type Column = Int where 0 <= it <= 12
type Rank = Int where 0 <= it <= 5
type Lines = List<Line> where it.size <= 6

fn Line.number(self, index: Size) -> Text {
  if @is_numbered and @wording is not :heading { "{index + 8}." } else { "" }
}

fn Line.text(self, index: Size) -> Text { "{@number(index)}{@wording.text}\n" }

fn text_of(lines: [Line]) -> Text { List.filled_by(lines.size, i => lines[i].text(i)).join("") }

// Each line's secret is a different character.
fn secret(index: Size) -> Letter { parsed("⟦hr|αβγδεζ⟧")[index] }

fn drafted(lines: [Line]) -> Circular {
  var text = List<Letter>()
  for i, line in lines {
    for at, letter in parsed(line.text(i)) {
      if line.secret_at == at { text.push(secret(i)) }
      text.push(letter)
    }
  }

  Circular("Pay", teams, text)
}

// Where the secret of `before[index]` goes in the press office's new copy, if it follows its line.
fn followed_gap(before: [Line], after: [Line], index: Size) -> Size? {
  line = before[index]
  offset = try Size.of((try line.secret_at) - line.number(index).size)
  is_clear = line.wording is not :rule | :blank
    and [before, after].all(lines => lines.count(it => it.wording == line.wording) == 1)
  if not is_clear { return none }
  moved = try after.find_where(it => it.wording == line.wording)
  text_of(after[..moved]).size + after[moved].number(moved).size + offset
}

test "a tag follows its line if just one reads so, and otherwise is where keep would put it" (
  before: Lines,
) {
  after = before.filter(line => line.rank is not none).sorted_by(line => line.rank else 0)
  wanted = parsed(text_of(after))
  preview = drafted(before).preview(press, wanted)
  kept = parsed(preview.text)

  var at_gaps: List<Text> = List.filled(wanted.size + 1, "")
  for index in 0..before.size {
    at = kept.find(secret(index)) else continue
    var gap = visible(kept[..at], press).size, marks = shown([secret(index)])
    if preview.stranded.find(marks) is some(entry) {
      followed = followed_gap(before, after, index)
      origin = preview.origins[entry]
      expect (origin.tag, origin.line, origin.followed)
        == (entry + 1, index + 1, followed is not none)
      gap = followed else gap
      marks = "⟦{entry + 1}⟧"
    }

    at_gaps[gap] += marks
  }

  var expected = copy at_gaps[0]
  for at, letter in wanted { expected += shown([letter]) + at_gaps[at + 1] }
  expect markup.parse_layout(preview.layout, teams) == markup.parse_layout(expected, teams)
}

test "however a table is sorted, placing puts each figure by its label" (ranks: List<Rank>) {
  rows = List.filled_by(ranks.size, i => "Post P{i}x: ⟦finance|£{i}⟧⟦hr|*⟧ a year\n")
  sorted =
    parsed(List.filled_by(rows.size, i => i).sorted_by(i => ranks[i]).map(i => rows[i]).join(""))
  var circular = Circular("Pay", teams, parsed(rows.join("")))
  circular.place(press, visible(sorted, press), none, [])
  expect circular.copy_for(:custodian) == sorted
}

// The author is HR, so that passages are left for the tags to go into. Each choice is a place for
// a stranded passage, or none to drop it.
test "placing anywhere adds just those passages to what remove leaves" (
  old_pieces: List<Piece>,
  new_pieces: List<Piece>,
  choices: List<u8?>,
) {
  (before, wanted) = (Circular("Pay", teams, spelled(old_pieces)), visible(spelled(new_pieces), hr))
  stranded = before.preview(hr, wanted).stranded.map(entry => parsed(entry))
  var removed = copy before
  removed.accept(hr, wanted, removes_stranded: true)

  // Each part is some of the layout, and what that stands for.
  var parts = removed.copy_for(:custodian).map(letter => (shown([letter]), List.filled(1, letter)))
  var drop = List<Int>()
  for i, passage in stranded {
    if choices.get(i) is some(some(choice)) {
      parts.insert(Int(choice) % (parts.size + 1), ("⟦{i + 1}⟧", passage))
    } else {
      drop.push(i + 1)
    }
  }

  sent = markup.parse_layout(parts.map(part => part.0).join(""), teams)
  var placed = copy before
  placed.place(hr, wanted, sent, drop)
  expect placed.copy_for(:custodian) == parts.flat_map(part => part.1)
  for role in [finance, hr, press] {
    is_changed = placed.copy_for(role) != before.copy_for(role)
    expect placed.revision(role) == 1 + Int(is_changed)
    if stranded.all(passage => visible(passage, role).is_empty()) {
      expect placed.text_for(role) == removed.text_for(role)
    }
  }

  if drop.pop() is some(forgotten) {
    var refused = copy before
    expect refused.place(hr, wanted, sent, drop) fails Fault.missing(forgotten)
    expect refused == before
  }
}
