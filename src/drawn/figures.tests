// Draws the saves that could put a hidden figure against the wrong words. These tests read only the
// text that results, and share no code with the rule that they check.
import /src/samples { public_part, saved, shown }
import ./tables { Label, Labels, Wording, rows }

// The public words of the line that has this figure.
fn words_beside(figure: Str, text: Str) -> List<Text> {
  line = text.lines().first_where(it => it.contains(figure)) else panic("a figure is gone")
  public = shown(public_part(line))
  public.split_in(ascii_set(" :|.")).map(word => "{word}")
}

// The other shape is for filling a row in, which stale_copies.tests does.
const wordings = Wording.all.filter(it => it.shape is not :appended)

test "however rows are added, dropped, reordered and reworded, a figure stays with its label" (
  old_labels: Labels,
  new_labels: Labels,
) {
  labels = Set.of(old_labels).keys()
  for from in wordings {
    for to in wordings {
      text = saved(rows(labels, from, labels), rows(new_labels, to, new_labels)) else continue

      // In a table of one row, nothing shows which word is the label.
      for label in labels.filter(_ => labels.size > 1) {
        expect words_beside("pay{label.spelling}⟧", text).has(label.spelling)
      }
    }
  }
}

test "rewording every row, and adding rows, is saved at once with each figure in its place" (
  drawn: Labels,
  added: Set<Label>,
) {
  labels = Set.of(drawn).keys()
  old_labels = labels.filter(label => not added.has(label))
  if old_labels.size < 2 { return }

  for from in wordings {
    for to in wordings.filter(it => it.shape == from.shape) {
      // Moving words past the label while adding a row can look like a deletion, which is held.
      if from != to and from.shape is :figure_first and old_labels != labels { continue }

      var after = rows(labels, to, labels)
      for label in added { after = after.replace("⟦finance|pay{label.spelling}⟧", "") }

      // A row with a figure in an empty cell mustn't lose its separators.
      is_held = from is :columns and to is not :columns
      expect saved(rows(old_labels, from, old_labels), after) == if is_held { none } else { after }
    }
  }
}

test "a row's words aren't taken for its neighbor's" {
  (before, after) = each(
    (
      "⟦finance|£1⟧ a year for Grade A\n⟦finance|£2⟧ a year for Grade B\n",
      "⟦finance|£1⟧ for Grade A a year\n⟦finance|£2⟧ for Grade B a year\n",
    ),
    (
      "⟦finance|£1⟧ for A\n⟦finance|£2⟧ for B\n",
      "⟦finance|£1⟧ for A\n for X\n⟦finance|£2⟧ for B\n",
    ),
    (
      "Grade A: ⟦finance|£1⟧ a year\nGrade B: ⟦finance|£2⟧ a year\n",
      "Grade A2:  per annum\nGrade A: ⟦finance|£1⟧ per annum\nGrade B: ⟦finance|£2⟧ per annum\n",
    ),
  )

  expect saved(before, after) == after
}

table Word | spelling: Str {
  pay      | "pay"
  capital  | "Pay"
  rate     | "rate"
  at       | "at"
  hour     | "hour"
  b2       | "B2"
  cafe     | "café"
  seven    | "7"
  twelve   | "12"
}

type Words = List<Word> where it.size <= 4
type Edited = List<(Word, Bool)> where 1 <= it.size <= 4

fn spelled(words: [Word]) -> Text { words.map(word => "{word.spelling} ").join("") }

// Each word whose Bool is true becomes `pattern`, with the old word in place of any @.
fn reworded(words: [(Word, Bool)], pattern: Str) -> Text {
  words.map(it => (if it.1 { pattern } else { "@" }).replace("@", it.0.spelling)).join(" ")
}

fn own_words(sentence: [Word], neighbors: [Word]) -> List<Word> {
  own = Set.of(sentence).keys().filter(word => not neighbors.has(word))
  lettered = own.filter(word => word is not :seven | :twelve)
  if lettered.is_empty() { copy own.first_items(1) } else { lettered }
}

test "replacing words is held just when half or more of the sentence's own words go" (
  previous: Words,
  head: Edited,
  tail: Edited,
  next: Words,
) {
  kept = (head + tail).filter(it => not it.1).map(it => it.0)
  own = own_words((head + tail).map(it => it.0), previous + next)
  lost = own.count(word => not kept.has(word))
  is_held = if own.is_empty() { kept.is_empty() } else { 2 * lost >= own.size }

  // The rule for a sentence with no own words is about letters, which a longer word keeps.
  patterns: List<Str> = if own.is_empty() { ["new"] } else { ["new", "@0", "x@"] }
  for (first_break, second_break) in [(" ", " "), ("\n\n", "\n\n"), ("\n7. ", "\n12. ")] {
    texts = (["@"] + patterns).map(pattern => {
      sentence = "{reworded(head, pattern)} ⟦finance|£1⟧ {reworded(tail, pattern)}!"
      "{spelled(previous)}first.{first_break}{sentence}{second_break}{spelled(next)}last.\n"
    })

    for after in texts[1..] {
      expect saved(texts[0], after) == if is_held { none } else { after }
    }
  }
}

test "whatever replaces a paragraph, a figure stays only with most of its own words" (
  head: Words,
  tail: Words,
  paragraphs: List<(Words, Words)>,
) {
  before = "First.\n{spelled(head)}due ⟦finance|£1⟧ {spelled(tail)}now.\nLast.\n"
  added = paragraphs.map(((one, other)) => "{spelled(one)} {spelled(other)}now.\n").join("")
  text = saved(before, "First.\n{added}Last.\n") else return

  own = own_words(head + tail, [])
      .filter(word => word is not :seven | :twelve)
      .map(word => "{word.spelling}")
    + ["due", "now"]
  expect 2 * own.count(word => words_beside("£1", text).has(word)) > own.size
}

test "trimming the end of a row doesn't run two figures together" {
  expect saved("Grade A\t⟦finance|21000⟧\t⟦finance|900⟧\n", "Grade A\t\n") is none
  expect saved("Pay at point 1 ⟦finance|21000⟧\n", "Pay at point 1\n") is none
  expect saved("Rates\n⟦finance|21000⟧\t⟦finance|900⟧\n", "Rates\n\n") is none
}

test "nor does typing a number where one is hidden, or deleting what looks like that" {
  expect saved("The rate is ⟦finance|300⟧.", "The rate is 250.") is none
  expect saved("Pay for grade A:|⟦finance|700⟧|2|3|4\n", "Pay for grade A:|23|4\n") is none
}

test "two hidden paragraphs may come together, and a figure's public digits may change" {
  (before, after) = each(
    ("One.\n⟦finance|A.\n⟧Two.\n⟦finance|B.\n⟧Three.\n", "One.\n⟦finance|A.\nB.\n⟧Three.\n"),
    ("The pay is £2⟦finance|5⟧,000.", "The pay is £3⟦finance|5⟧,000."),
  )

  expect saved(before, after) == after
}

// A number in a row, what comes before it, and whether the editor deletes that.
data Cell { is_hidden: Bool, separator: Separator, is_trimmed: Bool }
type Cells = List<Cell> where 1 <= it.size <= 4

table Separator | spelling: Str {
  space         | " "
  tab           | "\t"
  bar           | "|"
}

fn row_of(cells: [Cell], trims: Bool) -> Text {
  var row = "Pay for grade A:"
  for i, cell in cells {
    if not (trims and cell.is_trimmed) { row += cell.separator.spelling }
    row += if cell.is_hidden { "⟦finance|70{i}⟧" } else { "{i + 1}" }
  }

  row + "\n"
}

test "whichever separators are deleted from a row, each hidden figure reads as it did" (
  cells: Cells,
) {
  text = saved(row_of(cells, false), row_of(cells, true)) else return
  numbers = text.replace("⟦finance|", "").replace("⟧", "").split_in(ascii_set(": \t|\n"))
  for i, cell in cells { expect not cell.is_hidden or numbers.has("70{i}") }
}

// Every section has the same rows, so only its heading says whose figures they are.
fn sections(headings: [Label], size: Size, added: [Label] = []) -> Text {
  var text = ""
  for heading in headings {
    text += "Region {heading.spelling}\n"
    for post in ["Clerk", "Porter", "Chief"][..size] {
      figure = if added.has(heading) { "" } else { "⟦finance|{post} in {heading.spelling}⟧" }
      text += "{post}: {figure}\n"
    }
  }

  text
}

test "sections that change places don't swap their figures" {
  expect saved(sections([:a, :b], 2), sections([:b, :a], 2)) is none
  expect saved(sections([:a, :b], 2), sections([:b, :senior], 2, added: [:senior])) is none
  expect saved(sections([:a, :b], 1), sections([:senior, :b, :a], 1, added: [:senior])) is none
}

test "a section whose heading is reworded keeps its figures" {
  after = sections([:a, :b, :senior], 2).replace(each("Region B", "Region"), "Area")
  expect saved(sections([:a, :b, :senior], 2), after) == after
}

type SectionSize = Int where 1 <= it <= 3

test "however sections are added, dropped and reordered, a figure stays under its heading" (
  old_labels: Labels,
  new_labels: Labels,
  size: SectionSize,
) {
  (from, to) = (Set.of(old_labels).keys(), Set.of(new_labels).keys())
  (dropped, added) = (from.filter(it => not to.has(it)), to.filter(it => not from.has(it)))
  after = sections(to, size, added)
  text = saved(sections(from, size), after)

  if to.filter(it => from.has(it)) == from {
    expect text == after
  } else if dropped.is_empty() or added.is_empty() {
    expect text is none
  } else if text is some(renamed) {
    // Putting a new section in a dropped one's place looks just like renaming its heading.
    for heading in from.filter(it => to.has(it)) {
      expect renamed.contains(sections([heading], size))
    }
  }
}
