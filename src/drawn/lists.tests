// Draws numbered lists and pay scales, in each way that their numbers may be written. These tests
// read only the text that results, and share no code with the rule that they check.
import /src/merge
import /src/samples { parsed, saved }

// The @ is for one of the series.
table Style | pattern: Str | series: Str {
  dotted    | "1.@"        | "8 9 10 11 12 13 14"
  deep      | "20.10.@"    | "1 2 3 4 5 6 7"
  digits    | "(@)"        | "1 2 3 4 5 6 7"
  enclosed  | "(@)"        | "f g h i j k l"
  closed    | "@)"         | "a b c d e f g"
  stopped   | "@."         | "a b c d e f g"
  roman     | "(@)"        | "i ii iii iv v vi vii"
  late      | "@."         | "viii ix x xi xii xiii xiv"
}

fn Style.number(self, index: Size) -> Text {
  @pattern.replace("@", @series.split(' ').list()[index])
}

// A numbered paragraph, and what the editor does to it.
type Paragraph = public | figure | hidden | added | deleted | deleted_hidden
type Paragraphs = List<Paragraph> where it.size <= 6

// No two public paragraphs share a word. `number` writes each one's number, from its index.
fn listed(
  all: [Paragraph],
  left_out: [Paragraph],
  line_break: Str,
  number: fn(Size) -> Text,
) -> Text {
  var text = "Rates{line_break}", count: Size = 0
  for i, paragraph in all {
    if left_out.has(paragraph) { continue }
    (first, last) = ("W".repeat(i + 1), "w".repeat(i + 1) + "e")
    wording = match paragraph {
      :hidden | :deleted_hidden => "⟦finance|{first} {last}.⟧"
      :figure => "{first} ⟦finance|£{i}⟧ {last}."
      else => "{first} {last}."
    }

    text += "{number(count)}{wording}{line_break}"
    count += 1
  }

  text
}

fn expect_whole_or_held(all: [Paragraph], number: fn(Size) -> Text) {
  // Replacing an empty paragraph with a new one looks just like typing in it.
  is_typed_in = all.has(:added) and all.has(:deleted_hidden)

  for line_break in ["\n", "\n\n", "\r\n"] {
    after = listed(all, [:deleted, :deleted_hidden], line_break, number)
    outcome = saved(listed(all, [:added], line_break, number), after)
    if all.has(:deleted_hidden) {
      expect outcome is none or is_typed_in
    } else {
      expect outcome == after or (outcome is none and all.has(:deleted))
    }
  }
}

test "however paragraphs are added, deleted and renumbered, a hidden one stays whole or is held" (
  all: Paragraphs,
) {
  for mark in [". ", ") ", ".1.\t"] { expect_whole_or_held(all, index => "{index + 1}{mark}") }
}

test "however a list is numbered and renumbered, a hidden paragraph stays whole or is held" (
  all: Paragraphs,
) {
  // With nothing but numbers to show, it's a pay scale.
  rows = all.filter(paragraph => paragraph is not :added)
  if rows.size >= 2 and rows.all(row => row is :hidden | :deleted_hidden) { return }

  for style in Style.all { expect_whole_or_held(all, index => "{style.number(index)} ") }
}

const numbered = "1. Pay rises.\n2. Leave stays.\n3. ⟦finance|Posts close.⟧\n4. Ask us.\n"

test "a hidden paragraph keeps its own number when the others are renumbered" {
  after = each(
    "1. Pay rises.\n2. ⟦finance|Posts close.⟧\n3. Ask us.\n",
    "1. Pay rises.\n2. Leave stays.\n3. Desks move.\n4. ⟦finance|Posts close.⟧\n5. Ask us.\n",
  )

  expect saved(numbered, after) == after
}

test "deleting its number strands it, though the next paragraph takes that number" {
  expect saved(numbered, "1. Pay rises.\n2. Leave stays.\n3. Ask us.\n") is none
}

test "so does replacing the paragraphs on both sides of it, though their numbers stay" {
  before = "1. Pay rises.\n⟦finance|Posts close.\n⟧2. Leave stays.\n"
  expect saved(before, "1. Desks move.\n2. Hours fall.\n") is none
}

// What the editor does to the row that has one number of the series.
type Row = absent | kept | added | deleted
type Rows = List<Row> where it.size <= 7

// The # in `wording` is for the row's figure.
fn scale(rows: [Row], left_out: Row, style: Style, wording: Str) -> Text {
  var text = "3. The scale is:\n"
  for i, row in rows {
    if row is :absent or row == left_out { continue }
    figure = if row is :added { "" } else { "⟦finance|£{i}00⟧" }
    text += "{style.number(i)} {wording.replace("#", figure)}\n"
  }

  text + "4. Ask us.\n"
}

test "a pay scale's figures stay by their numbers as rows are added, and deleting one is held" (
  rows: Rows,
) {
  if rows.count(row => row is :kept | :deleted) < 2 { return }
  for style in Style.all {
    for wording in ["#", "# a year"] {
      after = scale(rows, :deleted, style, wording)
      outcome = saved(scale(rows, :added, style, wording), after)
      if not rows.has(:deleted) {
        expect outcome == after
      } else if not rows.has(:added) {
        expect outcome is none
      }
    }
  }
}

test "rewording every row of a pay scale is saved at once, and merges with a new figure" {
  (rows, style) = ([Row.kept; 3], each(Style.all))
  [before, after] = ["Pay is # net a year", "Pay is # net per year"].map(
    it => scale(rows, :absent, style, it)
  ) else panic("there are two")

  expect saved(before, after) == after
  raised = parsed(before.replace("£100", "£150"))
  expect merge.merge(parsed(before), raised, parsed(after))
    == :merged(parsed(after.replace("£100", "£150")))
}

test "hidden paragraphs that run on from a list's others aren't a pay scale" {
  list = "1.1 Pay is\nmonthly.\n1.2 ⟦finance|One.⟧\n1.3 ⟦finance|Two.⟧\n"
  after = "1.1 Ask us.\n1.2 Pay is\nmonthly.\n1.3 ⟦finance|One.⟧\n1.4 ⟦finance|Two.⟧\n"
  expect saved(list, after) == after
}

test "a circular may have a list and a pay scale that are numbered alike" {
  before = "(a) Pay is due.\n(b) ⟦finance|Posts go.⟧\n(c) See:\n(i) ⟦finance|£1⟧\n(ii) ⟦finance|£2⟧\n(d) Ask us.\n"
  after = "(a) Pay is due.\n(b) Desks move.\n(c) ⟦finance|Posts go.⟧\n(d) See:\n(i) ⟦finance|£1⟧\n(ii) ⟦finance|£2⟧\n(iii) \n(e) Ask us.\n"
  expect saved(before, after) == after
}

test "rewording every row alike is saved at once, though some rows have no figure yet" (
  is_filled: [Bool; 4],
) {
  for style in Style.all.filter(it => not it.pattern.ends_with(".")) {
    var before = "Rates\n"
    for i, has_figure in is_filled {
      before += "{style.number(i)} {if has_figure { "⟦finance|£{i}⟧" } else { "TBC" }} a year\n"
    }

    after = before.replace("a year", "per annum")
    expect saved(before, after) == after
  }
}

test "a number doesn't keep a figure in a paragraph that is replaced" {
  before = "1.1 Clerks get ⟦finance|3%⟧.\n1.2 Senior Clerks get ⟦finance|4%⟧.\n"
  expect saved(before, "1.1 Porters have .\n1.2 Senior Clerks get .\n") is none
}
