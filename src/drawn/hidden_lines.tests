// Draws saves to a text that has hidden lines. These tests read only the text that results, and
// share no code with the rule that they check.
import /src/samples { saved }

test "a hidden line keeps its place among the blank lines, and among renumbered paragraphs" {
  (before, after) = each(
    ("Pay.\n\n⟦hr|A⟧\n\nEnd.", "Pay.\n\nNew.\n\n⟦hr|A⟧\n\nMore.\n\nEnd."),
    ("Pay.\n\n⟦hr|A⟧\n\n⟦hr|B⟧\n\nEnd.", "Pay.\n\n⟦hr|A⟧\n\nNew.\n\n⟦hr|B⟧\n\nEnd."),
    ("Pay.\n\n⟦hr|A⟧\n\nOld.\n\n⟦hr|B⟧\n\nEnd.", "Pay.\n\n⟦hr|A⟧\n\n⟦hr|B⟧\n\nEnd."),
    ("Pay.\n\nIt is old.\n\n⟦hr|A⟧\n\nEnd.", "Pay.\n\n⟦hr|A⟧\n\nThis is new.\n\nEnd."),
    ("⟦hr|A⟧\n\nPay.\n\n⟦hr|B⟧", "New.\n\n⟦hr|A⟧\n\nPay.\n\nMore.\n\n⟦hr|B⟧"),
    ("1. Pay.\n⟦hr|A⟧\n2. End.\n", "1. Pay.\n2. New.\n⟦hr|A⟧\n3. End.\n"),
    ("Pay: ⟦hr|1⟧\n⟦hr|A⟧\nEnd.\n", "Pay: ⟦hr|1⟧\nNew.\n⟦hr|A⟧\nEnd.\n"),
    ("⟦press|Pay.\n⟧⟦hr|A⟧⟦press|\nEnd.⟧", "⟦press|Pay.\nNew.\n⟧⟦hr|A⟧⟦press|\nEnd.⟧"),
  )

  line_break = each("\n", "\r\n")
  wanted = after.replace("\n", line_break)
  expect saved(before.replace("\n", each("\n", "\r\n")), wanted) == wanted
}

test "an edit to passages doesn't move a hidden line among the public blank lines" {
  after = "\n⟦hr|A⟧\n⟦press|New.⟧\nEnd."
  expect saved("⟦press|Old.⟧\n⟦hr|A⟧\n\nEnd.", after) == after
}

// What the editor does to a line.
type Treatment = keep | reword | replace | delete | add

// Each paragraph has words of its own, and up to as many that all of them have. With more in
// common, a new one would look just like an old one that was reworded.
table Style | pattern: Str {
  label     | "@"
  sentence  | "@."
  row       | "@ allowance"
  prose     | "The @ is paid monthly."
  bullet    | "- Staff in @ get it."
}

// What is around a blank line's hidden wording, and ends every line.
table Spacing | before: Str | after: Str | line_break: Str {
  plain       | ""          | ""         | "\n"
  windows     | ""          | ""         | "\r\n"
  indented    | "\t"        | ""         | "\n"
  padded      | "  "        | " "        | "\r\n"
}

type Kind = paragraph | blank | hidden
data Line { kind: Kind, treatment: Treatment }
type Lines = List<Line> where it.size <= 10

fn label(i: Size) -> Text { "old{"o".repeat(i)}x" }

fn own_words(i: Size) -> Text {
  ["", "a", "b", "c"].map(suffix => label(i) + suffix).join(" ")
}

fn secret(i: Size) -> Text { "⟦hr|secret {i}⟧" }

// Rewording or replacing a blank line is typing on it.
fn written(lines: [Line], style: Style, spacing: Spacing, is_edited: Bool) -> Text {
  var text = "Rates{spacing.line_break}"
  for i, line in lines {
    if line.treatment == if is_edited { Treatment.delete } else { Treatment.add } { continue }
    text += match (line.kind, if is_edited { line.treatment } else { Treatment.keep }) {
      (:paragraph, :reword) => style.pattern.replace("@", "{own_words(i)} now")
      (_, :reword | :replace) => style.pattern.replace("@", "new{"n".repeat(i)}")
      (:paragraph, _) => style.pattern.replace("@", own_words(i))
      (:hidden, :keep) => spacing.before + secret(i) + spacing.after
      else => ""
    }

    text += spacing.line_break
  }

  text + "End" + spacing.line_break
}

fn is_hidden(line: Line) -> Bool { line.kind is :hidden and line.treatment is not :add }

fn survives(line: Line) -> Bool {
  line.kind is :paragraph and line.treatment is :keep | :reword
}

// If a save rewords a paragraph among lines that come and go, the words and line breaks that they
// all have may match it with another. README.md gives that limit.
fn is_unclear(lines: [Line]) -> Bool {
  lines.has(Line { kind: :paragraph, treatment: :reword })
    and lines.any(line => line.treatment is :delete | :replace)
    and lines.any(
      line => line.treatment is :add | :replace
        or (line.treatment is :reword and not survives(line))
    )
}

// Each hidden line is alone on its line, and between the same paragraphs as it was.
fn expect_apart(lines: [Line], text: Str) {
  var previous = 0
  for i, line in lines {
    if is_hidden(line) {
      found = text.lines().find_where(it => it.trim() == secret(i))
      expect found is some(number) and number > previous
      previous = found else 0
    } else if survives(line) and not (line.treatment is :reword and is_unclear(lines)) {
      found = text.lines().find_where(it => it.contains(label(i)))
      expect found is some(number) and number > previous
      previous = found else 0
    }
  }
}

test "whatever is done to any line, a hidden one keeps a line to itself or the save is held" (
  lines: Lines,
) {
  for style in Style.all {
    for spacing in Spacing.all {
      (before, after) =
        (written(lines, style, spacing, false), written(lines, style, spacing, true))
      text = saved(before, after)
      expect (saved(before.replace("⟧", "\n⟧"), after) is none) == (text is none)
      expect_apart(lines, text else continue)
    }
  }
}

// Whether the paragraphs on both sides of a hidden line go, which another rule holds.
fn loses_both_neighbors(lines: [Line]) -> Bool {
  old_lines = lines.filter(line => line.treatment is not :add)
  for i, line in old_lines {
    above = old_lines[..i].last_where(it => it.kind is :paragraph) else continue
    below = old_lines[i..].first_where(it => it.kind is :paragraph) else continue
    if is_hidden(line) and not survives(above) and not survives(below) { return true }
  }

  false
}

test "however paragraphs are changed, a save that leaves the blank lines is made at once" (
  drawn: Lines,
) {
  lines = drawn.map(line => {
    if line.kind is :paragraph or line.treatment is :add {
      line
    } else {
      Line { ..line, treatment: :keep }
    }
  })

  if loses_both_neighbors(lines) or is_unclear(lines) { return }
  for style in Style.all {
    for spacing in Spacing.all {
      text = saved(written(lines, style, spacing, false), written(lines, style, spacing, true))
      expect text is not none
      expect_apart(lines, text else "")
    }
  }
}

// Whether each line of a run has something hidden on it, and whether the editor changes it.
type Run = List<(Bool, Bool)> where it.size <= 6

fn lines_of(run: Run, change: Treatment) -> List<Line> {
  run.map(((hides, is_changed)) => Line {
    kind: if hides { :hidden } else { :blank },
    treatment: if is_changed { change } else { :keep },
  })
}

test "a run of blank lines may be shortened just as far as one for each hidden line" (run: Run) {
  lines = lines_of(run, :delete)
  for spacing in Spacing.all {
    text = saved(written(lines, :prose, spacing, false), written(lines, :prose, spacing, true))
    expect (text is none) == (run.count(it => not it.1) < run.count(it => it.0))
    expect_apart(lines, text else continue)
  }
}

test "typing on blank lines is held just if one of them is a hidden line" (run: Run) {
  lines = lines_of(run, :replace)
  for spacing in Spacing.all {
    after = written(lines, :prose, spacing, true)
    expect saved(written(lines, :prose, spacing, false), after)
      == if run.has((true, true)) { none } else { after }
  }
}
