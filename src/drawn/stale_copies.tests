// Draws pairs of saves from one revision, whose merge could give pay that neither editor wrote.
// These tests read only the text that results, and share no code with the rule that they check.
import /src/merge
import /src/samples { parsed, shown }
import ./tables { Labels, Wording, rows }

// The merged text, or none for a conflict, with each of the two saves as the later one.
fn both_ways(base: Str, one: Str, other: Str) -> List<Text?> {
  [(one, other), (other, one)].map(((sent, current)) => {
    :merged(text) = merge.merge(parsed(base), parsed(sent), parsed(current)) else return none
    shown(text)
  })
}

test "however a table is changed, a figure from another save lands by its label or not at all" (
  drawn: Labels,
  new_labels: Labels,
  left_unfilled: Labels,
) {
  set_time_limit(5m)

  // In a table of one row, nothing shows which word is the label.
  labels = Set.of(drawn + [:a, :b]).keys()
  filled = labels.filter(label => not left_unfilled.has(label))
  for from in Wording.all {
    for to in Wording.all {
      for outcome in both_ways(
        rows(labels, from),
        rows(labels, from, filled),
        rows(new_labels, to),
      ) {
        text = outcome else continue
        for label in filled {
          line = text.lines().first_where(it => it.contains("pay{label.spelling}⟧"))
          expect line is some(found) and found.split_in(ascii_set(" :|.")).has(label.spelling)
        }
      }
    }
  }
}

test "if every row is reworded alike, and rows are added, figures merge, each by its label" (
  drawn: Labels,
  added: Labels,
  left_unfilled: Labels,
) {
  new_labels = Set.of(drawn + [:a, :b]).keys()
  labels = new_labels.filter(label => label is :a | :b or not added.has(label))
  filled = labels.filter(label => not left_unfilled.has(label))

  // With the figure first, both changes count as overlaps. merge.tests has an example of each.
  for from in Wording.all.filter(it => it.shape is not :figure_first) {
    for to in Wording.all.filter(it => it.shape == from.shape) {
      (base, reworded) = (rows(labels, from), rows(new_labels, to))
      for outcome in both_ways(base, rows(labels, from, filled), reworded) {
        expect outcome == rows(new_labels, to, filled)
      }
    }
  }
}

test "however a table is reordered, a row that another save deleted is gone, or they conflict" (
  drawn: Labels,
  first: Labels,
) {
  labels = Set.of(drawn).keys()
  reordered = Set.of(first.filter(label => labels.has(label)) + labels).keys()
  for deleted in labels {
    without = rows(labels.filter(label => label != deleted), :grade)
    for outcome in both_ways(rows(labels, :grade), without, rows(reordered, :grade)) {
      expect outcome is none or outcome == rows(reordered.filter(label => label != deleted), :grade)
    }
  }
}

type Editor = nobody | one | other | both

// A word of a sentence, and who replaces it. It's either the sentence's alone, or in all of them.
data Slot { is_own: Bool, editor: Editor }
type Slots = List<Slot> where it.size <= 5
type Sentences = List<(Editor, Slots)> where 2 <= it.size <= 4

fn slots_of(sentence: (Editor, Slots)) -> List<Slot> {
  [Slot { is_own: true, editor: sentence.0 }, Slot { is_own: false, editor: :nobody }] + sentence.1
}

// A number after each word keeps the edits apart, and is never an own word.
fn prose(sentences: Sentences, separator: Str, editors: [Editor]) -> Text {
  var text = ""
  for i, sentence in sentences {
    for j, slot in slots_of(sentence) {
      word = "w".repeat(10 * i + j + 1)
      text += if editors.has(slot.editor) {
        "new{word}"
      } else if slot.is_own {
        word
      } else {
        "pay"
      }

      text += " {i}{j} "
    }

    text += separator
  }

  text
}

fn strips_and_changes(slots: [Slot], stripper: Editor, changer: Editor) -> Bool {
  own = slots.filter(slot => slot.is_own)
  2 * own.count(slot => slot.editor == stripper) >= own.size
    and slots.any(slot => slot.editor == changer)
}

test "saves conflict just when one takes half of a sentence's own words and the other changes it" (
  sentences: Sentences,
) {
  is_conflict = sentences.map(slots_of).any(slots => {
    strips_and_changes(slots, :one, :other) or strips_and_changes(slots, :other, :one)
  })

  for separator in ["\n", "\r\n\r\n", "now. ", "now.\n"] {
    (one, other) =
      (prose(sentences, separator, [:one, :both]), prose(sentences, separator, [:other, :both]))
    merged = prose(sentences, separator, [:one, :other, :both])
    for outcome in both_ways(prose(sentences, separator, []), one, other) {
      expect outcome == if is_conflict { none } else { merged }
    }
  }
}

// What one save does to a line. If both rewrite a line, they do so alike.
type Treatment = keep | delete | move | rewrite | move_and_rewrite
type Treatments = List<(Treatment, Treatment)> where it.size <= 5

// No two lines share a word. `move_and_rewrite` moves a line, and writes another in its place.
fn lines_after(treatments: [Treatment], stop: Str) -> Text {
  var text = "Rates{stop}\n", moved = ""
  for i, treatment in treatments {
    line = "old{"o".repeat(i)} line{"l".repeat(i)}{stop}\n"
    if treatment is :keep { text += line }
    if treatment is :rewrite | :move_and_rewrite { text += "new{"n".repeat(i)}{stop}\n" }
    if treatment is :move | :move_and_rewrite { moved += line }
  }

  text + ["a", "b", "c", "d", "e", "f"].map(note => "{note}{stop}\n").join("") + moved
}

test "a merge has just the lines that neither save removed, and all that either wrote" (
  treatments: Treatments,
) {
  for stop in ["", "."] {
    base = lines_after(treatments.map(_ => Treatment.keep), stop)
    (one, other) =
      (lines_after(treatments.map(it => it.0), stop), lines_after(treatments.map(it => it.1), stop))
    expected = Set.of((base + one + other).lines()).keys().filter(line => {
      not base.lines().has(line) or (one.lines().has(line) and other.lines().has(line))
    })

    for outcome in both_ways(base, one, other) {
      text = outcome else continue
      expect text.lines().sorted() == expected.sorted()
    }
  }
}

// A hidden sentence's words, and whether a stale copy keeps each of them when it moves it.
type Kept = List<Bool> where 1 <= it.size <= 6
type Place = Int where 0 <= it <= 2

fn secret(kept: [Bool]) -> Text {
  List.filled_by(kept.size, i => if kept[i] { "secret{"s".repeat(i)}" } else { "other" }).join(" ")
    + "."
}

test "wherever a stale copy moves a sentence that is now hidden, under half of it comes back" (
  kept: Kept,
  from: Place,
  to: Place,
  hides_the_next_too: Bool,
) {
  public: List<Text> = ["Pay rises.", "Leave stays.", "Ask us.", "Hours fall.", "Desks move."]
  next: List<Text> = if hides_the_next_too { ["Bonuses are cut by a third."] } else { [] }
  for separator in [" ", "\n", "\n\n"] {
    base = public[..from] + [secret(kept.map(_ => true))] + next + public[from..]
    sent = public[..3 + to] + [secret(kept)] + public[3 + to..]
    text = both_ways(base.join(separator), sent.join(separator), public.join(separator))[0]
    expect 2 * (text?.count("secret") else 0) < kept.size
  }
}

test "removing a sentence conflicts just with a move that keeps half of its words, in either order" (
  kept: Kept,
  from: Place,
  to: Place,
  is_replaced: Bool,
  is_marked: Bool,
) {
  public: List<Text> = [
    "Rates apply.", "Read on.", "Pay rises.", "Leave stays.", "Ask us.", "Hours fall.",
    "Desks move.",
  ]
  (above, below) = (public[..from + 2], public[from + 2..])
  rest = above + (if is_replaced { ["Nothing, as yet."] } else { [] }) + below
  moved = if is_marked { "⟦hr|{secret(kept)}⟧" } else { secret(kept) }
  for separator in [" ", "\n", "\r\n\r\n"] {
    base = (above + [secret(kept.map(_ => true))] + below).join(separator)
    edited = (rest[..rest.size - to] + [moved] + rest[rest.size - to..]).join(separator)
    for outcome in both_ways(base, rest.join(separator), edited) {
      expect outcome == if 2 * kept.count(it => it) >= kept.size { none } else { edited }
    }

    // If both move it alike, that's made once.
    retitled = edited.replace("Rates", "Fees")
    for outcome in both_ways(base, edited, retitled) { expect outcome == retitled }
  }
}

// Who deletes each old line, and whether both add the same new line after it.
type Changes = List<(Editor, Bool)> where it.size <= 4
type Overlap = Int where 0 <= it <= 2

test "a line that both saves add is there once, whatever either deletes around it" (
  changes: Changes,
  shared_words: Overlap,
) {
  for separator in [" ", "\n", "\n\n"] {
    texts = [Editor.nobody, :one, :other].map(editor => {
      var lines: List<Text> = ["Rates."]
      for i, (deleter, adds) in changes {
        ending = " pay".repeat(shared_words) + "."
        if editor is :nobody or (deleter != editor and deleter is not :both) {
          lines.push("old{"o".repeat(i)}{ending}")
        }

        if adds and editor is not :nobody { lines.push("new{"n".repeat(i)}{ending}") }
      }

      (lines + ["End."]).join(separator)
    })

    for outcome in both_ways(texts[0], texts[1], texts[2]) {
      text = outcome else continue
      expect text.count("new") == changes.count(change => change.1)
    }
  }
}

// What a save does on its own side of a run of blank lines.
type Beside = nothing | add_line | add_two | delete_line | reword | lengthen_run
type RunSize = Int where 1 <= it <= 3

fn above_run(change: Beside, gap: Str) -> Text {
  match change {
    :nothing | :lengthen_run => "Rates{gap}Pay rises in April"
    :add_line => "Rates{gap}Pay rises in April{gap}Hours stay"
    :add_two => "Rates{gap}Pay rises in April{gap}Hours stay{gap}Desks move"
    :delete_line => "Rates"
    :reword => "Rates{gap}Pay rises in May"
  }
}

fn below_run(change: Beside, gap: Str) -> Text {
  match change {
    :nothing => "Leave is unchanged{gap}End"
    :lengthen_run => "{gap}Leave is unchanged{gap}End"
    :add_line => "Posts close{gap}Leave is unchanged{gap}End"
    :add_two => "Posts close{gap}Ask us{gap}Leave is unchanged{gap}End"
    :delete_line => "End"
    :reword => "Holiday is unchanged{gap}End"
  }
}

test "changes on the two sides of a run of blank lines merge, and leave the run as it is" (
  upper: Beside,
  lower: Beside,
  size: RunSize,
) {
  for line_break in ["\n", "\r\n"] {
    for gap in [line_break.repeat(1), line_break.repeat(2)] {
      run = line_break.repeat(gap.count("\n") + size)
      texts = [
        (Beside.nothing, Beside.nothing),
        (upper, Beside.nothing),
        (Beside.nothing, lower),
        (upper, lower),
      ].map(((above, below)) => above_run(above, gap) + run + below_run(below, gap))

      for outcome in both_ways(texts[0], texts[1], texts[2]) { expect outcome == texts[3] }
    }
  }
}
