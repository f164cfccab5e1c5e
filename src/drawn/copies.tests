// Draws saves that copy a sentence, and reword the copy or the original. These tests read only the
// text that results, and share no code with the rule that they check.
import /src/merge
import /src/samples { parsed, saved, stranded }

// Which of a sentence's five words are replaced.
type Replaced = [Bool; 5]

// With its figure, which comes after the word at `slot`.
fn sentence(replaced: Replaced, by: Str, slot: Slot, figure: Str) -> Text {
  var words = List<Text>()
  for i, word in ["Clerks", "get", "extra", "from", "April"] {
    words.push(if replaced[i] { "{by}{i}" } else { "{word}" })
    if i == slot { words.push(figure) }
  }

  words.join(" ")
}

type Slot = Int where 0 <= it < 5

// What ends each sentence, and what the editor does to the text around the two.
table Setting | ending: Str | before: Str                 | after: Str {
  alone       | ".\n"       | "@"                         | "@"
  paragraph   | ". "        | "Pay is due. @Ask us."      | "Pay is due. @Ask us."
  rows        | "\n"        | "Rates\n@End\n"             | "New rates\n@The End\n"
  spaced      | ".\n\n"     | "Pay is due.\n\n@Ask us.\n" | "@Ask them.\n"
  followed    | ". Ask.\n"  | "@It ends now.\n"           | "@It ends then.\n"
}

data Save { original: Replaced, copied: Replaced, slot: Slot, is_above: Bool }

const untouched = [false; 5]

fn Save.before(self, setting: Setting, figure: Str) -> Text {
  setting.before.replace("@", sentence(untouched, "", @slot, figure) + setting.ending)
}

// The copy has `unfilled` where the original has its figure.
fn Save.after(self, setting: Setting, figure: Str, unfilled: Str) -> Text {
  original = sentence(@original, "new", @slot, figure) + setting.ending
  added = sentence(@copied, "other", @slot, unfilled) + setting.ending
  setting.after.replace("@", if @is_above { added + original } else { original + added })
}

// Whether both are reworded, and each keeps more than half of the words.
fn Save.is_in_doubt(self) -> Bool {
  [@original, @copied].all(replaced => 1 <= replaced.count(it => it) <= 2)
}

const rise = "⟦finance|3%⟧"

test "a figure stays in its sentence if just the copy is reworded, and is held if both are" (
  save: Save,
) {
  for setting in Setting.all {
    (before, after) = (save.before(setting, rise), save.after(setting, rise, ""))
    if save.is_in_doubt() {
      expect stranded(before, after) == [rise]
    } else if save.original == untouched and save.copied != untouched {
      expect saved(before, after) == after
    }
  }
}

test "a figure from another save doesn't merge if both are reworded" (save: Save) {
  if not save.is_in_doubt() { return }
  for setting in Setting.all {
    (base, filled) = (parsed(save.before(setting, "TBC")), parsed(save.before(setting, rise)))
    copied = parsed(save.after(setting, "TBC", "TBC"))
    expect merge.merge(base, filled, copied) is not :merged(_)
    expect merge.merge(base, copied, filled) is not :merged(_)
  }
}
