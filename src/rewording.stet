// Notices a sentence that loses half or more of its own words, and so may no longer be about the
// same thing as the figures that are hidden in it.
import ./letters { Letter }
import ./own_words { Sentence }
import ./prose { Span }
import ./weave { Step }

// A sentence of the old copy, with the gaps that lie inside it. Its homes are the sentences of the
// new copy, or for a row the lines, that have more than half of its own words.
data OldSentence { gaps: Span, is_row: Bool, homes: Set<Size> }

pub type Rewording { sentences: List<OldSentence>, numbers: Numbers }

// For each place in the new copy, which sentence and which line it's in.
data Numbers { sentences: List<Size>, lines: List<Size> }

// A row is one sentence, even if it gains an abbreviation with a full stop.
fn Numbers.at(self, place: Size, is_row: Bool) -> Size {
  if is_row { @lines[place] } else { @sentences[place] }
}

// Takes the steps of the editor's own copy.
pub fn Rewording.new(steps: [Step]) -> Rewording {
  (before, after, places) = (weave.text_before(steps), weave.text_after(steps), new_places(steps))
  numbers = Numbers {
    sentences: numbered(after, own_words.starts_sentence),
    lines: numbered(after, prose.starts_line),
  }

  sentences = own_words.sentences(before).filter(it => not it.own.is_empty()).map(sentence => {
    stop = final_stop(before, sentence)
    is_row = stop is none and prose.starts_line(before, sentence.span.start)

    var kept = Map<Size, Set<Text>>()
    for word in sentence.own {
      place = new_place(word.span, places, after) else continue
      _ = kept.get_or_insert(numbers.at(place, is_row), Set()).add(word.spelling)
    }

    count = sentence.own_spellings().size
    homes = kept.filter_map((home, words) => if 2 * words.size > count { home } else { none })
    OldSentence { gaps: gaps_inside(before, sentence), is_row, homes: Set.of(homes) }
  })

  Rewording { sentences, numbers }
}

// Whether what is hidden at `gap` would be left with half of its sentence's own words, or fewer.
// Words that survive somewhere else don't count, since they no longer say what it is.
pub fn Rewording.strands(self, gap: Size, new_gap: Size) -> Bool {
  sentence = @sentences.get(@sentences.partition_point(it => it.gaps.end <= gap)) else return false
  sentence.gaps.start <= gap and not sentence.homes.has(@numbers.at(new_gap, sentence.is_row))
}

fn final_stop(text: [Letter], sentence: Sentence) -> Size? {
  last = prose.trimmed(text, sentence.span).end - 1
  if own_words.is_final_stop(text, last) { last } else { none }
}

// What is hidden right before the first word, or after the full stop, stands between sentences.
pub fn gaps_inside(text: [Letter], sentence: Sentence) -> Span {
  Span { start, end } = sentence.span
  last_gap =
    final_stop(text, sentence) else (if prose.starts_line(text, end) { end - 1 } else { end })
  Span { start: if prose.is_in_word(text[start]) { start + 1 } else { start }, end: last_gap + 1 }
}

// Where each letter of the old copy is in the new one, or none if it's removed.
fn new_places(steps: [Step]) -> List<Size?> {
  var places = List<Size?>(), at: Size = 0
  for step in steps {
    if step.fate is not :added {
      places.push(if step.fate is :kept { at } else { none })
    }

    if step.fate is not :removed { at += 1 }
  }

  places
}

// Returns none unless the word is still whole, with no letter removed, put into it or joined to it.
fn new_place(word: Span, places: [Size?], after: [Letter]) -> Size? {
  start = try places[word.start]
  for at in word.start..word.end {
    if places[at] != start + at - word.start { return none }
  }

  is_joined = [start - 1, start + word.end - word.start].any(at => {
    after.get(at) is some(letter) and prose.is_in_word(letter)
  })

  if is_joined { none } else { start }
}

fn numbered(text: [Letter], starts_unit: fn([Letter], Size) -> Bool) -> List<Size> {
  var numbers = List<Size>(), number: Size = 0
  for at in 0..=text.size {
    if starts_unit(text, at) { number += 1 }
    numbers.push(number)
  }

  numbers
}
