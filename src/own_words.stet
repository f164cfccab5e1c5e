// Finds each sentence's own words: those that neither the sentence before it nor the one after it
// has. They say what its hidden figures are about, as a row's label does.
import unicode
import ./letters { Letter }
import ./numbering { Scales }
import ./prose { Span }

// A run of letters and digits, whoever may read them. So "A2" is one word, though it's two tokens.
pub data Word { span: Span, spelling: Text }

// The span runs up to where the next sentence could start. `own` has every use of each own word.
pub data Sentence { span: Span, own: List<Word> }

pub fn Sentence.own_spellings(self) -> List<Text> {
  // It has each own word's spelling, just once.
  claim every spelling: Text {
    result.has(spelling) == @own.any(word => word.spelling == spelling)
  }

  claim every j in 0..result.size {
    every i in 0..j { result[i] != result[j] }
  }

  Set.of(@own.map(word => word.spelling)).keys()
}

// A line with no words, such as a rule between two rows, isn't a sentence.
pub fn sentences(text: [Letter]) -> List<Sentence> {
  // They're in order, and each runs from where one sentence starts to where the next does.
  claim every sentence in result { is_sentence(text, sentence.span) }
  claim every j in 0..result.size {
    every i in 0..j { result[i].span.end <= result[j].span.start }
  }

  // None that has a word is left out.
  claim every span: Span {
    if is_sentence(text, span) and not words_of(text, Scales(text), span).is_empty() {
      result.any(it => it.span == span)
    }
  }

  // Own words are judged against the sentence before and the one after, and no others.
  claim every i, sentence in result {
    are_own(
      sentence.own,
      words_of(text, Scales(text), sentence.span),
      (if i > 0 { words_of(text, Scales(text), result[i - 1].span) } else { [] })
        + (if i + 1 < result.size { words_of(text, Scales(text), result[i + 1].span) } else { [] }),
    )
  }

  scales = Scales(text)
  var spans = List<Span>(), words = List<List<Word>>(), start: Size = 0
  for end in 1..text.size + 1 {
    invariant start < end and words.size == spans.size
    invariant start == 0 or start == text.size or starts_sentence(text, start)
    invariant every at in start + 1..end { at < text.size and not starts_sentence(text, at) }
    invariant every i, span in spans {
      is_sentence(text, span) and span.end <= start and words[i] == words_of(text, scales, span)
    }

    invariant every j in 0..spans.size {
      every i in 0..j { spans[i].end <= spans[j].start }
    }

    invariant every span: Span {
      if is_sentence(text, span)
          and span.start < start
          and not words_of(text, scales, span).is_empty() {
        spans.has(span)
      }
    }

    if end < text.size and not starts_sentence(text, end) { continue }
    found = words_of(text, scales, Span { start, end })
    if not found.is_empty() {
      spans.push(Span { start, end })
      words.push(found)
    }

    start = end
  }

  List.filled_by(spans.size, i => {
    previous = if i > 0 { words[i - 1][..] } else { [] }
    next = if i + 1 < words.size { words[i + 1][..] } else { [] }
    Sentence { span: spans[i], own: own_among(words[i], previous + next) }
  })
}

// Where a sentence is, and its wording without any paragraph number or the space around it.
pub data Extent { span: Span, wording: Span }

// These are where `sentences` are, and take far less memory than their words do.
pub fn extents(text: [Letter]) -> List<Extent> {
  scales = Scales(text)
  var found = List<Extent>(), start: Size = 0
  for end in 1..=text.size {
    if end < text.size and not starts_sentence(text, end) { continue }
    span = Span { start, end }
    wording = prose.trimmed(text, scales.without_number(text, span))
    if wording.of(text).any(prose.is_in_word) { found.push(Extent { span, wording }) }
    start = end
  }

  found
}

// The one at `index` among `sentences`, given all their extents.
pub fn sentence_at(text: [Letter], all: [Extent], index: Size) -> Sentence {
  neighbors = [all.get(index - 1), all.get(index + 1)].flat_map(neighbor => {
    if neighbor is some(it) { words_in(text, it.wording) } else { [] }
  })

  Sentence { span: all[index].span, own: own_among(words_in(text, all[index].wording), neighbors) }
}

pub spec fn is_sentence(text: [Letter], span: Span) -> Bool {
  span.start < span.end <= text.size
    and starts_sentence(text, span.start)
    and (span.end == text.size or starts_sentence(text, span.end))
    and every at in span.start + 1..span.end { not starts_sentence(text, at) }
}

// A word is an own word if no neighbor has it. But one that is all digits counts only if every
// such word is, and then only if it's spelled as the first.
spec fn are_own(own: [Word], words: [Word], neighbors: [Word]) -> Bool {
  unshared = words.filter(word => neighbors.all(other => other.spelling != word.spelling))
  if unshared.all(word => word.is_number()) {
    unshared.is_empty() and own.is_empty()
      or (not unshared.is_empty()
        and own == unshared.filter(word => word.spelling == unshared[0].spelling))
  } else {
    own == unshared.filter(word => not word.is_number())
  }
}

fn Word.is_number(self) -> Bool { @spelling.chars.all(unicode.is_digit) }

fn words_of(text: [Letter], scales: Scales, sentence: Span) -> List<Word> {
  words_in(text, scales.without_number(text, sentence))
}

// The dots that lead from a row's label to its figure don't end it.
pub fn starts_sentence(text: [Letter], at: Size) -> Bool {
  if not prose.starts_sentence(text, at) { return false }
  prose.starts_line(text, at) or is_final_stop(text, at - 2)
}

pub fn is_final_stop(text: [Letter], at: Size) -> Bool {
  prose.ends_sentence(text[at]) and not (text[at].char == '.' and text.get(at - 1)?.char == '.')
}

fn own_among(words: [Word], neighbors: [Word]) -> List<Word> {
  claim are_own(result, words, neighbors)

  shared = Set.of(neighbors.map(word => word.spelling))
  own = words.filter(word => not shared.has(word.spelling))
  prove every word in words {
    shared.has(word.spelling) == neighbors.any(other => other.spelling == word.spelling)
  }

  prove own == words.filter(word => neighbors.all(other => other.spelling != word.spelling))
  lettered = own.filter(word => not word.is_number())
  if not lettered.is_empty() { return lettered }
  own.filter(word => word.spelling == own[0].spelling)
}

pub fn words_in(text: [Letter], within: Span) -> List<Word> {
  // Each is a whole run of letters and digits, and no letter or digit is left out.
  claim every word in result { is_word(text, within, word) }
  claim every at in within.start..within.end {
    if prose.is_in_word(text[at]) { result.any(word => word.span.start <= at < word.span.end) }
  }

  var found = List<Word>(), spelling = "", start = within.start
  for at in within.start..within.end + 1 {
    invariant within.start <= start <= at and (at <= within.end or start == at)
    invariant start == within.start or start > within.end or not prose.is_in_word(text[start - 1])
    invariant every inside in start..at { inside < text.size and prose.is_in_word(text[inside]) }
    invariant start == at and spelling == ""
      or (at <= text.size and spelling.char_list() == text[start..at].map(letter => letter.char))
    invariant every done in within.start..min(start, within.end) {
      done < text.size
        and if prose.is_in_word(text[done]) {
          found.any(word => word.span.start <= done < word.span.end)
        } else {
          true
        }
    }

    if at < within.end and prose.is_in_word(text[at]) {
      spelling.push_char(text[at].char)
      continue
    }

    if start < at { found.push(Word { span: Span { start, end: at }, spelling }) }
    spelling = ""
    start = at + 1
  }

  found
}

spec fn is_word(text: [Letter], within: Span, word: Word) -> Bool {
  Span { start, end } = word.span
  within.start <= start < end <= min(within.end, text.size)
    and every at in start..end { prose.is_in_word(text[at]) }
    and (start == within.start or not prose.is_in_word(text[start - 1]))
    and (end == within.end or (end < text.size and not prose.is_in_word(text[end])))
    and word.spelling.char_list() == text[start..end].map(letter => letter.char)
}
