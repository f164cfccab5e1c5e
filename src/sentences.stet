// Finds a text's sentences, in the two ways that they're needed: to match them with another text's,
// and to find their own words.
import ./letters { Letter }
import ./numbering { Scales, no_scales }
import ./prose { Span }

// Returns the sentences within a span, without any paragraph number or the space around them.
pub fn to_match(text: [Letter], within: Span, scales: Scales = no_scales) -> List<Span> {
  prose.pieces(text, within, prose.starts_sentence).filter_map(piece => {
    sentence = prose.trimmed(text, scales.part_to_match(text, piece))
    if is_only_number(sentence.of(text)) { none } else { sentence }
  })
}

// The letters of each of those.
pub fn letters_to_match(text: [Letter], within: Span) -> List<List<Letter>> {
  to_match(text, within).map(sentence => copy sentence.of(text))
}

fn is_only_number(wording: [Letter]) -> Bool {
  unclosed = if wording.last()?.char == ')' { wording[..wording.size - 1] } else { wording }
  unclosed.all(letter => letter.char.is_digit() or letter.char == '.')
}

// Whether one that `to_match` found is whole, and wasn't cut short by the span that it was given.
pub fn is_whole(text: [Letter], found: Span) -> Bool {
  var start = prose.before_space(text, found.start), end = found.end
  if start < found.start and not prose.starts_sentence(text, start) {
    var number = start
    while number > 0 and not text[number - 1].char.is_space() { number -= 1 }
    if no_scales.without_number(text, Span { start: number, end }).start == start {
      start = prose.before_space(text, number)
    }
  }

  while end < text.size and not prose.starts_sentence(text, end) and text[end].char.is_space() {
    end += 1
  }

  prose.starts_sentence(text, start) and (end == text.size or prose.starts_sentence(text, end))
}

// Where a sentence is, and its wording without any paragraph number or the space around it.
pub data Extent { span: Span, wording: Span }

// Returns the sentences that own words are found in. A leader doesn't end one, and a line with no
// words, such as a rule between two rows, isn't one.
pub fn with_words(text: [Letter]) -> List<Extent> {
  claim every it in result {
    is_sentence(text, it.span)
      and it.wording == wording_of(text, Scales(text), it.span)
      and has_a_word(text, it.wording)
  }

  claim every j in 0..result.size {
    every i in 0..j { result[i].span.end <= result[j].span.start }
  }

  claim every span: Span {
    if is_sentence(text, span) and has_a_word(text, wording_of(text, Scales(text), span)) {
      result.any(it => it.span == span)
    }
  }

  scales = Scales(text)
  var found = List<Extent>()
  all = prose.pieces(text, prose.whole(text), prose.starts_sentence_ignoring_leaders)
  for done, span in all {
    invariant every it in found { done == all.size or it.span.end <= all[done].start }

    invariant every earlier in all[..done] {
      if has_a_word(text, wording_of(text, scales, earlier)) { found.any(it => it.span == earlier) }
    }

    wording = wording_of(text, scales, span)
    if wording.of(text).any(prose.is_in_word) { found.push(Extent { span, wording }) }
  }

  found
}

pub fn wording_of(text: [Letter], scales: Scales, sentence: Span) -> Span {
  prose.trimmed(text, scales.without_number(text, sentence))
}

pub spec fn is_sentence(text: [Letter], span: Span) -> Bool {
  span.start < span.end <= text.size
    and prose.starts_sentence_ignoring_leaders(text, span.start)
    and (span.end == text.size or prose.starts_sentence_ignoring_leaders(text, span.end))
    and every at in span.start + 1..span.end {
      not prose.starts_sentence_ignoring_leaders(text, at)
    }
}

pub spec fn has_a_word(text: [Letter], span: Span) -> Bool {
  any at in span.start..span.end { at < text.size and prose.is_in_word(text[at]) }
}
