// Finds each sentence's own words: those that neither the sentence before it nor the one after it
// has. They say what its hidden figures are about, as a row's label does.
import unicode
import ./letters { Letter }
import ./numbering { Scales }
import ./prose { Span }
import ./sentences { Extent, is_sentence }

pub data Word { span: Span, spelling: Text }

// The span runs up to where the next sentence could start. `own` has every use of each own word.
pub data Sentence { span: Span, own: List<Word> }

pub fn Sentence.own_spellings(self) -> List<Text> {
  // It has each own word's spelling, just once.
  claim every spelling: Text {
    result.has(spelling) == @own.any(word => word.spelling == spelling)
  }

  claim every j in 0..result.size {
    every i in 0..j { result[i] != result[j] }
  }

  Set.of(@own.map(word => word.spelling)).keys()
}

pub fn by_sentence(text: [Letter]) -> List<Sentence> {
  // They're in order, and each runs from where one sentence starts to where the next does.
  claim every sentence in result { is_sentence(text, sentence.span) }
  claim every j in 0..result.size {
    every i in 0..j { result[i].span.end <= result[j].span.start }
  }

  // None that has a word is left out.
  claim result.size == sentences.with_words(text).size
  claim every span: Span {
    if is_sentence(text, span) and not words_of(text, Scales(text), span).is_empty() {
      result.any(it => it.span == span)
    }
  }

  // Own words are judged against the sentence before and the one after, and no others.
  claim every i, sentence in result {
    are_own(
      sentence.own,
      words_of(text, Scales(text), sentence.span),
      (if i > 0 { words_of(text, Scales(text), result[i - 1].span) } else { [] })
        + (if i + 1 < result.size { words_of(text, Scales(text), result[i + 1].span) } else { [] }),
    )
  }

  all = sentences.with_words(text)
  words = all.map(sentence => words_in(text, sentence.wording))
  List.filled_by(all.size, i => {
    previous = if i > 0 { words[i - 1][..] } else { [] }
    next = if i + 1 < words.size { words[i + 1][..] } else { [] }
    Sentence { span: all[i].span, own: own_among(words[i], previous + next) }
  })
}

// The one at `index` among those of `by_sentence`. All their extents take far less memory than all
// their words do.
pub fn sentence_at(text: [Letter], all: [Extent], index: Size) -> Sentence {
  neighbors = [all.get(index - 1), all.get(index + 1)].flat_map(neighbor => {
    if neighbor is some(it) { words_in(text, it.wording) } else { [] }
  })

  Sentence { span: all[index].span, own: own_among(words_in(text, all[index].wording), neighbors) }
}

// A word is an own word if no neighbor has it. But one that is all digits counts only if every
// such word is, and then only if it's spelled as the first.
spec fn are_own(own: [Word], words: [Word], neighbors: [Word]) -> Bool {
  unshared = words.filter(word => neighbors.all(other => other.spelling != word.spelling))
  if unshared.all(word => word.is_number()) {
    unshared.is_empty() and own.is_empty()
      or (not unshared.is_empty()
        and own == unshared.filter(word => word.spelling == unshared[0].spelling))
  } else {
    own == unshared.filter(word => not word.is_number())
  }
}

fn Word.is_number(self) -> Bool { @spelling.chars.all(unicode.is_digit) }

spec fn words_of(text: [Letter], scales: Scales, sentence: Span) -> [Word] {
  words_in(text, sentences.wording_of(text, scales, sentence))
}

fn own_among(words: [Word], neighbors: [Word]) -> List<Word> {
  claim are_own(result, words, neighbors)

  shared = Set.of(neighbors.map(word => word.spelling))
  own = words.filter(word => not shared.has(word.spelling))
  prove every word in words {
    shared.has(word.spelling) == neighbors.any(other => other.spelling == word.spelling)
  }

  prove own == words.filter(word => neighbors.all(other => other.spelling != word.spelling))
  lettered = own.filter(word => not word.is_number())
  if not lettered.is_empty() { return lettered }
  own.filter(word => word.spelling == own[0].spelling)
}

pub fn words_in(text: [Letter], within: Span) -> List<Word> {
  // Each is a whole run of letters and digits, and no letter or digit is left out.
  claim every word in result {
    prose.is_word(text, within, word.span)
      and word.spelling.char_list() == word.span.of(text).map(letter => letter.char)
  }

  claim every at in within.start..within.end {
    if prose.is_in_word(text[at]) { result.any(word => word.span.start <= at < word.span.end) }
  }

  prose.words(text, within).map(span => Word { span, spelling: letters.spelling(span.of(text)) })
}
