// Counts how many of each sentence's own words a save leaves together. With half or fewer, it may
// no longer be about the same thing.
import ./letters { Letter }
import ./new_copy { NewCopy }
import ./own_words { Sentence, Word }
import ./prose { Gaps, Span }
import ./sentences

// A sentence of the old copy, with the gaps that lie inside it. Its homes are the sentences of the
// new copy, or for a row the lines, that have more than half of its own words.
data OldSentence { gaps: Gaps, is_row: Bool, homes: Set<Size> }

pub type Rewording { sentences: List<OldSentence>, numbers: PieceNumbers }
  claim every sentence in @sentences { sentence.gaps.start <= sentence.gaps.end }
  claim every j in 0..@sentences.size {
    every i in 0..j { @sentences[i].gaps.end <= @sentences[j].gaps.start }
  }

// For each place in the new copy, which sentence and which line it's in.
data PieceNumbers { sentences: List<Size>, lines: List<Size> }

fn PieceNumbers.new(text: [Letter]) -> PieceNumbers {
  PieceNumbers {
    sentences: prose.piece_numbers(text, prose.starts_sentence_ignoring_leaders),
    lines: prose.piece_numbers(text, prose.starts_line),
  }
}

// A row is one sentence, even if it gains an abbreviation with a full stop.
fn PieceNumbers.of(self, is_row: Bool) -> [Size] {
  if is_row { @lines } else { @sentences }
}

pub fn Rewording.new(before: [Letter], after: NewCopy) -> Rewording {
  claim every gap: Size {
    every new_gap: Size {
      result.has_no_home(gap, new_gap) == is_stripped(before, after, gap, new_gap)
    }
  }

  (all, numbers) = (own_words.by_sentence(before), PieceNumbers(after.text))
  var sentences = List<OldSentence>()
  for done, sentence in all {
    invariant every earlier in sentences {
      earlier.gaps.start <= earlier.gaps.end
        and (done == all.size or earlier.gaps.end <= all[done].span.start)
    }

    invariant every j in 0..sentences.size {
      every i in 0..j { sentences[i].gaps.end <= sentences[j].gaps.start }
    }

    invariant every gap: Size {
      every new_gap: Size {
        (any it in sentences {
          it.gaps.start <= gap < it.gaps.end
            and numbers.of(it.is_row).get(new_gap) is some(piece)
            and not it.homes.has(piece)
        }) == any it in all[..done] { strips(it, before, after, gap, new_gap) }
      }
    }

    if sentence.own.is_empty() { continue }
    is_row = is_a_row(before, sentence)
    sentences.push(OldSentence {
      gaps: gaps_inside(before, sentence),
      is_row,
      homes: homes_of(sentence, after, numbers.of(is_row)),
    })
  }

  Rewording { sentences, numbers }
}

// Whether `gap` is inside a sentence of the old copy, and the sentence or row that has `new_gap` is
// left with half of that one's own words, or fewer.
pub spec fn is_stripped(before: [Letter], after: NewCopy, gap: Size, new_gap: Size) -> Bool {
  any sentence in own_words.by_sentence(before) { strips(sentence, before, after, gap, new_gap) }
}

spec fn strips(
  sentence: Sentence,
  before: [Letter],
  after: NewCopy,
  gap: Size,
  new_gap: Size,
) -> Bool {
  if sentence.own.is_empty() { return false }
  gaps = gaps_inside(before, sentence)
  numbers = PieceNumbers(after.text)
  pieces = numbers.of(is_a_row(before, sentence))
  gaps.start <= gap < gaps.end
    and pieces.get(new_gap) is some(piece)
    and not has_most(sentence.own, sentence.own_spellings(), after, pieces, piece)
}

pub fn is_a_row(text: [Letter], sentence: Sentence) -> Bool {
  final_stop(text, sentence) is none and prose.starts_line(text, sentence.span.start)
}

// `pieces` has which sentence or line each place of the new copy is in.
fn homes_of(sentence: Sentence, after: NewCopy, pieces: [Size]) -> Set<Size> {
  spec spellings = sentence.own_spellings()
  claim every home: Size {
    result.has(home) == has_most(sentence.own, spellings, after, pieces, home)
  }

  var kept = Map<Size, Set<Text>>()
  for done, word in sentence.own {
    invariant every home: Size {
      every spelling: Text {
        (kept.get(home) is some(words) and words.has(spelling))
          == has_spelling(sentence.own[..done], spelling, after, pieces, home)
      }
    }

    place = new_place(word.span, after) else continue
    _ = kept.get_or_insert(pieces[place], Set()).add(word.spelling)
  }

  count = sentence.own_spellings().size
  prove every home: Size {
    (kept.get(home)?.size else 0)
      == spellings.count(spelling => has_spelling(sentence.own, spelling, after, pieces, home))
  } by {
    if kept.get(home) is some(words) {
      size_of_subset(words, spellings)
      count_same(
        spellings,
        spelling => words.has(spelling),
        spelling => has_spelling(sentence.own, spelling, after, pieces, home),
      )
    } else {
      count_range(spellings, spelling => has_spelling(sentence.own, spelling, after, pieces, home))
    }
  }

  var homes = Set<Size>()
  for home, words in kept {
    invariant every piece: Size {
      homes.has(piece) == (not _rest.has(piece) and 2 * (kept.get(piece)?.size else 0) > count)
    }

    if 2 * words.size > count { _ = homes.add(home) }
  }

  homes
}

proof fn size_of_subset(some_words: Set<Text>, all: [Text]) {
  require every j in 0..all.size {
    every i in 0..j { all[i] != all[j] }
  }

  require every word in some_words { all.has(word) }

  claim some_words.size == all.count(word => some_words.has(word))

  pigeonhole(some_words.keys(), word => word, all.filter(word => some_words.has(word)))
  pigeonhole(all.filter(word => some_words.has(word)), word => word, some_words.keys())
}

// Whether more than half of the spellings are in this one sentence or line of the new copy.
spec fn has_most(
  own: [Word],
  spellings: [Text],
  after: NewCopy,
  pieces: [Size],
  piece: Size,
) -> Bool {
  2 * spellings.count(spelling => has_spelling(own, spelling, after, pieces, piece))
    > spellings.size
}

spec fn has_spelling(
  own: [Word],
  spelling: Text,
  after: NewCopy,
  pieces: [Size],
  piece: Size,
) -> Bool {
  any word in own {
    word.spelling == spelling
      and after.places.get(word.span.start) is some(place)
      and is_whole_at(word.span, place, after)
      and pieces.get(place) == piece
  }
}

// Whether the word's letters are all kept, with none put into it or joined to it.
spec fn is_whole_at(word: Span, place: Int, after: NewCopy) -> Bool {
  end = place + word.end - word.start
  every at in word.start..word.end {
    after.is_kept.get(at) == true and after.places.get(at) == place + at - word.start
  }
    and not (1 <= place <= after.text.size and prose.is_in_word(after.text[place - 1]))
    and not (0 <= end < after.text.size and prose.is_in_word(after.text[end]))
}

// Whether what is hidden at `gap` would be left with half of its sentence's own words, or fewer.
// Words that survive somewhere else don't count, since they no longer say what it is.
pub fn Rewording.strands(self, gap: Size, new_gap: Size) -> Bool {
  claim result == @has_no_home(gap, new_gap)

  sentence = @sentences.get(@sentences.partition_point(it => it.gaps.end <= gap)) else return false
  sentence.gaps.start <= gap and not sentence.homes.has(@numbers.of(sentence.is_row)[new_gap])
}

pub spec fn Rewording.has_no_home(self, gap: Size, new_gap: Size) -> Bool {
  any sentence in @sentences {
    sentence.gaps.start <= gap < sentence.gaps.end
      and @numbers.of(sentence.is_row).get(new_gap) is some(piece)
      and not sentence.homes.has(piece)
  }
}

fn final_stop(text: [Letter], sentence: Sentence) -> Size? {
  last = prose.trimmed(text, sentence.span).end - 1
  if prose.is_final_stop(text, last) { last } else { none }
}

// What is hidden right before the first word, or after the full stop, stands between sentences.
pub fn gaps_inside(text: [Letter], sentence: Sentence) -> Gaps {
  claim if sentences.is_sentence(text, sentence.span) {
    sentence.span.start <= result.start <= sentence.span.start + 1
      and result.start <= result.end
      and (result.end <= sentence.span.end or sentence.span.end == text.size)
  }

  // Whatever directly follows one of its words is inside it.
  claim every at in sentence.span.start..min(sentence.span.end, text.size) {
    if prose.is_in_word(text[at]) { at + 1 < result.end }
  }

  Span { start, end } = sentence.span
  last_gap =
    final_stop(text, sentence) else (if prose.starts_line(text, end) { end - 1 } else { end })
  Gaps { start: if prose.is_in_word(text[start]) { start + 1 } else { start }, end: last_gap + 1 }
}

// Returns none unless the word is still whole.
fn new_place(word: Span, after: NewCopy) -> Size? {
  claim after.places.get(word.start) is some(place)
    and if is_whole_at(word, place, after) { result == place } else { result is none }

  start = after.places[word.start]
  for at in word.start..word.end {
    if not after.is_kept[at] or after.places[at] != start + at - word.start { return none }
  }

  is_joined = [start - 1, start + word.end - word.start].any(at => {
    after.text.get(at) is some(letter) and prose.is_in_word(letter)
  })

  if is_joined { none } else { start }
}
