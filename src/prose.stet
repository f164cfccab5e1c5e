// Cuts a text into lines, sentences, clauses and words. Where each of those begins is decided here.
import unicode
import ./letters { Letter }

// The letters from `start`, up to but not including `end`.
pub data Span { start: Size, end: Size }

pub fn Span.of(self, text: [Letter]) -> [Letter] { text[@start..@end] }

// Gap n is the place that has n letters before it. These are from `start`, up to but not including
// `end`.
pub data Gaps { start: Size, end: Size }

pub fn whole(text: [Letter]) -> Span { Span { start: 0, end: text.size } }

type Kind = alphabetic | digit | space | other

fn kind_of(letter: Letter) -> Kind {
  match letter.char {
    ' ' | '\t' => :space
    char if unicode.is_digit(char) => :digit
    char if unicode.is_letter(char) => :alphabetic
    else => :other
  }
}

pub fn is_in_word(letter: Letter) -> Bool { kind_of(letter) is :alphabetic | :digit }

pub fn is_alphabetic(letter: Letter) -> Bool { kind_of(letter) is :alphabetic }

pub fn ends_sentence(letter: Letter) -> Bool { letter.char is '.' | '!' | '?' }

pub fn starts_line(text: [Letter], at: Size) -> Bool { at == 0 or text[at - 1].char == '\n' }

// Each line begins a sentence, so that a heading or a table's row counts as one.
pub fn starts_sentence(text: [Letter], at: Size) -> Bool {
  if starts_line(text, at) { return true }
  at >= 2 and text[at - 1].char == ' ' and ends_sentence(text[at - 2])
}

// A leader is the line of dots between a row's label and its figure. To keep the two together, own
// words are found in sentences that run on through one.
pub fn starts_sentence_ignoring_leaders(text: [Letter], at: Size) -> Bool {
  if not starts_sentence(text, at) { return false }
  starts_line(text, at) or is_final_stop(text, at - 2)
}

// Whether this letter ends a sentence, and isn't the last dot of a leader.
pub fn is_final_stop(text: [Letter], at: Size) -> Bool {
  ends_sentence(text[at]) and not (text[at].char == '.' and text.get(at - 1)?.char == '.')
}

pub fn starts_clause(text: [Letter], at: Size) -> Bool {
  if starts_sentence(text, at) { return true }
  at >= 2 and text[at - 1].char == ' ' and text[at - 2].char is ',' | ';'
}

// Cuts a span wherever a piece starts, by one of the tests above. No letter is left out.
pub fn pieces(text: [Letter], within: Span, starts: fn([Letter], Size) -> Bool) -> List<Span> {
  claim every span in result { is_piece(text, within, starts, span) }
  claim every span: Span {
    if is_piece(text, within, starts, span) { result.has(span) }
  }

  claim every j in 0..result.size {
    every i in 0..j { result[i].end <= result[j].start }
  }

  var found = List<Span>(), start = within.start
  for end in within.start + 1..within.end + 1 {
    invariant within.start <= start < end
    invariant start == within.start or start == within.end or starts(text, start)
    invariant every at in start + 1..end { at < within.end and not starts(text, at) }
    invariant every span: Span {
      if is_piece(text, within, starts, span) and span.start < start { found.has(span) }
    }

    if end < within.end and not starts(text, end) { continue }
    found.push(Span { start, end })
    start = end
  }

  found
}

spec fn is_piece(
  text: [Letter],
  within: Span,
  starts: fn([Letter], Size) -> Bool,
  span: Span,
) -> Bool {
  within.start <= span.start < span.end <= within.end
    and (span.start == within.start or starts(text, span.start))
    and (span.end == within.end or starts(text, span.end))
    and every at in span.start + 1..span.end { not starts(text, at) }
}

// For each place between two letters, and at either end, which piece it's in, counted from 1.
pub fn piece_numbers(text: [Letter], starts: fn([Letter], Size) -> Bool) -> List<Size> {
  // The number goes up just where a piece starts.
  claim result.size == text.size + 1
  claim every at in 1..result.size { result[at] == result[at - 1] + Int(starts(text, at)) }

  var numbers = List<Size>(), number: Size = 0
  numbers.reserve(text.size + 1)
  for at in 0..=text.size {
    if starts(text, at) { number += 1 }
    numbers.push(number)
  }

  numbers
}

// `wording` leaves out the line break, whether that's LF or CR LF. `end` is at the line feed, or at
// the end of the text.
pub data LineSpan { wording: Span, end: Size }

// What follows the last line break counts as a line, even if it's empty.
pub fn lines(text: [Letter]) -> List<LineSpan> {
  var found = List<LineSpan>(), start: Size = 0
  for end in 0..=text.size {
    if end < text.size and text[end].char != '\n' { continue }
    is_crlf = end < text.size and text.get(end - 1)?.char == '\r'
    found.push(LineSpan { wording: Span { start, end: if is_crlf { end - 1 } else { end } }, end })
    start = end + 1
  }

  found
}

// The line that a letter is on, with its line break.
pub fn line_around(text: [Letter], at: Size) -> Span {
  var start = at, end = at + 1
  while not starts_line(text, start) { start -= 1 }
  while end < text.size and not starts_line(text, end) { end += 1 }
  Span { start, end }
}

// Goes back over white space, but not past the start of a sentence.
pub fn before_space(text: [Letter], at: Size) -> Size {
  var start = at
  while not starts_sentence(text, start) and text[start - 1].char.is_space() { start -= 1 }
  start
}

pub inline fn trimmed(text: [Letter], span: Span) -> Span {
  claim if span.start <= span.end { span.start <= result.start <= result.end <= span.end }
  claim if span.start <= span.end {
    every at in span.start..span.end {
      result.start <= at < result.end or (at < text.size and text[at].char.is_space())
    }
  }

  claim result.start >= result.end
    or (result.end <= text.size and not text[result.end - 1].char.is_space())

  var start = span.start, end = span.end
  while start < end and text[start].char.is_space() { start += 1 }
  while start < end and text[end - 1].char.is_space() { end -= 1 }
  Span { start, end }
}

// Returns the words, numbers, punctuation marks and line breaks within a span. Each has one set of
// readers. Single spaces are left out, since any two texts share many by chance. Longer runs are
// kept, since a hidden figure usually leaves two spaces that mark its place.
pub fn tokens(text: [Letter], within: Span) -> List<Span> {
  var found = List<Span>(), start = within.start
  for end in within.start + 1..=within.end {
    if end < within.end and is_one_token(text[end - 1], text[end]) { continue }
    if end - start > 1 or kind_of(text[start]) is not :space { found.push(Span { start, end }) }
    start = end
  }

  found
}

fn is_one_token(left: Letter, right: Letter) -> Bool {
  left.readers == right.readers and kind_of(left) == kind_of(right) and kind_of(left) is not :other
}

// Returns the letters of the tokens that are words or numbers. So these end at a mark, and "A2" is
// two of them.
pub fn word_tokens(text: [Letter]) -> List<List<Letter>> {
  tokens(text, whole(text))
    .filter(token => is_in_word(text[token.start]))
    .map(token => copy token.of(text))
}

// A word is a run of letters and digits. It runs on through marks, which may be around part of a
// figure.
pub fn words(text: [Letter], within: Span) -> List<Span> {
  // Each is a whole run, and no letter or digit is left out.
  claim every word in result { is_word(text, within, word) }
  claim every at in within.start..within.end {
    at < text.size
      and if is_in_word(text[at]) { result.any(word => word.start <= at < word.end) } else { true }
  }

  var found = List<Span>(), start = within.start
  for at in within.start..within.end + 1 {
    invariant within.start <= start <= at and (at <= within.end or start == at)
    invariant start == within.start or start > within.end or not is_in_word(text[start - 1])
    invariant every inside in start..at { inside < text.size and is_in_word(text[inside]) }
    invariant every done in within.start..min(start, within.end) {
      done < text.size
        and if is_in_word(text[done]) {
          found.any(word => word.start <= done < word.end)
        } else {
          true
        }
    }

    if at < within.end and is_in_word(text[at]) { continue }
    if start < at { found.push(Span { start, end: at }) }
    start = at + 1
  }

  found
}

pub spec fn is_word(text: [Letter], within: Span, word: Span) -> Bool {
  Span { start, end } = word
  within.start <= start < end <= min(within.end, text.size)
    and every at in start..end { is_in_word(text[at]) }
    and (start == within.start or not is_in_word(text[start - 1]))
    and (end == within.end or (end < text.size and not is_in_word(text[end])))
}
