// Finds the sentences, clauses and words of a text.
import unicode
import ./letters { Letter }

// The letters from `start`, up to but not including `end`.
pub data Span { start: Size, end: Size }

pub fn Span.of(self, text: [Letter]) -> [Letter] { text[@start..@end] }

type Kind = alphabetic | digit | blank | other

fn kind_of(letter: Letter) -> Kind {
  match letter.char {
    ' ' | '\t' => :blank
    char if unicode.is_digit(char) => :digit
    char if unicode.is_letter(char) => :alphabetic
    else => :other
  }
}

pub fn is_in_word(letter: Letter) -> Bool { kind_of(letter) is :alphabetic | :digit }

pub fn ends_sentence(letter: Letter) -> Bool { letter.char is '.' | '!' | '?' }

pub fn starts_line(text: [Letter], at: Size) -> Bool { at == 0 or text[at - 1].char == '\n' }

// Each line begins a sentence, so that a heading or a table's row counts as one.
pub fn starts_sentence(text: [Letter], at: Size) -> Bool {
  if starts_line(text, at) { return true }
  at >= 2 and text[at - 1].char == ' ' and ends_sentence(text[at - 2])
}

pub fn starts_clause(text: [Letter], at: Size) -> Bool {
  if starts_sentence(text, at) { return true }
  at >= 2 and text[at - 1].char == ' ' and text[at - 2].char is ',' | ';'
}

// Returns the sentences within a span, without the space around them. A paragraph's number, such
// as "2." or "2)", isn't one, since it says nothing about which paragraph follows it.
pub fn sentences(text: [Letter], within: Span) -> List<Span> {
  var found = List<Span>(), start = within.start
  for end in within.start + 1..=within.end {
    if end < within.end and not starts_sentence(text, end) { continue }
    sentence = trimmed(text, Span { start, end })
    wording = sentence.of(text)
    unclosed = if wording.last()?.char == ')' { wording[..wording.size - 1] } else { wording }
    if not is_only_number(unclosed) { found.push(sentence) }
    start = end
  }

  found
}

// Whether one that `sentences` found is whole, and wasn't cut short by the span that it was given.
pub fn is_whole_sentence(text: [Letter], found: Span) -> Bool {
  var start = found.start, end = found.end
  while not starts_sentence(text, start) and text[start - 1].char.is_space() { start -= 1 }
  while end < text.size and not starts_sentence(text, end) and text[end].char.is_space() {
    end += 1
  }

  starts_sentence(text, start) and (end == text.size or starts_sentence(text, end))
}

pub fn trimmed(text: [Letter], span: Span) -> Span {
  claim if span.start <= span.end { span.start <= result.start <= result.end <= span.end }
  claim if span.start <= span.end {
    every at in span.start..span.end {
      result.start <= at < result.end or (at < text.size and text[at].char.is_space())
    }
  }

  claim result.start >= result.end
    or (result.end <= text.size and not text[result.end - 1].char.is_space())

  var start = span.start, end = span.end
  while start < end and text[start].char.is_space() { start += 1 }
  while start < end and text[end - 1].char.is_space() { end -= 1 }
  Span { start, end }
}

pub fn is_only_number(text: [Letter]) -> Bool {
  text.all(letter => letter.char.is_digit() or letter.char == '.')
}

// Returns the words, numbers, punctuation marks and line breaks within a span. Each has one set of
// readers. Single spaces are left out, since any two texts share many by chance. Longer runs are
// kept, since a hidden figure usually leaves two spaces that mark its place.
pub fn tokens(text: [Letter], within: Span) -> List<Span> {
  var found = List<Span>(), start = within.start
  for end in within.start + 1..=within.end {
    if end < within.end and is_one_token(text[end - 1], text[end]) { continue }
    if end - start > 1 or kind_of(text[start]) is not :blank { found.push(Span { start, end }) }
    start = end
  }

  found
}

fn is_one_token(left: Letter, right: Letter) -> Bool {
  left.readers == right.readers and kind_of(left) == kind_of(right) and kind_of(left) is not :other
}

// Returns just the words and numbers.
pub fn words(text: [Letter]) -> List<List<Letter>> {
  tokens(text, Span { start: 0, end: text.size })
    .filter(token => is_in_word(text[token.start]))
    .map(token => copy token.of(text))
}
