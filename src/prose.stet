// Finds the sentences, clauses and words of a text.
import unicode
import ./letters { Letter, spelling }
import ./numerals

// The letters from `start`, up to but not including `end`.
pub data Span { start: Size, end: Size }

pub fn Span.of(self, text: [Letter]) -> [Letter] { text[@start..@end] }

type Kind = alphabetic | digit | blank | other

fn kind_of(letter: Letter) -> Kind {
  match letter.char {
    ' ' | '\t' => :blank
    char if unicode.is_digit(char) => :digit
    char if unicode.is_letter(char) => :alphabetic
    else => :other
  }
}

pub fn is_in_word(letter: Letter) -> Bool { kind_of(letter) is :alphabetic | :digit }

pub fn ends_sentence(letter: Letter) -> Bool { letter.char is '.' | '!' | '?' }

pub fn starts_line(text: [Letter], at: Size) -> Bool { at == 0 or text[at - 1].char == '\n' }

// Each line begins a sentence, so that a heading or a table's row counts as one.
pub fn starts_sentence(text: [Letter], at: Size) -> Bool {
  if starts_line(text, at) { return true }
  at >= 2 and text[at - 1].char == ' ' and ends_sentence(text[at - 2])
}

pub fn starts_clause(text: [Letter], at: Size) -> Bool {
  if starts_sentence(text, at) { return true }
  at >= 2 and text[at - 1].char == ' ' and text[at - 2].char is ',' | ';'
}

// Returns the sentences within a span, without the space around them. A paragraph's number, such
// as "2." or "(b)", is no part of one, since it says nothing about which paragraph follows it. But
// it's kept if nothing else tells a row from the next, or if its line starts at one of `labeled`,
// which are in order.
pub fn sentences(text: [Letter], within: Span, labeled: [Size] = []) -> List<Span> {
  var found = List<Span>(), start = within.start
  for end in within.start + 1..=within.end {
    if end < within.end and not starts_sentence(text, end) { continue }
    var span = Span { start, end }
    rest = without_number(text, span)
    if rest != span and starts_sentence(text, start) {
      is_labeled = labeled.get(labeled.partition_point(at => at < start)) == start
      if not is_labeled and not has_twin(text, start) { span = rest }
    }

    sentence = trimmed(text, span)
    wording = sentence.of(text)
    unclosed = if wording.last()?.char == ')' { wording[..wording.size - 1] } else { wording }
    if not is_only_number(unclosed) { found.push(sentence) }
    start = end
  }

  found
}

// Whether one that `sentences` found is whole, and wasn't cut short by the span that it was given.
pub fn is_whole_sentence(text: [Letter], found: Span) -> Bool {
  var start = before_space(text, found.start), end = found.end
  if start < found.start and not starts_sentence(text, start) {
    var number = start
    while number > 0 and not text[number - 1].char.is_space() { number -= 1 }
    if without_number(text, Span { start: number, end }).start == start {
      start = before_space(text, number)
    }
  }

  while end < text.size and not starts_sentence(text, end) and text[end].char.is_space() {
    end += 1
  }

  starts_sentence(text, start) and (end == text.size or starts_sentence(text, end))
}

// Goes back over white space, but not past the start of a sentence.
pub fn before_space(text: [Letter], at: Size) -> Size {
  var start = at
  while not starts_sentence(text, start) and text[start - 1].char.is_space() { start -= 1 }
  start
}

// Leaves out a paragraph's number, and any indent before it.
pub fn without_number(text: [Letter], sentence: Span) -> Span {
  var start = sentence.start
  while start < sentence.end and text[start].char.is_space() { start += 1 }
  var end = start
  while end < sentence.end and not text[end].char.is_space() { end += 1 }

  if start == end or text[end - 1].char is not '.' | ')' | '0'..='9' { return sentence }
  number = spelling(text[start..end])
  is_number = numerals.is_plain(number) or numerals.parse(number) is not none
  if is_number { Span { start: end, end: sentence.end } } else { sentence }
}

// What follows a row's number, without white space or any figure that is in a passage.
pub fn row_wording(rest: [Letter]) -> Text {
  spelling(rest.filter(letter => {
    kind_of(letter) is :alphabetic or (letter.readers is :everyone and not letter.char.is_space())
  }))
}

// Whether a numbered line starts here that isn't empty, and reads as the one above or below it
// does.
fn has_twin(text: [Letter], start: Size) -> Bool {
  if not starts_line(text, start) { return false }
  line = line_at(text, start)
  rest = without_number(text, line).of(text)
  if rest.all(letter => letter.char.is_space()) { return false }

  (above, below) =
    (text[..start].find_last_where(is_telling), text[line.end..].find_where(is_telling))
  [above, below.map(at => line.end + at)].any(at => {
    other = line_at(text, at else return false)
    other_rest = without_number(text, other)
    other_rest != other and row_wording(other_rest.of(text)) == row_wording(rest)
  })
}

// A line with none of these, such as a rule between two rows, has no words and no number.
fn is_telling(letter: Letter) -> Bool { is_in_word(letter) or letter.char is '.' | ')' }

// With its line break.
fn line_at(text: [Letter], at: Size) -> Span {
  var start = at, end = at + 1
  while not starts_line(text, start) { start -= 1 }
  while end < text.size and not starts_line(text, end) { end += 1 }
  Span { start, end }
}

pub fn trimmed(text: [Letter], span: Span) -> Span {
  claim if span.start <= span.end { span.start <= result.start <= result.end <= span.end }
  claim if span.start <= span.end {
    every at in span.start..span.end {
      result.start <= at < result.end or (at < text.size and text[at].char.is_space())
    }
  }

  claim result.start >= result.end
    or (result.end <= text.size and not text[result.end - 1].char.is_space())

  var start = span.start, end = span.end
  while start < end and text[start].char.is_space() { start += 1 }
  while start < end and text[end - 1].char.is_space() { end -= 1 }
  Span { start, end }
}

fn is_only_number(text: [Letter]) -> Bool {
  text.all(letter => letter.char.is_digit() or letter.char == '.')
}

// Returns the words, numbers, punctuation marks and line breaks within a span. Each has one set of
// readers. Single spaces are left out, since any two texts share many by chance. Longer runs are
// kept, since a hidden figure usually leaves two spaces that mark its place.
pub fn tokens(text: [Letter], within: Span) -> List<Span> {
  var found = List<Span>(), start = within.start
  for end in within.start + 1..=within.end {
    if end < within.end and is_one_token(text[end - 1], text[end]) { continue }
    if end - start > 1 or kind_of(text[start]) is not :blank { found.push(Span { start, end }) }
    start = end
  }

  found
}

fn is_one_token(left: Letter, right: Letter) -> Bool {
  left.readers == right.readers and kind_of(left) == kind_of(right) and kind_of(left) is not :other
}

// Returns just the words and numbers.
pub fn words(text: [Letter]) -> List<List<Letter>> {
  tokens(text, Span { start: 0, end: text.size })
    .filter(token => is_in_word(text[token.start]))
    .map(token => copy token.of(text))
}
