// Finds the numbers that begin paragraphs. They change whenever a paragraph is added or deleted, so
// they don't say which paragraph is which.
import ./letters { Letter }
import ./own_words
import ./prose { Span }

// A line's number, with its indent, and the rest of that line, with its line break.
data NumberedLine { number: Span, rest: Span }

fn numbered_lines(text: [Letter], within: Span) -> List<NumberedLine> {
  var found = List<NumberedLine>(), start = within.start
  for end in within.start + 1..=within.end {
    if end < within.end and not prose.starts_line(text, end) { continue }
    rest = own_words.without_number(text, Span { start, end })
    if start < rest.start and prose.starts_line(text, start) {
      found.push(NumberedLine { number: Span { start, end: rest.start }, rest })
    }

    start = end
  }

  found
}

// For each letter, whether it's part of a paragraph's number.
pub fn in_numbers(text: [Letter]) -> List<Bool> {
  var found = List.filled(text.size, false)
  for line in numbered_lines(text, Span { start: 0, end: text.size }) {
    for at in line.number.start..line.number.end { found[at] = true }
  }

  found
}

// A hidden paragraph leaves a number with only white space after it. Returns that white space.
pub fn empty_paragraphs(text: [Letter], within: Span) -> List<Span> {
  numbered_lines(text, within)
    .map(line => line.rest)
    .filter(rest => rest.of(text).all(letter => letter.char.is_space()))
    .filter(rest => rest.end == text.size or prose.starts_line(text, rest.end))
}

// For each place between two letters, and at either end, whether it's in an empty paragraph.
pub fn in_empty_paragraphs(text: [Letter]) -> List<Bool> {
  var found = List.filled(text.size + 1, false)
  for rest in empty_paragraphs(text, Span { start: 0, end: text.size }) {
    for gap in rest.start..=rest.end { found[gap] = not prose.starts_line(text, gap) }
  }

  found
}
