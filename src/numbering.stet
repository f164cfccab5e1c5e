// Decides whether the number that begins a sentence is a paragraph's number or a row's label.
//
// A paragraph's number changes whenever a paragraph is added or deleted, so it's no part of the
// wording. A label says which row is which, so it's a word like any other. A number is a
// paragraph's, except in these cases:
//
// 1. Its line is a row of a pay scale: one of two or more lines running that read alike apart from
//    their numbers, and aren't just part of a list. See `Scales`.
// 2. Sentences are being matched with another copy's, and its line reads like the numbered line
//    above or below, so that nothing else tells them apart. See `Scales.part_to_match`.
// 3. Empty paragraphs are being matched, in a region where the old copy has a scale's row. A row
//    that is added there, or left on its own, is still a row. See `Scales.empty_paragraphs`.
// 4. A save is being checked for what it deletes, and the line loses just the same words as the
//    numbered line above or below. See `Scales.in_numbers_once_edited`.
//
// A plain number, such as "2.", is a label only in case 2. It's the usual way to number paragraphs,
// so a run of plain numbers with nothing after them is taken for hidden paragraphs.
//
// Case 1 is set aside in a few places, which `no_scales` lists. And in every case, the full stop
// and space of "a. " or "2. " end a sentence, so such a label isn't in the same one as its row.
import ./letters { Letter, spelling }
import ./numerals
import ./prose { Span }

// Leaves out the number and any indent before it, whether or not it's a label.
inline fn after_number(text: [Letter], sentence: Span) -> Span {
  var start = sentence.start
  while start < sentence.end and text[start].char.is_space() { start += 1 }
  var end = start
  while end < sentence.end and not text[end].char.is_space() { end += 1 }

  if start == end or text[end - 1].char is not '.' | ')' | '0'..='9' { return sentence }
  is_number = numerals.parse(spelling(text[start..end])) is not none
  if is_number { Span { start: end, end: sentence.end } } else { sentence }
}

// A line's number, with its indent, and the rest of that line, with its line break.
data NumberedLine { number: Span, rest: Span }

fn numbered_lines(text: [Letter], within: Span) -> List<NumberedLine> {
  prose.pieces(text, within, prose.starts_line).filter_map(line => {
    rest = after_number(text, line)
    if rest == line or not prose.starts_line(text, line.start) { return none }
    NumberedLine { number: Span { ..line, end: rest.start }, rest }
  })
}

fn NumberedLine.written(self, text: [Letter]) -> Text {
  spelling(prose.trimmed(text, @number).of(text))
}

fn NumberedLine.is_plain(self, text: [Letter]) -> Bool {
  numerals.parse(@written(text)) is some(:plain)
}

// Lines read alike if this is the same. It leaves out white space, and any figure in a passage.
fn row_wording(rest: [Letter]) -> Text {
  spelling(rest.filter(letter => {
    prose.is_alphabetic(letter) or (letter.readers is :everyone and not letter.char.is_space())
  }))
}

// Case 1. It has where each row of a text's pay scales starts.
pub type Scales { starts: List<Size> }

pub fn Scales.new(text: [Letter]) -> Scales {
  groups = like_lines(text)
  var starts = List<Size>()
  for i, group in groups {
    is_in_list = (i > 0 and groups[i - 1].leads_to(group))
      or (i + 1 < groups.size and group.leads_to(groups[i + 1]))
    if group.starts.size >= 2 and not is_in_list { starts.extend(group.starts) }
  }

  Scales { starts }
}

// This is used in place of a text's own scales:
// - for the copy that a save gives, since empty paragraphs don't become a scale when those around
//   them are deleted.
// - to tell whether a sentence is unchanged, since a paragraph and its copy can look like a scale.
// - to look for a sentence anywhere in another copy, as when it may have been moved, doubled or
//   released, since it would be renumbered there.
pub const no_scales = Scales { starts: [] }

// Lines that read alike, with no words between them, and the first and last of their numbers.
data LikeLines { starts: List<Size>, style: Text, wording: Text, first: Text, last: Text }

fn like_lines(text: [Letter]) -> List<LikeLines> {
  var groups = List<LikeLines>(), done: Size = 0
  for line in numbered_lines(text, prose.whole(text)) {
    number = line.written(text)
    some(:other(parts)) = numerals.parse(number) else continue
    (style, wording) = (parts.style(), row_wording(line.rest.of(text)))
    is_next = not text[done..line.number.start].any(prose.is_in_word)
    done = line.rest.end
    if is_next
        and edit groups.last() is some(group)
        and group.style == style
        and group.wording == wording {
      group.starts.push(line.number.start)
      group.last = number
    } else {
      starts: List<Size> = [line.number.start]
      groups.push(LikeLines { starts, style, wording, first: number, last: number })
    }
  }

  groups
}

// Whether the two read differently, and are numbered as one list.
fn LikeLines.leads_to(self, next: LikeLines) -> Bool {
  (some(:other(last)), some(:other(first))) = (numerals.parse(@last), numerals.parse(next.first))
    else panic("a group has a line with a plain number, or none")
  @wording != next.wording and last.is_followed_by(first)
}

// Whether a row starts in this span.
pub fn Scales.has_row_in(self, span: Span) -> Bool {
  @starts.get(@starts.partition_point(start => start < span.start)) is some(start)
    and start < span.end
}

// Leaves out a paragraph's number and its indent, but not the label of a scale's row.
pub fn Scales.without_number(self, text: [Letter], sentence: Span) -> Span {
  if @has_row_in(sentence) { sentence } else { after_number(text, sentence) }
}

// For each letter, whether it's part of the paragraph's number that begins a line.
pub fn Scales.in_numbers(self, text: [Letter]) -> List<Bool> {
  var found = List.filled(text.size, false)
  for line in numbered_lines(text, prose.whole(text)) {
    if @has_row_in(line.number) { continue }
    for at in line.number.start..line.number.end { found[at] = true }
  }

  found
}

// A hidden paragraph leaves a number with only white space after it.
fn lone_numbers(text: [Letter], within: Span) -> List<NumberedLine> {
  numbered_lines(text, within)
    .filter(line => line.rest.of(text).all(letter => letter.char.is_space()))
    .filter(line => line.rest.end == text.size or prose.starts_line(text, line.rest.end))
}

// For each place between two letters, and at either end, whether it's in an empty paragraph.
pub fn Scales.in_empty_paragraphs(self, text: [Letter]) -> List<Bool> {
  var found = List.filled(text.size + 1, false)
  for line in lone_numbers(text, prose.whole(text)) {
    if @has_row_in(line.number) { continue }
    for gap in line.rest.start..=line.rest.end { found[gap] = not prose.starts_line(text, gap) }
  }

  found
}

// Case 2. This is like `without_number`, but takes any piece of a sentence.
pub fn Scales.part_to_match(self, text: [Letter], piece: Span) -> Span {
  rest = after_number(text, piece)
  if rest == piece or not prose.starts_sentence(text, piece.start) { return piece }
  if @has_row_in(piece) or has_twin(text, piece.start) { piece } else { rest }
}

// Whether a numbered line starts here that isn't empty, and reads as the one above or below it
// does.
fn has_twin(text: [Letter], start: Size) -> Bool {
  if not prose.starts_line(text, start) { return false }
  line = prose.line_around(text, start)
  rest = after_number(text, line).of(text)
  if rest.all(letter => letter.char.is_space()) { return false }

  (above, below) =
    (text[..start].find_last_where(is_telling), text[line.end..].find_where(is_telling))
  [above, below.map(at => line.end + at)].any(at => {
    other = prose.line_around(text, at else return false)
    other_rest = after_number(text, other)
    other_rest != other and row_wording(other_rest.of(text)) == row_wording(rest)
  })
}

// A line with none of these, such as a rule between two rows, has no words and no number.
fn is_telling(letter: Letter) -> Bool { prose.is_in_word(letter) or letter.char is '.' | ')' }

// Case 3. These are the old copy's scales, and `old_span` is its side of the region. Returns the
// white space of each empty paragraph on either side, which is `within` that `text`.
pub fn Scales.empty_paragraphs(self, old_span: Span, text: [Letter], within: Span) -> List<Span> {
  is_among_rows = @has_row_in(old_span)
  lone_numbers(text, within)
    .filter(line => not is_among_rows or line.is_plain(text))
    .map(line => line.rest)
}

// Case 4. This is like `in_numbers`, for a text that is about to lose some letters.
pub fn Scales.in_numbers_once_edited(self, text: [Letter], is_removed: [Bool]) -> List<Bool> {
  lines = numbered_lines(text, prose.whole(text))
  losses = lines.map(line => {
    var lost = ""
    for at in line.rest.start..line.rest.end {
      if is_removed[at] and prose.is_in_word(text[at]) { lost.push_char(text[at].char) }
    }

    lost
  })

  var found = @in_numbers(text)
  for i, line in lines {
    is_alike =
      not losses[i].is_empty() and [i - 1, i + 1].any(other => losses.get(other) == losses[i])
    if not is_alike or line.is_plain(text) { continue }
    for at in line.number.start..line.number.end { found[at] = false }
  }

  found
}
