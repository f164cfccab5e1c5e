// Finds the numbers that begin paragraphs. They change whenever a paragraph is added or deleted, so
// they don't say which paragraph is which. In a pay scale they're the rows' labels, and do say
// that.
import ./letters { Letter, spelling }
import ./numerals
import ./prose { Span }

// A line's number, with its indent, and the rest of that line, with its line break.
data NumberedLine { number: Span, rest: Span }

fn numbered_lines(text: [Letter], within: Span) -> List<NumberedLine> {
  prose.pieces(text, within, prose.starts_line).filter_map(line => {
    rest = prose.without_number(text, line)
    if rest == line or not prose.starts_line(text, line.start) { return none }
    NumberedLine { number: Span { ..line, end: rest.start }, rest }
  })
}

fn NumberedLine.numeral(self, text: [Letter]) -> Text {
  spelling(prose.trimmed(text, @number).of(text))
}

// Where each row of a text's pay scales starts. A scale is two or more lines in a row that read
// alike apart from their numbers, which aren't plain ones such as "2.". They mustn't just be part
// of a list whose other paragraphs read differently.
pub type Scales { pub readonly starts: List<Size> }

pub fn Scales.new(text: [Letter]) -> Scales {
  runs = runs_in(text)
  var starts = List<Size>()
  for i, run in runs {
    is_in_list =
      (i > 0 and runs[i - 1].leads_to(run)) or (i + 1 < runs.size and run.leads_to(runs[i + 1]))
    if run.starts.size >= 2 and not is_in_list { starts.extend(run.starts) }
  }

  Scales { starts }
}

// For taking every number as a paragraph's.
pub const no_scales = Scales { starts: [] }

// Lines that read alike, with no words between them, and the first and last of their numbers.
data Run { starts: List<Size>, style: Text, wording: Text, first: Text, last: Text }

fn runs_in(text: [Letter]) -> List<Run> {
  var runs = List<Run>(), done: Size = 0
  for line in numbered_lines(text, prose.whole(text)) {
    number = line.numeral(text)
    numeral = numerals.parse(number) else continue
    (style, wording) = (numeral.style(), prose.row_wording(line.rest.of(text)))
    is_next = not text[done..line.number.start].any(prose.is_in_word)
    done = line.rest.end
    if is_next and edit runs.last() is some(run) and run.style == style and run.wording == wording {
      run.starts.push(line.number.start)
      run.last = number
    } else {
      runs.push(Run { starts: [line.number.start], style, wording, first: number, last: number })
    }
  }

  runs
}

fn Run.leads_to(self, next: Run) -> Bool {
  (some(last), some(first)) = (numerals.parse(@last), numerals.parse(next.first))
    else panic("a run has a line with no numeral")
  @wording != next.wording and last.is_followed_by(first)
}

// Whether a row starts in this span.
pub fn Scales.has_row_in(self, span: Span) -> Bool {
  @starts.get(@starts.partition_point(start => start < span.start)) is some(start)
    and start < span.end
}

// Leaves out a paragraph's number, but not the label of a scale's row.
pub fn Scales.without_number(self, text: [Letter], sentence: Span) -> Span {
  if @has_row_in(sentence) { sentence } else { prose.without_number(text, sentence) }
}

// For each letter, whether it's part of a paragraph's number.
pub fn in_numbers(text: [Letter]) -> List<Bool> {
  var found = List.filled(text.size, false)
  scales = Scales(text)
  for line in numbered_lines(text, prose.whole(text)) {
    if scales.has_row_in(line.number) { continue }
    for at in line.number.start..line.number.end { found[at] = true }
  }

  found
}

// The same, but for lines that lose just the same words as the numbered line above or below.
// They're rows that are reworded alike, so any number but a plain one is their label.
pub fn in_numbers_but_labels(text: [Letter], is_removed: [Bool]) -> List<Bool> {
  lines = numbered_lines(text, prose.whole(text))
  losses = lines.map(line => {
    var lost = ""
    for at in line.rest.start..line.rest.end {
      if is_removed[at] and prose.is_in_word(text[at]) { lost.push_char(text[at].char) }
    }

    lost
  })

  var found = in_numbers(text)
  for i, line in lines {
    is_alike =
      not losses[i].is_empty() and [i - 1, i + 1].any(other => losses.get(other) == losses[i])
    if not is_alike or numerals.is_plain(line.numeral(text)) { continue }
    for at in line.number.start..line.number.end { found[at] = false }
  }

  found
}

// A hidden paragraph leaves a number with only white space after it.
fn empty_lines(text: [Letter], within: Span) -> List<NumberedLine> {
  numbered_lines(text, within)
    .filter(line => line.rest.of(text).all(letter => letter.char.is_space()))
    .filter(line => line.rest.end == text.size or prose.starts_line(text, line.rest.end))
}

// Returns the white space of each empty paragraph. Among the rows of a scale, only a plain number
// is taken for a paragraph's.
pub fn empty_paragraphs(text: [Letter], within: Span, has_scale: Bool) -> List<Span> {
  empty_lines(text, within)
    .filter(line => not has_scale or numerals.is_plain(line.numeral(text)))
    .map(line => line.rest)
}

// For each place between two letters, and at either end, whether it's in an empty paragraph.
pub fn in_empty_paragraphs(text: [Letter], scales: Scales) -> List<Bool> {
  var found = List.filled(text.size + 1, false)
  for line in empty_lines(text, prose.whole(text)) {
    if scales.has_row_in(line.number) { continue }
    for gap in line.rest.start..=line.rest.end { found[gap] = not prose.starts_line(text, gap) }
  }

  found
}
