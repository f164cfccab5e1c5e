// Notices a table's row that loses a cell. Blank cells look alike, so nothing says which of them
// went, or which column a figure in one is now under.
import ./align { Edit }
import ./hidden_lines { Blank, Lines }
import ./letters { Letter }
import ./new_copy { NewCopy }
import ./numbering { Scales }
import ./prose { Span }

// Returns the index of each blank whose row has one in a blank cell, and is left with fewer of a
// separator beside that cell. Hidden lines and empty numbered paragraphs aren't rows.
pub fn in_shortened_rows(old_copy: [Letter], new_copy: [Letter], blanks: [Blank]) -> Set<Size> {
  (before, after, cells) = (Rows(old_copy), Rows(new_copy), blank_cells(old_copy))
  in_empty_paragraphs = Scales(old_copy).in_empty_paragraphs(old_copy)

  var shortened = Set<Size>()
  for blank in blanks {
    if before.lines.is_empty_at(blank.gap) or in_empty_paragraphs[blank.gap] { continue }
    cell = cells.get(cells.partition_point(it => it.end < blank.gap)) else continue
    is_shortened = cell.start <= blank.gap and [cell.start - 1, cell.end].any(at => {
      old_copy.get(at) is some(beside)
        and after.count(beside.char, blank.new_gap) < before.count(beside.char, blank.gap)
    })

    if is_shortened { _ = shortened.add(before.lines.numbers[blank.gap]) }
  }

  var found = Set<Size>()
  for index, blank in blanks {
    if shortened.has(before.lines.numbers[blank.gap]) { _ = found.add(index) }
  }

  found
}

// Returns where one side of a merge writes a passage in a blank cell, of a row that the other side
// shortens in that way. Each is given only the edits that the other didn't make.
pub fn clashes(base: [Letter], filling: [Edit], others: [Edit]) -> List<Size> {
  gaps = filling.filter_map(change => if fills_a_cell(change) { change.start } else { none })
  if gaps.is_empty() or others.is_empty() { return [] }

  after = NewCopy.of(base, others)
  blanks = gaps.map(gap => Blank { gap, new_gap: after.places[gap] })
  in_shortened_rows(base, after.text, blanks).map(index => gaps[index])
}

fn fills_a_cell(change: Edit) -> Bool {
  change.added.any(letter => letter.readers is :only(_))
    and not change.added.any(letter => letter.char == '\n')
}

fn is_separator(letter: Letter) -> Bool { letter.char is '\t' | '|' | ',' }

// The cells that show no letter or digit.
fn blank_cells(text: [Letter]) -> List<Span> {
  var found = List<Span>(), start: Size = 0
  for end in 0..=text.size {
    if end < text.size and not is_separator(text[end]) and text[end].char != '\n' { continue }
    if not text[start..end].any(prose.is_in_word) { found.push(Span { start, end }) }
    start = end + 1
  }

  found
}

// How many of each separator each line has.
type Rows { lines: Lines, counts: Map<(Size, Char), Int> }

fn Rows.new(text: [Letter]) -> Rows {
  var rows = Rows { lines: Lines(text), counts: Map() }
  for at, letter in text {
    if is_separator(letter) { rows.counts.increment((rows.lines.numbers[at], letter.char)) }
  }

  rows
}

fn Rows.count(self, separator: Char, gap: Size) -> Int {
  @counts.get((@lines.numbers[gap], separator)) else 0
}
