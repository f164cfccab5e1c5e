// Notices a table's row that loses a cell. Empty cells look alike, so nothing says which of them
// went, or which column a figure in one is now under.
import ../align { Edit }
import ../blank_lines { Lines }
import ../letters { Letter }
import ../new_copy { NewCopy }
import ../numbering { Scales }
import ../prose { Span }
import ../survey { Survey }
import ../weave { Site }

pub fn stranded(survey: Survey) -> List<Site> {
  in_shortened_rows(survey.before, survey.after.text, survey.sites)
}

// Returns where one side writes a passage in an empty cell, of a row that the other shortens.
pub fn clashes(base: [Letter], yours: [Edit], theirs: [Edit]) -> List<Size> {
  if yours.is_empty() or theirs.is_empty() { return [] }
  filled_by(base, yours, theirs) + filled_by(base, theirs, yours)
}

fn filled_by(base: [Letter], filling: [Edit], others: [Edit]) -> List<Size> {
  gaps = filling.filter_map(change => if fills_a_cell(change) { change.start } else { none })
  if gaps.is_empty() { return [] }

  after = NewCopy.of(base, others)
  sites = List.filled_by(gaps.size, index => Site {
    index,
    gap: gaps[index],
    new_gap: after.places[gaps[index]],
  })

  in_shortened_rows(base, after.text, sites).map(site => site.gap)
}

fn fills_a_cell(change: Edit) -> Bool {
  change.added.any(letter => letter.readers is :only(_))
    and not change.added.any(letter => letter.char == '\n')
}

// Returns each site whose row has one in an empty cell, and is left with fewer of a
// separator beside that cell. Hidden lines and empty numbered paragraphs aren't rows.
fn in_shortened_rows(old_copy: [Letter], new_copy: [Letter], sites: [Site]) -> List<Site> {
  (before, after, cells) = (Rows(old_copy), Rows(new_copy), empty_cells(old_copy))
  in_empty_paragraphs = Scales(old_copy).in_empty_paragraphs(old_copy)

  var shortened = Set<Size>()
  for site in sites {
    if before.lines.is_blank_at(site.gap) or in_empty_paragraphs[site.gap] { continue }
    cell = cells.get(cells.partition_point(it => it.end < site.gap)) else continue
    is_shortened = cell.start <= site.gap and [cell.start - 1, cell.end].any(at => {
      old_copy.get(at) is some(beside)
        and after.count(beside.char, site.new_gap) < before.count(beside.char, site.gap)
    })

    if is_shortened { _ = shortened.add(before.lines.numbers[site.gap]) }
  }

  sites.filter(site => shortened.has(before.lines.numbers[site.gap]))
}

fn is_separator(letter: Letter) -> Bool { letter.char is '\t' | '|' | ',' }

// The cells that show no letter or digit.
fn empty_cells(text: [Letter]) -> List<Span> {
  var found = List<Span>(), start: Size = 0
  for end in 0..=text.size {
    if end < text.size and not is_separator(text[end]) and text[end].char != '\n' { continue }
    if not text[start..end].any(prose.is_in_word) { found.push(Span { start, end }) }
    start = end + 1
  }

  found
}

// How many of each separator each line has.
type Rows { lines: Lines, counts: Map<(Size, Char), Int> }

fn Rows.new(text: [Letter]) -> Rows {
  var rows = Rows { lines: Lines(text), counts: Map() }
  for at, letter in text {
    if is_separator(letter) { rows.counts.increment((rows.lines.numbers[at], letter.char)) }
  }

  rows
}

fn Rows.count(self, separator: Char, gap: Size) -> Int {
  @counts.get((@lines.numbers[gap], separator)) else 0
}
