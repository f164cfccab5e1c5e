// Works out what an editor changed, given only their copy before and after.
//
// Many lists of edits give the same text, and the choice decides where hidden passages end up. So
// this matches the most telling things first: the text that some team still reads unchanged, then
// whole sentences, then the numbered paragraphs that look empty, and then words.
import diff
import ./letters { Letter, Teams, max_teams, team_at }
import ./numbering { Scales }
import ./own_words { Sentence }
import ./prose { Span }
import ./sentences

// Replaces the letters from `start` up to `end`.
pub data Edit { start: Size, end: Size, added: List<Letter> }

// A stretch of each text that hasn't been matched yet.
pub data Region { before: Span, after: Span }

// `by_words` matches as many words as it can, even between one row and the next. `by_rows` first
// pairs the sentences that have the same own words, and matches words only within each pair.
pub type Matching = by_words | by_rows

// The edits are in order. By words, they have at least one kept letter between them.
pub fn edits(before: [Letter], after: [Letter], matching: Matching = :by_words) -> List<Edit> {
  // This is checked on every call.
  claim applied(before, result) == after

  rewritten = rewritten_regions(before, after, matching)
  moved = moved_sentences(before, after, rewritten)

  by_words = rewritten.map(region => unmatched(before, after, region, prose.tokens))
  renamings = Set.of(by_words.flat_map(parts => renamings_in(before, after, parts)))

  (old_rows, new_rows) = (rows_to_pair(before, matching), rows_to_pair(after, matching))

  // If two rows that look alike change places, matching their words would swap their labels and
  // leave their hidden figures behind. So a region is one edit if a sentence leaves or enters it,
  // or if it trades a word with another place, as rows do that were edited as well as moved.
  var regions = List<Region>()
  for i, region in rewritten {
    is_move = has_any(before, region.before, moved) or has_any(after, region.after, moved)
    is_trade = renamings_in(before, after, by_words[i]).any(it => renamings.has(it.reversed()))
    if is_move or is_trade {
      regions.push(region)
    } else if row_by_row(region, old_rows, new_rows) is some(rows) {
      for row in rows { regions.extend(unmatched(before, after, row, prose.tokens)) }
    } else {
      regions.extend(by_words[i])
    }
  }

  found = with_line_breaks(before, regions.map(region => edit_of(before, after, region)))
  if applied(before, found) != after { panic("the edits don't turn one text into the other") }
  found
}

// What is left to match by words.
fn rewritten_regions(before: [Letter], after: [Letter], matching: Matching) -> List<Region> {
  (old_scales, new_scales) = (Scales(before), Scales(after))
  around_sentences = around_untouched_teams(before, after).flat_map(region => {
    unmatched_sentences(before, after, region, part => {
      old_pieces = sentences_to_match(before, part.before, old_scales, matching)
      (old_pieces, sentences_to_match(after, part.after, new_scales, matching))
    })
  })

  around_sentences.flat_map(region => {
    unmatched(before, after, region, (text, span) => {
      old_scales.empty_paragraphs(region.before, text, span)
    })
  })
}

pub fn applied(text: [Letter], changes: [Edit]) -> List<Letter> {
  claim in_order(changes)
  claim result == edited(text, changes, text.size)

  var out = List<Letter>(), done: Size = 0
  for i, change in changes {
    invariant every end in done..=text.size {
      out + text[done..end] == edited(text, changes[..i], end)
    }

    out.extend(text[done..change.start])
    out.extend(change.added)
    done = change.end
  }

  out.extend(text[done..])
  out
}

pub spec fn removes(changes: [Edit], at: Int) -> Bool {
  changes.any(change => change.start <= at < change.end)
}

// For each of a text's letters, whether an edit removes it.
pub fn removed_letters(size: Size, changes: [Edit]) -> List<Bool> {
  claim result.size == size
  claim every at in 0..size { result[at] == removes(changes, at) }
  claim every change in changes { change.start >= change.end or change.end <= size }

  var is_removed = List.filled(size, false)
  for change in changes {
    for at in change.start..change.end { is_removed[at] = true }
  }

  is_removed
}

pub spec fn in_order(changes: [Edit]) -> Bool {
  every i in 1..changes.size { changes[i - 1].end <= changes[i].start }
}

// The text up to `end`, with each edit's letters in place of those that it removes.
pub spec fn edited(text: [Letter], changes: [Edit], end: Int) -> [Letter] {
  if not (0 <= end <= text.size) { return [] }
  last = changes.last() else return text[..end]
  if last.end > end { return [] }
  edited(text, changes[..changes.size - 1], last.start) + last.added + text[last.end..end]
}

pub fn without(changes: [Edit], others: [Edit]) -> List<Edit> {
  claim every change: Edit {
    result.has(change) == (changes.has(change) and not others.has(change))
  }

  left_out = Set.of(others)
  changes.filter(change => not left_out.has(change))
}

// An edit that is confined to passages mustn't disturb those who can't read them, even if the new
// wording looks just like the text around it. So this first matches all the letters of each team
// whose share of the text is unchanged.
fn around_untouched_teams(before: [Letter], after: [Letter]) -> List<Region> {
  whole = Region { before: prose.whole(before), after: prose.whole(after) }
  var regions: List<Region> = if before == after { [] } else { [whole] }, untouched: Teams = 0
  for seat in 0..max_teams {
    regions = around_share(before, after, untouched | team_at(seat)) else continue
    untouched |= team_at(seat)
  }

  regions
}

// Returns what differs between the letters that these teams may read, or none if those differ.
fn around_share(before: [Letter], after: [Letter], teams: Teams) -> List<Region>? {
  var regions = List<Region>(), old_at: Size = 0, new_at: Size = 0
  loop {
    region = Region {
      before: unshared(before, old_at, teams),
      after: unshared(after, new_at, teams),
    }

    if region.differs(before, after) { regions.push(region) }
    if before.get(region.before.end) != after.get(region.after.end) { return none }
    if region.before.end == before.size { return regions }
    old_at = region.before.end + 1
    new_at = region.after.end + 1
  }
}

// The run of letters from `start` that none of these teams may read.
fn unshared(text: [Letter], start: Size, teams: Teams) -> Span {
  var end = start
  while end < text.size and not text[end].readers.include_any(teams) { end += 1 }
  Span { start, end }
}

pub fn Region.differs(self, before: [Letter], after: [Letter]) -> Bool {
  @before.of(before) != @after.of(after)
}

// Splits both sides of a region into pieces, matches as many as it can, and returns what differs
// between those.
fn unmatched(
  before: [Letter],
  after: [Letter],
  within: Region,
  split: fn([Letter], Span) -> List<Span>,
) -> List<Region> {
  unmatched_among(before, after, within, (split(before, within.before), split(after, within.after)))
}

// Those of the old text, and those of the new.
type Pieces = (List<Span>, List<Span>)

fn unmatched_among(
  before: [Letter],
  after: [Letter],
  within: Region,
  pieces: Pieces,
) -> List<Region> {
  (old_pieces, new_pieces) = pieces
  changes =
    diff.items(old_pieces.map(piece => piece.of(before)), new_pieces.map(piece => piece.of(after)))
  cut(within, old_pieces, new_pieces, changes).filter(region => region.differs(before, after))
}

// Several sections may have the same rows. Matching just any of those would leave their hidden
// figures where they are, and move the headings. So a sentence that is repeated is first matched
// under the same heading, which is the last sentence before it that isn't repeated.
fn unmatched_sentences(
  before: [Letter],
  after: [Letter],
  within: Region,
  split: fn(Region) -> Pieces,
) -> List<Region> {
  pieces = split(within)
  repeated = repeated_sentences(before, pieces.0)
  if repeated.is_empty() { return unmatched_among(before, after, within, pieces) }

  (old_pieces, new_pieces) = pieces
  var numbers = Map<List<Letter>, Size>()
  old_keys = keys_by_heading(before, old_pieces, repeated, edit numbers)
  new_keys = keys_by_heading(after, new_pieces, repeated, edit numbers)
  rest = cut(within, old_pieces, new_pieces, diff.items(old_keys, new_keys))
    .filter(region => region.differs(before, after))

  // Rows stay if their heading is reworded, but go with it if it's moved.
  moved = moved_sentences(before, after, rest).difference(repeated)
  rest.flat_map(region => {
    is_move = has_any(before, region.before, moved) or has_any(after, region.after, moved)
    if is_move { [region] } else { unmatched_among(before, after, region, split(region)) }
  })
}

fn repeated_sentences(text: [Letter], pieces: [Span]) -> Set<List<Letter>> {
  var found = Set<List<Letter>>(), repeated = Set<List<Letter>>()
  for piece in pieces {
    sentence = prose.trimmed(text, piece)
    if not found.add(sentence.of(text)) { _ = repeated.add(sentence.of(text)) }
  }

  repeated
}

// Gives each wording a number. Returns that of each sentence's heading, and then its own.
fn keys_by_heading(
  text: [Letter],
  pieces: [Span],
  repeated: Set<List<Letter>>,
  edit numbers: Map<List<Letter>, Size>,
) -> List<(Size, Size)> {
  var keys = List<(Size, Size)>(), heading: Size = 0
  for piece in pieces {
    number = numbers.get_or_insert(piece.of(text), numbers.size + 1)
    if not repeated.has(prose.trimmed(text, piece).of(text)) { heading = number }
    keys.push((heading, number))
  }

  keys
}

// Cuts a region into the pairs of pieces that were matched, and what lies between them.
fn cut(
  within: Region,
  old_pieces: [Span],
  new_pieces: [Span],
  changes: [diff.ItemChange],
) -> List<Region> {
  var regions = List<Region>(), rest = within
  for change in changes {
    :same(old_index, new_index) = change else continue
    (old_piece, new_piece) = (old_pieces[old_index], new_pieces[new_index])
    regions.push(Region {
      before: Span { start: rest.before.start, end: old_piece.start },
      after: Span { start: rest.after.start, end: new_piece.start },
    })

    regions.push(Region { before: old_piece, after: new_piece })
    rest.before.start = old_piece.end
    rest.after.start = new_piece.end
  }

  regions.push(rest)
  regions
}

fn sentences_to_match(
  text: [Letter],
  within: Span,
  scales: Scales,
  matching: Matching,
) -> List<Span> {
  found = sentences.to_match(text, within, scales)
  if matching is :by_words { return found }

  // A figure that begins a sentence leaves a space, which has to be matched along with it.
  found.map(it => Span { ..it, start: max(prose.before_space(text, it.start), within.start) })
}

fn rows_to_pair(text: [Letter], matching: Matching) -> List<Sentence> {
  match matching {
    :by_words => []
    :by_rows => own_words.by_sentence(text).filter(sentence => not sentence.own.is_empty())
  }
}

// Cuts a region around each row whose own words are unchanged. Returns none if there are none.
fn row_by_row(within: Region, old_rows: [Sentence], new_rows: [Sentence]) -> List<Region>? {
  (from, to) = (rows_in(old_rows, within.before), rows_in(new_rows, within.after))
  changes = diff.items(from.map(row => row.own_spellings()), to.map(row => row.own_spellings()))
  if not changes.any(change => change is :same(_, _)) { return none }
  cut(within, from.map(row => row.span), to.map(row => row.span), changes)
}

fn rows_in(rows: [Sentence], span: Span) -> [Sentence] {
  rest = rows[rows.partition_point(row => row.span.start < span.start)..]
  rest[..rest.partition_point(row => row.span.end <= span.end)]
}

// The sentences that were removed in one place and added in another.
fn moved_sentences(before: [Letter], after: [Letter], regions: [Region]) -> Set<List<Letter>> {
  removed = Set.of(regions.flat_map(region => sentences.letters_to_match(before, region.before)))
  removed.intersection(
    Set.of(regions.flat_map(region => sentences.letters_to_match(after, region.after)))
  )
}

fn has_any(text: [Letter], span: Span, wanted: Set<List<Letter>>) -> Bool {
  not wanted.is_empty() and sentences.to_match(text, span).any(it => wanted.has(it.of(text)))
}

// The first word that an edit removes, and the first that it puts there instead.
data Renaming { from: List<Letter>, to: List<Letter> }

fn Renaming.reversed(self) -> Renaming { Renaming { from: @to, to: @from } }

fn renamings_in(before: [Letter], after: [Letter], regions: [Region]) -> List<Renaming> {
  regions.filter_map(region => {
    (removed, added) =
      (prose.word_tokens(region.before.of(before)), prose.word_tokens(region.after.of(after)))
    renaming = Renaming { from: try removed.first(), to: try added.first() }
    if renaming.from == renaming.to { none } else { renaming }
  })
}

// Keeps the white space that both sides begin or end with.
pub fn edit_of(before: [Letter], after: [Letter], region: Region) -> Edit {
  var start = region.before.start, end = region.before.end, added = region.after.of(after)
  while start < end and added.first() == before[start] and before[start].char.is_space() {
    start += 1
    added = added[1..]
  }

  while start < end and added.last() == before[end - 1] and before[end - 1].char.is_space() {
    end -= 1
    added = added[..added.size - 1]
  }

  Edit { start, end, added: copy added }
}

// Matching takes the first line breaks that it finds. So a line that is added above a blank one
// looks typed on that, with its line break added further down, and a deleted line is split in the
// same way. This joins the two edits, so that neither is merged with a change below the blank
// lines.
fn with_line_breaks(text: [Letter], take changes: List<Edit>) -> List<Edit> {
  var found = List<Edit>()
  for change in take changes {
    if found.last() is some(last) and slid_together(text, last, change) is some(both) {
      found[found.size - 1] = both
    } else {
      found.push(change)
    }
  }

  found
}

fn slid_together(text: [Letter], first: Edit, second: Edit) -> Edit? {
  breaks = text[first.end..second.start]
  if breaks.is_empty() or not breaks.all(letter => letter.char is '\r' | '\n') { return none }
  if not prose.starts_line(text, first.start) { return none }

  if first.start == first.end and second.start == second.end {
    added = breaks + second.added
    if added[second.added.size..] != breaks { return none }
    return Edit { ..first, added: first.added + added[..second.added.size] }
  }

  end = second.end - breaks.size
  if not first.added.is_empty() or not second.added.is_empty() { return none }
  if text[end..second.end] == breaks { Edit { ..first, end } } else { none }
}
