// Finds the lines of passages that a note quotes. A line from within a longer passage is pasted
// without the mark that names its readers, so it has to be looked up in the circular.
import unicode
import ./letters { Letter, Readers, Teams, in_both, in_either, max_teams, spelling, team_at }
import ./markup { Passage }
import ./prose

// Part of a note. Like every other place in one, it's counted in bytes.
data ByteRange { start: Size, end: Size }

// The maps' keys are lines that the note has, without the space around them.
pub type Quotes {
  pub readonly written: Text,
  tails: List<ByteRange>,  // from each character to its line's end, sorted
  in_passages: Map<Text, Readers> = Map(),  // who could read it in every passage that has had it
  present: Map<Text, Readers> = Map(),  // who may now read it somewhere, as a line
  public: Text = "",  // all that everyone may now read
  of_teams: List<Text> = List.filled(max_teams, ""),  // the same for each seat
}

pub fn Quotes.new(written: Str) -> Quotes {
  var tails = List<ByteRange>(), end: Size = 0
  for line in written.split_inclusive('\n') {
    for (at, _) in unicode.char_indices(line) {
      tails.push(ByteRange { start: end + at, end: end + line.size })
    }

    end += line.size
  }

  tails.sort_by(tail => written[tail.start..tail.end])
  Quotes { written, tails }
}

pub fn Quotes.add_passage(edit self, passage: Passage) {
  for line in @quoted_lines(passage.wording) {
    edit readers = @in_passages.get_or_insert(line, passage.readers)
    readers = in_both(readers, passage.readers)
  }
}

// Adds a text that its readers may still read.
pub fn Quotes.add_present(edit self, text: [Letter]) {
  runs = text.chunks_by(letter => letter.readers).map(run => (run[0].readers, spelling(run)))
  for (readers, wording) in runs {
    if readers is :only(_) { @add_passage(Passage { readers, wording }) }
    for line in @quoted_lines(wording) {
      edit known = @present.get_or_insert(line, readers)
      known = in_either(known, readers)
    }
  }

  @public += reading(runs, readers => readers is :everyone)
  for seat in 0..max_teams {
    @of_teams[seat] += reading(runs, readers => readers.include_any(team_at(seat)))
  }
}

// A wording may run on through a mark, or end at one. So this has the runs both joined and apart.
fn reading(runs: [(Readers, Text)], is_shown: fn(Readers) -> Bool) -> Text {
  shown = runs.filter_map(run => if is_shown(run.0) { run.1[..] } else { none })
  "{shown.join("")}\n{shown.join("\n")}\n"
}

fn Quotes.quoted_lines(self, wording: Str) -> List<Text> {
  wording.split('\n').filter_map(line => {
    if line.is_blank() or @tails_with(line.trim()).is_empty() { none } else { line.trim() }
  })
}

fn Quotes.tails_with(self, beginning: Str) -> [ByteRange] {
  rest = @tails[@tails.partition_point(tail => @written[tail.start..tail.end] < beginning)..]
  rest[..rest.partition_point(tail => @written[tail.start..tail.end].starts_with(beginning))]
}

// One use of a passage's line, and who may be shown that line.
data Quote { range: ByteRange, readers: Readers }

// Returns who may read each character of the note.
pub fn Quotes.readers(self) -> List<Readers> {
  var by_byte = List.filled(@written.size, Readers.everyone), all = List<Quote>()
  var by_wording = Map<Text, Readers>()
  for line, throughout in @in_passages {
    readers = in_either(@present.get(line) else throughout, @phrase_readers(line))
    ranges = @tails_with(line).map(tail => ByteRange { ..tail, end: tail.start + line.size })
    all.extend(ranges.map(range => Quote { range, readers }))
    if not is_phrase(line) { continue }

    // A hidden "5 posts" mustn't take part of a "25 posts" from those who can read that.
    for range in ranges {
      whole = widened_to_words(@written, range)
      others = by_wording.get_or_insert_by(whole, () => @phrase_readers(whole))
      restrict(edit by_byte, range, in_either(readers, others))
    }
  }

  all.sort_by(quote => quote.range.start)
  var start: Size = 0
  for line in @written.split_inclusive('\n') {
    end = start + line.cut_text("{markup.closing}").0.size
    @restrict_line(edit by_byte, ByteRange { start, end }, all)
    start += line.size
  }

  unicode.char_indices(@written).map(((at, _)) => by_byte[at])
}

// A line of a review, as far as any closing mark, may be several lines of passages that the save
// has run together. Each is then left out, however short it is. The white space is left out only
// if they all are.
fn Quotes.restrict_line(self, edit by_byte: List<Readers>, line: ByteRange, all: [Quote]) {
  pieces = pieces_of(@written, line, all)
  if pieces.is_empty() { return }

  wording = @written[line.start..line.end].trim()
  of_whole = in_either(@present.get(wording) else nobody, @phrase_readers(wording))
  var of_any = of_whole
  for piece in pieces {
    restrict(edit by_byte, piece.range, in_either(piece.readers, of_whole))
    of_any = in_either(of_any, piece.readers)
  }

  restrict(edit by_byte, line, of_any)
}

// Returns the quotes that are part of any way to make up the whole line, apart from white space.
// `all` is in the order of their starts.
fn pieces_of(written: Str, line: ByteRange, all: [Quote]) -> List<Quote> {
  var reached = Set.of([past_space(written, line.start, line)]), begun = List<Quote>()
  for quote in all[all.partition_point(it => it.range.start < line.start)..] {
    if quote.range.end > line.end { break }
    if not reached.has(quote.range.start) { continue }
    _ = reached.add(past_space(written, quote.range.end, line))
    begun.push(quote)
  }

  var finishes = Set.of([line.end]), pieces = List<Quote>()
  for _, quote in reverse begun {
    if not finishes.has(past_space(written, quote.range.end, line)) { continue }
    _ = finishes.add(quote.range.start)
    pieces.push(quote)
  }

  pieces
}

fn past_space(written: Str, at: Size, line: ByteRange) -> Size {
  line.end - written[at..line.end].trim_start().size
}

fn restrict(edit by_byte: List<Readers>, range: ByteRange, allowed: Readers) {
  for edit readers in by_byte[range.start..range.end] { readers = in_both(readers, allowed) }
}

const nobody = Readers.only(0)

// Who may now read a wording of two words or more, even within a line. One word can turn up by
// chance, so that doesn't count.
fn Quotes.phrase_readers(self, wording: Str) -> Readers {
  if not is_phrase(wording) { return nobody }
  if has_whole(@public, wording) { return :everyone }

  var teams: Teams = 0
  for seat in 0..max_teams {
    if has_whole(@of_teams[seat], wording) { teams |= team_at(seat) }
  }

  :only(teams)
}

fn is_phrase(wording: Str) -> Bool {
  wording.char_list().chunks_by(is_in_word).count(run => is_in_word(run[0])) >= 2
}

// Whether the text has this wording, with no word cut short at either end.
fn has_whole(text: Str, wording: Str) -> Bool {
  var from: Size = 0
  while text.bytes[from..].find_bytes(wording) is some(offset) {
    start = from + offset
    if not splits_word(text, start) and not splits_word(text, start + wording.size) { return true }
    from = start + 1
  }

  false
}

fn widened_to_words(text: Str, part: ByteRange) -> Str {
  var start = part.start, end = part.end
  while not text.is_boundary(start) or splits_word(text, start) { start -= 1 }
  while not text.is_boundary(end) or splits_word(text, end) { end += 1 }
  text[start..end]
}

fn splits_word(text: Str, at: Size) -> Bool {
  text[..at].last_bytes(4).char_list().last() is some(before)
    and text[at..].first_bytes(4).char_list().first() is some(after)
    and is_in_word(before)
    and is_in_word(after)
}

fn is_in_word(char: Char) -> Bool { prose.is_in_word(Letter { char }) }
