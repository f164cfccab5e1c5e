// Finds the sentences that one side of a merge strips of half or more of their own words, while the
// other side changes them. Merged, that change could be about something that its writer never saw.
import ./align { Edit }
import ./letters { Letter }
import ./own_words { Sentence }
import ./prose { Span }
import ./rewording { Rewording }
import ./weave

// Returns where each such sentence's first own word is, in order. Judging takes hundreds of bytes a
// letter, so this goes a block of lines at a time, and skips those that only one side has edited.
pub fn clashes(
  base: [Letter],
  yours: [Edit],
  theirs: [Edit],
  block_size: Size = 10_000,
) -> List<Size> {
  (only_yours, only_theirs) = (align.without(yours, theirs), align.without(theirs, yours))
  var found = List<Size>(), start: Size = 0
  for end in 1..=base.size {
    if end < base.size {
      if end - start < block_size or not prose.starts_line(base, end) { continue }
      if joins_at(only_yours, end) or joins_at(only_theirs, end) { continue }
    }

    block = Span { start, end }
    start = end
    (your_part, their_part) =
      (edits_in(base, block, only_yours), edits_in(base, block, only_theirs))
    if your_part.is_empty() or their_part.is_empty() or not has_words(block.of(base)) { continue }

    part = with_neighbors(base, block)
    in_part = clashes_in(
      part.of(base),
      counted_from(part.start, your_part),
      counted_from(part.start, their_part),
    )
    found.extend(in_part.map(at => part.start + at))
  }

  found
}

// Whether an edit removes the line break before this line.
fn joins_at(edits: [Edit], line_start: Size) -> Bool {
  edits.get(edits.partition_point(change => change.end < line_start)) is some(change)
    and change.start < line_start
}

// The edits that begin in these lines. An edit at the very end of the text goes with its last line.
fn edits_in(text: [Letter], lines: Span, edits: [Edit]) -> [Edit] {
  rest = edits[edits.partition_point(change => change.start < lines.start)..]
  rest[..rest.partition_point(change => change.start < lines.end or lines.end == text.size)]
}

fn counted_from(origin: Size, edits: [Edit]) -> List<Edit> {
  edits.map(change => Edit { ..change, start: change.start - origin, end: change.end - origin })
}

fn has_words(text: [Letter]) -> Bool { not own_words.sentences(text).is_empty() }

// Adds lines on each side, as far as the neighboring sentences that own words depend on.
fn with_neighbors(text: [Letter], lines: Span) -> Span {
  var start = lines.start, end = lines.end
  while start > 0 {
    line_end = start
    start -= 1
    while not prose.starts_line(text, start) { start -= 1 }
    if has_words(text[start..line_end]) { break }
  }

  while end < text.size {
    line_start = end
    end += 1
    while end < text.size and not prose.starts_line(text, end) { end += 1 }
    if has_words(text[line_start..end]) { break }
  }

  Span { start, end }
}

fn clashes_in(base: [Letter], take yours: List<Edit>, take theirs: List<Edit>) -> List<Size> {
  (original, you, they) = (Layout(base), Side(base, yours), Side(base, theirs))
  own_words.sentences(base).filter_map(sentence => {
    anchor = (try sentence.own.first()).span.start
    gaps = rewording.gaps_inside(base, sentence)
    is_clash = you.changes(original, sentence).any(gap => they.strips_at(gap, gaps))
      or they.changes(original, sentence).any(gap => you.strips_at(gap, gaps))
    if is_clash { anchor } else { none }
  })
}

// The edits that just one side made, and what they alone would do to the base.
type Side { edits: List<Edit>, places: List<Size>, layout: Layout, rewording: Rewording }

fn Side.new(base: [Letter], take edits: List<Edit>) -> Side {
  Side {
    places: align.places(base.size, edits),
    layout: Layout(align.applied(base, edits)),
    rewording: Rewording(weave.weave(base, :custodian, edits)),
    edits,
  }
}

// The other side's change is judged as a figure would be, if it were hidden at the same place.
fn Side.strips_at(self, gap: Size, inside: Span) -> Bool {
  nearest = gap.clamp(inside.start, inside.end - 1)
  @rewording.strands(nearest, @places[nearest])
}

// Returns where each edit to the sentence begins. An edit at its edge may only add a line or a
// sentence beside it, so there are none if the sentence reads as it did.
fn Side.changes(self, original: Layout, sentence: Sentence) -> List<Size> {
  anchor = sentence.own[0].span.start
  if reads_the_same(original, anchor, @layout, @places[anchor]) { return [] }

  Span { start, end } = sentence.span
  last_gap = if prose.starts_line(original.text, end) { end - 1 } else { end }
  rest = @edits[@edits.partition_point(change => change.end < start)..]
  rest[..rest.partition_point(change => change.start <= last_gap)].map(change => change.start)
}

// A sentence or a line, without its paragraph number or line break. `wording` is also without the
// space around it.
data Unit { span: Span, wording: Span }

type Layout { text: List<Letter>, sentences: List<Unit>, lines: List<Unit> }

fn Layout.new(take text: List<Letter>) -> Layout {
  Layout {
    sentences: units(text, own_words.starts_sentence),
    lines: units(text, prose.starts_line),
    text,
  }
}

// Returns the sentence and the line that a word is in.
fn Layout.around(self, at: Size) -> (Unit, Unit)? {
  sentence = try @sentences.get(@sentences.partition_point(unit => unit.span.end <= at))
  (sentence, try @lines.get(@lines.partition_point(unit => unit.span.end <= at)))
}

fn Layout.ends_with_stop(self, line: Unit) -> Bool {
  line.wording.start < line.wording.end and own_words.is_final_stop(@text, line.wording.end - 1)
}

fn reads_the_same(before: Layout, old_at: Size, after: Layout, new_at: Size) -> Bool {
  (old_sentence, old_line) = before.around(old_at) else panic("an own word is in no sentence")
  (new_sentence, new_line) = after.around(new_at) else return false
  if old_sentence.wording.of(before.text) != new_sentence.wording.of(after.text) { return false }
  if old_sentence.wording != old_line.wording { return true }

  // It has a line to itself. So all that is added to that line is inside it, even a figure after
  // "p.a.", except for whole sentences beside a whole sentence.
  old_line.span.of(before.text) == new_line.span.of(after.text)
    or (before.ends_with_stop(old_line) and after.ends_with_stop(new_line))
}

fn units(text: [Letter], starts_unit: fn([Letter], Size) -> Bool) -> List<Unit> {
  var found = List<Unit>(), start: Size = 0
  for end in 1..=text.size {
    if end < text.size and not starts_unit(text, end) { continue }
    var span = own_words.without_number(text, Span { start, end })
    while span.start < span.end and text[span.end - 1].char is '\r' | '\n' { span.end -= 1 }
    found.push(Unit { span, wording: prose.trimmed(text, span) })
    start = end
  }

  found
}
