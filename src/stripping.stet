// Finds the sentences that one side of a merge strips of half or more of their own words, while the
// other side changes them. Merged, that change could be about something that its writer never saw.
import ./align { Edit }
import ./copying
import ./letters { Letter }
import ./numbering { Scales }
import ./own_words { Sentence }
import ./prose { Span }
import ./rewording { Rewording }
import ./weave

// Returns where each such sentence's first own word is, in order. Judging takes hundreds of bytes a
// letter, so this goes a block of lines at a time, and skips those that only one side has edited.
pub fn clashes(
  base: [Letter],
  yours: [Edit],
  theirs: [Edit],
  block_size: Size = 10_000,
) -> List<Size> {
  // That a longer text is judged as if it were one block is only tested.
  claim if base.size <= block_size and result.is_empty() {
    not has_clash(base, align.without(yours, theirs), align.without(theirs, yours))
  }

  (only_yours, only_theirs) = (align.without(yours, theirs), align.without(theirs, yours))
  scales = Scales(base)
  var found = List<Size>(), start: Size = 0
  for end in 1..=base.size {
    invariant if base.size <= block_size { start == 0 and found.is_empty() }

    if end < base.size {
      if end - start < block_size or not prose.starts_line(base, end) { continue }
      if joins_at(only_yours, end) or joins_at(only_theirs, end) { continue }
    }

    block = Span { start, end }
    start = end
    (your_part, their_part) =
      (edits_in(base, block, only_yours), edits_in(base, block, only_theirs))
    if your_part.is_empty() or their_part.is_empty() or not has_words(base, scales, block) {
      continue
    }

    part = with_neighbors(base, scales, block)
    in_part = clashes_in(
      part.of(base),
      counted_from(part.start, your_part),
      counted_from(part.start, their_part),
    )
    found.extend(in_part.map(at => part.start + at))
  }

  found
}

// Whether either side changes a sentence, at a place where the other has stripped it. Each is given
// only the edits that the other didn't make.
pub spec fn has_clash(base: [Letter], yours: [Edit], theirs: [Edit]) -> Bool {
  if base.is_empty() or yours.is_empty() or theirs.is_empty() { return false }
  (original, you, they) = (Bodies(base), Side(base, yours), Side(base, theirs))
  any sentence in own_words.by_sentence(base) {
    not sentence.own.is_empty()
      and (is_stripped_at(base, theirs, sentence, you.edited.changes(original, sentence))
        or is_stripped_at(base, yours, sentence, they.edited.changes(original, sentence)))
  }
}

// Whether these edits strip the sentence around any of the gaps.
spec fn is_stripped_at(base: [Letter], edits: [Edit], sentence: Sentence, gaps: [Size]) -> Bool {
  any gap in gaps {
    nearest = nearest_inside(base, sentence, gap)
    align.places(base.size, edits).get(nearest) is some(new_gap)
      and rewording.is_stripped(weave.weave(base, :custodian, edits), nearest, new_gap)
  }
}

// The same for the sentences that the first side changes and copies, and the other changes too.
// Each is given only the edits that the other didn't make.
pub fn copy_clashes(base: [Letter], copier: [Edit], others: [Edit]) -> List<Size> {
  if copier.is_empty() or others.is_empty() { return [] }
  originals = copying.originals(base, copier)
  if originals.is_empty() { return [] }

  (original, edited) = (Bodies(base), Edited(base, others))
  originals
    .filter(sentence => not edited.changes(original, sentence).is_empty())
    .map(sentence => sentence.own[0].span.start)
}

// Whether an edit removes the line break before this line.
fn joins_at(edits: [Edit], line_start: Size) -> Bool {
  edits.get(edits.partition_point(change => change.end < line_start)) is some(change)
    and change.start < line_start
}

// The edits that begin in these lines. An edit at the very end of the text goes with its last line.
fn edits_in(text: [Letter], lines: Span, edits: [Edit]) -> [Edit] {
  claim if lines.start == 0 and lines.end == text.size { result == edits }

  rest = edits[edits.partition_point(change => change.start < lines.start)..]
  rest[..rest.partition_point(change => change.start < lines.end or lines.end == text.size)]
}

fn counted_from(origin: Size, edits: [Edit]) -> List<Edit> {
  claim if origin == 0 { result == edits }

  edits.map(change => Edit { ..change, start: change.start - origin, end: change.end - origin })
}

// A scale's row has a word, though on its own it would look like an empty paragraph.
fn has_words(text: [Letter], scales: Scales, lines: Span) -> Bool {
  scales.has_row_in(lines) or not own_words.by_sentence(lines.of(text)).is_empty()
}

// Adds lines on each side, as far as the neighboring sentences that own words depend on.
fn with_neighbors(text: [Letter], scales: Scales, lines: Span) -> Span {
  claim if lines.start == 0 and lines.end == text.size { result == lines }

  var start = lines.start, end = lines.end
  while start > 0 {
    above = prose.line_around(text, start - 1)
    start = above.start
    if has_words(text, scales, above) { break }
  }

  while end < text.size {
    below = prose.line_around(text, end)
    end = below.end
    if has_words(text, scales, below) { break }
  }

  Span { start, end }
}

fn clashes_in(base: [Letter], yours: [Edit], theirs: [Edit]) -> List<Size> {
  claim if not base.is_empty() and not yours.is_empty() and not theirs.is_empty() {
    result.is_empty() != has_clash(base, yours, theirs)
  }

  (original, you, they) = (Bodies(base), Side(base, yours), Side(base, theirs))
  var found = List<Size>()
  all = own_words.by_sentence(base)
  for done, sentence in all {
    invariant found.is_empty() == every i in 0..done {
      all[i].own.is_empty()
        or not (is_stripped_at(base, theirs, all[i], you.edited.changes(original, all[i]))
          or is_stripped_at(base, yours, all[i], they.edited.changes(original, all[i])))
    }

    first = sentence.own.first() else continue
    (your_gaps, their_gaps) =
      (you.edited.changes(original, sentence), they.edited.changes(original, sentence))
    (they_strip, you_strip) =
      (they.strips_any(base, sentence, your_gaps), you.strips_any(base, sentence, their_gaps))
    prove they_strip == is_stripped_at(base, theirs, sentence, your_gaps)
    prove you_strip == is_stripped_at(base, yours, sentence, their_gaps)
    if they_strip or you_strip { found.push(first.span.start) }
  }

  found
}

// The edits that just one side made, and what they alone would do to the base.
type Edited { edits: List<Edit>, places: List<Size>, bodies: Bodies }

fn Edited.new(base: [Letter], edits: [Edit]) -> Edited {
  claim result.places == align.places(base.size, edits)

  Edited {
    places: align.places(base.size, edits),
    bodies: Bodies(align.applied(base, edits)),
    edits: copy edits,
  }
}

type Side { edited: Edited, rewording: Rewording }

fn Side.new(base: [Letter], edits: [Edit]) -> Side {
  claim result.edited.places == align.places(base.size, edits)
  claim every gap: Size {
    every new_gap: Size {
      result.rewording.has_no_home(gap, new_gap)
        == rewording.is_stripped(weave.weave(base, :custodian, edits), gap, new_gap)
    }
  }

  Side { edited: Edited(base, edits), rewording: Rewording(weave.weave(base, :custodian, edits)) }
}

// The other side's change is judged as a figure would be, if it were hidden at the same place.
fn Side.strips_any(self, base: [Letter], sentence: Sentence, gaps: [Size]) -> Bool {
  claim result == any gap in gaps {
    nearest = nearest_inside(base, sentence, gap)
    @edited.places.get(nearest) is some(new_gap) and @rewording.has_no_home(nearest, new_gap)
  }

  inside = rewording.gaps_inside(base, sentence)
  gaps.any(gap => {
    nearest = gap.clamp(inside.start, inside.end - 1)
    @rewording.strands(nearest, @edited.places[nearest])
  })
}

spec fn nearest_inside(base: [Letter], sentence: Sentence, gap: Size) -> Size {
  inside = rewording.gaps_inside(base, sentence)
  max(inside.start, min(gap, inside.end - 1))
}

// Returns where each edit to the sentence begins. An edit at its edge may only add a line or a
// sentence beside it, so there are none if the sentence reads as it did.
fn Edited.changes(self, original: Bodies, sentence: Sentence) -> List<Size> {
  anchor = sentence.own[0].span.start
  if reads_the_same(original, anchor, @bodies, @places[anchor]) { return [] }

  Span { start, end } = sentence.span
  last_gap = if prose.starts_line(original.text, end) { end - 1 } else { end }
  rest = @edits[@edits.partition_point(change => change.end < start)..]
  rest[..rest.partition_point(change => change.start <= last_gap)].map(change => change.start)
}

// A sentence or a line, without its paragraph number or line break. `wording` is also without the
// space around it.
data Body { span: Span, wording: Span }

type Bodies { text: List<Letter>, sentences: List<Body>, lines: List<Body> }

fn Bodies.new(take text: List<Letter>) -> Bodies {
  scales = Scales(text)
  Bodies {
    sentences: bodies_of(text, scales, prose.starts_sentence_ignoring_leaders),
    lines: bodies_of(text, scales, prose.starts_line),
    text,
  }
}

// Returns the sentence and the line that a word is in.
fn Bodies.around(self, at: Size) -> (Body, Body)? {
  sentence = try @sentences.get(@sentences.partition_point(body => body.span.end <= at))
  (sentence, try @lines.get(@lines.partition_point(body => body.span.end <= at)))
}

fn Bodies.ends_with_stop(self, line: Body) -> Bool {
  line.wording.start < line.wording.end and prose.is_final_stop(@text, line.wording.end - 1)
}

fn reads_the_same(before: Bodies, old_at: Size, after: Bodies, new_at: Size) -> Bool {
  (old_sentence, old_line) = before.around(old_at) else panic("an own word is in no sentence")
  (new_sentence, new_line) = after.around(new_at) else return false
  if old_sentence.wording.of(before.text) != new_sentence.wording.of(after.text) { return false }
  if old_sentence.wording != old_line.wording { return true }

  // It has a line to itself. So all that is added to that line is inside it, even a figure after
  // "p.a.", except for whole sentences beside a whole sentence.
  old_line.span.of(before.text) == new_line.span.of(after.text)
    or (before.ends_with_stop(old_line) and after.ends_with_stop(new_line))
}

fn bodies_of(text: [Letter], scales: Scales, starts: fn([Letter], Size) -> Bool) -> List<Body> {
  prose.pieces(text, prose.whole(text), starts).map(piece => {
    var span = scales.without_number(text, piece)
    while span.start < span.end and text[span.end - 1].char is '\r' | '\n' { span.end -= 1 }
    Body { span, wording: prose.trimmed(text, span) }
  })
}
