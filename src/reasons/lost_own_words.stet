// Notices a sentence that is stripped of half or more of its own words. A hidden figure in it, or
// the other side's change in a merge, could then be about something that its writer never saw.
import ../align { Edit }
import ../letters { Letter }
import ../new_copy { NewCopy }
import ../numbering { Scales }
import ../own_words { Sentence }
import ../prose { Span }
import ../rewording { Rewording }
import ../sentences
import ../sides { Bodies, Side }
import ../survey { Survey }
import ../weave { Site }

pub fn stranded(survey: Survey) -> List<Site> {
  claim if result.is_empty() {
    every site in survey.sites {
      not rewording.is_stripped(survey.before, survey.after, site.gap, site.new_gap)
    }
  }

  reworded = Rewording(survey.before, survey.after)
  survey.sites.filter(site => reworded.strands(site.gap, site.new_gap))
}

// Returns the first own word of each sentence that one side strips and the other changes, in order.
// Judging takes hundreds of bytes a letter, so this goes a block of lines at a time, and skips
// those that only one side has edited.
pub fn clashes(
  base: [Letter],
  yours: [Edit],
  theirs: [Edit],
  block_size: Size = 10_000,
) -> List<Size> {
  // That a longer text is judged as if it were one block is only tested.
  claim if base.size <= block_size and result.is_empty() { not has_clash(base, yours, theirs) }

  scales = Scales(base)
  var found = List<Size>(), start: Size = 0
  for end in 1..=base.size {
    invariant if base.size <= block_size { start == 0 and found.is_empty() }

    if end < base.size {
      if end - start < block_size or not prose.starts_line(base, end) { continue }
      if joins_at(yours, end) or joins_at(theirs, end) { continue }
    }

    block = Span { start, end }
    start = end
    (your_part, their_part) = (edits_in(base, block, yours), edits_in(base, block, theirs))
    if your_part.is_empty() or their_part.is_empty() or not has_words(base, scales, block) {
      continue
    }

    part = with_neighbors(base, scales, block)
    in_part = clashes_in(
      part.of(base),
      counted_from(part.start, your_part),
      counted_from(part.start, their_part),
    )
    found.extend(in_part.map(at => part.start + at))
  }

  found
}

// Whether either side changes a sentence, at a place where the other has stripped it.
pub spec fn has_clash(base: [Letter], yours: [Edit], theirs: [Edit]) -> Bool {
  if base.is_empty() or yours.is_empty() or theirs.is_empty() { return false }
  (original, you, they) = (Bodies(base), Side(base, yours), Side(base, theirs))
  any sentence in own_words.by_sentence(base) {
    not sentence.own.is_empty()
      and (is_stripped_at(base, they.after, sentence, you.changes(base, original, sentence))
        or is_stripped_at(base, you.after, sentence, they.changes(base, original, sentence)))
  }
}

// Whether this new copy strips the sentence around any of the gaps.
spec fn is_stripped_at(base: [Letter], after: NewCopy, sentence: Sentence, gaps: [Size]) -> Bool {
  any gap in gaps {
    nearest = nearest_inside(base, sentence, gap)
    after.places.get(nearest) is some(new_gap)
      and rewording.is_stripped(base, after, nearest, new_gap)
  }
}

// Whether an edit removes the line break before this line.
fn joins_at(edits: [Edit], line_start: Size) -> Bool {
  edits.get(edits.partition_point(change => change.end < line_start)) is some(change)
    and change.start < line_start
}

// The edits that begin in these lines. An edit at the very end of the text goes with its last line.
fn edits_in(text: [Letter], lines: Span, edits: [Edit]) -> [Edit] {
  claim if lines.start == 0 and lines.end == text.size { result == edits }

  rest = edits[edits.partition_point(change => change.start < lines.start)..]
  rest[..rest.partition_point(change => change.start < lines.end or lines.end == text.size)]
}

fn counted_from(origin: Size, edits: [Edit]) -> List<Edit> {
  claim if origin == 0 { result == edits }

  edits.map(change => Edit { ..change, start: change.start - origin, end: change.end - origin })
}

// A scale's row has a word, though on its own it would look like an empty paragraph.
fn has_words(text: [Letter], scales: Scales, lines: Span) -> Bool {
  scales.has_row_in(lines) or not sentences.with_words(lines.of(text)).is_empty()
}

// Adds lines on each side, as far as the neighboring sentences that own words depend on.
fn with_neighbors(text: [Letter], scales: Scales, lines: Span) -> Span {
  claim if lines.start == 0 and lines.end == text.size { result == lines }

  var start = lines.start, end = lines.end
  while start > 0 {
    above = prose.line_around(text, start - 1)
    start = above.start
    if has_words(text, scales, above) { break }
  }

  while end < text.size {
    below = prose.line_around(text, end)
    end = below.end
    if has_words(text, scales, below) { break }
  }

  Span { start, end }
}

fn clashes_in(base: [Letter], yours: [Edit], theirs: [Edit]) -> List<Size> {
  claim if not base.is_empty() and not yours.is_empty() and not theirs.is_empty() {
    result.is_empty() != has_clash(base, yours, theirs)
  }

  (original, you, they) = (Bodies(base), Side(base, yours), Side(base, theirs))
  (your_rewording, their_rewording) = (Rewording(base, you.after), Rewording(base, they.after))
  var found = List<Size>()
  all = own_words.by_sentence(base)
  for done, sentence in all {
    invariant found.is_empty() == every i in 0..done {
      all[i].own.is_empty()
        or not (is_stripped_at(base, they.after, all[i], you.changes(base, original, all[i]))
          or is_stripped_at(base, you.after, all[i], they.changes(base, original, all[i])))
    }

    first = sentence.own.first() else continue
    (your_gaps, their_gaps) =
      (you.changes(base, original, sentence), they.changes(base, original, sentence))
    they_strip = strips_any(base, they.after, their_rewording, sentence, your_gaps)
    you_strip = strips_any(base, you.after, your_rewording, sentence, their_gaps)
    prove they_strip == is_stripped_at(base, they.after, sentence, your_gaps)
    prove you_strip == is_stripped_at(base, you.after, sentence, their_gaps)
    if they_strip or you_strip { found.push(first.span.start) }
  }

  found
}

// The other side's change is judged as a figure would be, if it were hidden at the same place.
fn strips_any(
  base: [Letter],
  after: NewCopy,
  reworded: Rewording,
  sentence: Sentence,
  gaps: [Size],
) -> Bool {
  claim result == any gap in gaps {
    nearest = nearest_inside(base, sentence, gap)
    after.places.get(nearest) is some(new_gap) and reworded.has_no_home(nearest, new_gap)
  }

  inside = rewording.gaps_inside(base, sentence)
  gaps.any(gap => {
    nearest = gap.clamp(inside.start, inside.end - 1)
    reworded.strands(nearest, after.places[nearest])
  })
}

spec fn nearest_inside(base: [Letter], sentence: Sentence, gap: Size) -> Size {
  inside = rewording.gaps_inside(base, sentence)
  max(inside.start, min(gap, inside.end - 1))
}
