// Combines an editor's changes with those that were saved since they downloaded their copy.
//
// All three texts are copies for the editor's own role, so nothing here can depend on what is
// hidden from them, and an edit that they can't see never conflicts with theirs.
import json { Json }
import ./align { Edit, Matching }
import ./reasons/lost_cell
import ./letters { Letter }
import ./new_copy { NewCopy }
import ./prose { Span }
import ./sentences
import ./reasons/lost_own_words

// Where two changes clash, by their lines in the text that was sent and in the current one.
pub data Conflict is Json { your_line: Int, current_line: Int }

// `overlaps` lists every conflict, if any is between edits that overlap or touch, or add the same
// sentence. With `strips`, all are in sentences that one side has stripped of their own words or
// copied, or in rows that it has taken a cell from.
pub type Merge = merged(List<Letter>) | overlaps(List<Conflict>) | strips(List<Conflict>)

pub fn merge(base: [Letter], sent: [Letter], current: [Letter]) -> Merge {
  // If nobody else has changed the editor's copy, there's no conflict.
  claim if current == base { result is :merged(text) and text == sent }

  // Otherwise a merged text has every edit of both sides, by one way of matching or the other.
  claim if current != base and result is :merged(text) {
    keeps_both(
      text,
      base,
      align.edits(base, sent, :by_words),
      align.edits(base, current, :by_words),
    )
      or keeps_both(
        text,
        base,
        align.edits(base, sent, :by_rows),
        align.edits(base, current, :by_rows),
      )
  }

  if current == base { return :merged(copy sent) }

  // Matching by words can pair a row's words with its neighbor's, so that a label which was left
  // alone seems to be gone. As with holding, matching by rows never clears anything else.
  by_words = merge_by(:by_words, base, sent, current)
  if by_words is not :strips(_) { return by_words }
  by_rows = merge_by(:by_rows, base, sent, current)
  if by_rows is :merged(_) { by_rows } else { by_words }
}

// Whether `text` is the base with all the edits of both sides, and no others. Each is made whole,
// and neither side's runs into the other's, or into a sentence that the other has stripped.
spec fn keeps_both(text: [Letter], base: [Letter], yours: [Edit], theirs: [Edit]) -> Bool {
  lost_own_words.clashes(base, yours, theirs).is_empty() and any all: List<Authored> {
    edits_by(all, :you) == yours
      and edits_by(all, :them) == theirs
      and align.in_order(all.map(it => it.made))
      and sides_are_apart(all)
      and undoes_no_removal(all, base, yours, theirs)
      and text == align.edited(base, all.map(it => it.made), base.size)
  }
}

fn merge_by(matching: Matching, base: [Letter], sent: [Letter], current: [Letter]) -> Merge {
  claim if result is :merged(text) {
    keeps_both(text, base, align.edits(base, sent, matching), align.edits(base, current, matching))
  }

  (yours, theirs) = (align.edits(base, sent, matching), align.edits(base, current, matching))
  Combined { changes, overlaps } = combine(base, yours, theirs)
  (only_yours, only_theirs) = (align.without(yours, theirs), align.without(theirs, yours))
  var stripped = lost_own_words.clashes(base, yours, theirs)
  stripped.extend(in_doubt(base, only_yours, only_theirs))
  stripped.extend(in_doubt(base, only_theirs, only_yours))
  stripped.sort()
  if overlaps.is_empty() and stripped.is_empty() {
    text = align.applied(base, changes.map(it => it.made))
    doubles = doubled(text, sent, current)
    return if doubles.is_empty() { :merged(text) } else { :overlaps(doubles) }
  }

  (your_lines, their_lines) = (lines_of(base, yours), lines_of(base, theirs))
  var conflicts =
    overlaps.map(((i, j)) => Conflict { your_line: your_lines[i], current_line: their_lines[j] })
  (sent_lines, current_lines) =
    (lines_at(stripped, base, yours, sent), lines_at(stripped, base, theirs, current))
  for k, your_line in sent_lines {
    conflicts.push(Conflict { your_line, current_line: current_lines[k] })
  }

  conflicts.sort_by(conflict => (conflict.your_line, conflict.current_line))
  conflicts.dedup()
  if overlaps.is_empty() { :strips(conflicts) } else { :overlaps(conflicts) }
}

// Where one side's change could belong in either of two sentences or cells, after the other's.
fn in_doubt(base: [Letter], one: [Edit], other: [Edit]) -> List<Size> {
  lost_own_words.copy_clashes(base, other, one) + lost_cell.clashes(base, one, other)
}

// Both sides may add a sentence by edits that look different, as when one also deletes its
// neighbor. Returns those that each side has once, and the merged text has twice running.
fn doubled(merged: [Letter], sent: [Letter], current: [Letter]) -> List<Conflict> {
  found = sentences.to_match(merged, prose.whole(merged))
  var repeated = Set<List<Letter>>()
  for i in 1..found.size {
    if found[i].of(merged) == found[i - 1].of(merged) { _ = repeated.add(found[i].of(merged)) }
  }

  (sent_lines, current_lines) = (lines_with(sent, repeated), lines_with(current, repeated))
  var conflicts = List<Conflict>()
  for sentence, lines in sent_lines {
    if lines is [your_line] and current_lines.get(sentence) is some([current_line]) {
      conflicts.push(Conflict { your_line, current_line })
    }
  }

  conflicts.dedup()
  conflicts
}

// Returns the line of each use of these sentences.
fn lines_with(text: [Letter], wanted: Set<List<Letter>>) -> Map<List<Letter>, List<Int>> {
  var lines = Map<List<Letter>, List<Int>>(), line = 1, done: Size = 0
  for found in sentences.to_match(text, prose.whole(text)) {
    line += line_breaks(text[done..found.start])
    done = found.start
    if wanted.has(found.of(text)) { lines.get_or_insert(found.of(text), []).push(line) }
  }

  lines
}

type Author = you | them | both

data Authored { made: Edit, by: Author }

spec fn edits_by(changes: [Authored], author: Author) -> [Edit] {
  changes.filter(it => it.by == author or it.by is :both).map(it => it.made)
}

spec fn sides_are_apart(changes: [Authored]) -> Bool {
  every i in 1..changes.size {
    (changes[i - 1].by, changes[i].by) is not (:you, :them) | (:them, :you)
      or changes[i - 1].made.end < changes[i].made.start
  }
}

// A deletion is never lost to a move, whichever side made which. If both removed a sentence from
// its place, no edit of just one side adds it somewhere else.
spec fn undoes_no_removal(
  changes: [Authored],
  base: [Letter],
  yours: [Edit],
  theirs: [Edit],
) -> Bool {
  every shared in changes {
    every other in yours + theirs {
      if shared.by is :both and yours.has(other) != theirs.has(other) {
        every sentence in removed_sentences(base, shared.made) {
          not added_sentences(other).has(sentence)
        }
      }
    }
  }
}

spec fn has_space_between(base: [Letter], first: Edit, second: Edit) -> Bool {
  any at in first.end..second.start { at < base.size and base[at].char.is_space() }
}

// Each overlap is an index among your edits, and one among theirs.
data Combined { changes: List<Authored>, overlaps: List<(Size, Size)> }

fn combine(base: [Letter], yours: [Edit], theirs: [Edit]) -> Combined {
  claim if result.overlaps.is_empty() {
    edits_by(result.changes, :you) == yours and edits_by(result.changes, :them) == theirs
  }

  claim if result.overlaps.is_empty() { sides_are_apart(result.changes) }

  // Edits with white space between them never count as an overlap.
  claim every pair in result.overlaps {
    pair.0 < yours.size
      and pair.1 < theirs.size
      and not has_space_between(base, yours[pair.0], theirs[pair.1])
      and not has_space_between(base, theirs[pair.1], yours[pair.0])
  }

  claim undoes_no_removal(result.changes, base, yours, theirs)

  (only_yours, only_theirs) = (align.without(yours, theirs), align.without(theirs, yours))
  new_words = Set.of(only_yours.flat_map(change => prose.word_tokens(change.added)))
  new_sentences = sentences_added_by(only_yours + only_theirs)
  moved = moved_by_either(base, align.without(yours, only_yours), only_yours, only_theirs)

  var changes = List<Authored>(), overlaps = List<(Size, Size)>(), i: Size = 0, j: Size = 0
  while i < yours.size or j < theirs.size {
    invariant if overlaps.is_empty() {
      edits_by(changes, :you) == yours[..i] and edits_by(changes, :them) == theirs[..j]
    }

    invariant if overlaps.is_empty() and changes.last() is some(last) {
      (last.by is not :you or j == theirs.size or last.made.end < theirs[j].start)
        and (last.by is not :them or i == yours.size or last.made.end < yours[i].start)
    }

    if j == theirs.size or (i < yours.size and is_clear_before(base, yours[i], theirs[j])) {
      changes.push(Authored { made: yours[i], by: :you })
      i += 1
    } else if i == yours.size or is_clear_before(base, theirs[j], yours[i]) {
      changes.push(Authored { made: theirs[j], by: :them })
      j += 1
    } else if yours[i] == theirs[j]
        and not removes_any(yours[i], moved)
        and not brings_back(base, yours[i], new_words)
        and not removed_sentences(base, yours[i]).any(it => new_sentences.has(it)) {
      changes.push(Authored { made: yours[i], by: :both })
      i += 1
      j += 1
    } else {
      overlaps.push((i, j))
      if yours[i].end <= theirs[j].end { i += 1 } else { j += 1 }
    }
  }

  Combined { changes, overlaps }
}

// Two edits need white space between them. Otherwise 25,000 could be changed to 26,000 by one
// person and to 25,500 by another, and end up as a figure that neither wrote.
fn is_clear_before(base: [Letter], first: Edit, second: Edit) -> Bool {
  claim if has_space_between(base, first, second) { result }

  if first.end >= second.start { return false }
  base[first.end..second.start].any(letter => letter.char.is_space())
    or first.added.last()?.char.is_space() == true
    or second.added.first()?.char.is_space() == true
}

// If one side deletes a sentence and the other moves it, both seem to agree on removing it, and it
// would survive. A move may be edited too, so adding half of its words anywhere is enough. Returns
// each such sentence, in order.
fn moved_by_either(base: [Letter], shared: [Edit], yours: [Edit], theirs: [Edit]) -> List<Span> {
  if shared.is_empty() { return [] }

  is_removed = align.removed_letters(base.size, shared)
  new_words = [yours, theirs].map(side => Set.of(side.flat_map(change => spellings(change.added))))
  sentences.to_match(base, prose.whole(base)).filter(sentence => {
    for at in sentence.start..sentence.end {
      if prose.is_in_word(base[at]) and not is_removed[at] { return false }
    }

    words = spellings(sentence.of(base))
    new_words.any(added => has_half(added, words))
  })
}

fn spellings(text: [Letter]) -> List<Text> {
  prose.word_tokens(text).map(word => letters.spelling(word))
}

fn has_half<Word: Key>(added: Set<Word>, words: [Word]) -> Bool {
  not words.is_empty() and 2 * words.count(word => added.has(word)) >= words.size
}

fn removes_any(change: Edit, sentences: [Span]) -> Bool {
  sentences.get(sentences.partition_point(it => it.end <= change.start)) is some(next)
    and next.start < change.end
}

// To an outsider, text that has been hidden looks deleted. If their stale copy moves that text, the
// merge would publish it again in its new place. So for the later save, part of a sentence counts
// too.
fn brings_back(base: [Letter], change: Edit, new_words: Set<List<Letter>>) -> Bool {
  removed = prose.word_tokens(base[change.start..change.end])
  if not removed.is_empty() and removed.all(word => new_words.has(word)) { return true }

  removed_sentences(base, change).any(sentence => has_half(new_words, prose.word_tokens(sentence)))
}

// A word that both replace isn't moved just because one uses it somewhere else.
fn removed_sentences(base: [Letter], change: Edit) -> List<List<Letter>> {
  sentences.to_match(base, Span { start: change.start, end: change.end })
    .filter(found => change.added.is_empty() or sentences.is_whole(base, found))
    .map(found => copy found.of(base))
}

fn sentences_added_by(changes: [Edit]) -> Set<List<Letter>> {
  claim every change in changes {
    every sentence in added_sentences(change) { result.has(sentence) }
  }

  var found = Set<List<Letter>>()
  for change in changes { found.extend(added_sentences(change)) }

  found
}

fn added_sentences(change: Edit) -> List<List<Letter>> {
  sentences.letters_to_match(change.added, prose.whole(change.added))
}

// Returns the line that each edit begins on, in the edited text.
fn lines_of(base: [Letter], edits: [Edit]) -> List<Int> {
  var lines = List<Int>(), line = 1, done: Size = 0
  for change in edits {
    line += line_breaks(base[done..change.start])
    lines.push(line)
    line += line_breaks(change.added)
    done = change.end
  }

  lines
}

// Returns the line that each of these letters of the base is on, in the edited text.
fn lines_at(positions: [Size], base: [Letter], edits: [Edit], edited: [Letter]) -> List<Int> {
  places = NewCopy.of(base, edits).places
  var lines = List<Int>(), line = 1, done: Size = 0
  for at in positions {
    line += line_breaks(edited[done..places[at]])
    lines.push(line)
    done = places[at]
  }

  lines
}

fn line_breaks(text: [Letter]) -> Int { text.count(letter => letter.char == '\n') }
