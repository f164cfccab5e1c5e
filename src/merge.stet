// Combines an editor's changes with those that were saved since they downloaded their copy.
//
// All three texts are copies for the editor's own role, so nothing here can depend on what is
// hidden from them, and an edit that they can't see never conflicts with theirs.
import ./align { Edit, Matching }
import ./conflicts { Clashes, Conflict }
import ./letters { Letter }
import ./reasons/copied_sentence
import ./reasons/doubled_sentence
import ./reasons/lost_cell
import ./reasons/lost_own_words
import ./reasons/overlap { Authored, Combined, edits_by, sides_are_apart, undoes_no_removal }

// A merge is `in_doubt` if the edits could all be made, but one might land in the wrong sentence or
// cell. If they overlap or double a sentence, it `collides`, and that lists any doubts too.
pub type Merge = merged(List<Letter>) | collides(List<Conflict>) | in_doubt(List<Conflict>)

pub fn merge(base: [Letter], sent: [Letter], current: [Letter]) -> Merge {
  // If nobody else has changed the editor's copy, there's no conflict.
  claim if current == base { result is :merged(text) and text == sent }

  // Otherwise a merged text has every edit of both sides, by one way of matching or the other.
  claim if current != base and result is :merged(text) {
    keeps_both(
      text,
      base,
      align.edits(base, sent, :by_words),
      align.edits(base, current, :by_words),
    )
      or keeps_both(
        text,
        base,
        align.edits(base, sent, :by_rows),
        align.edits(base, current, :by_rows),
      )
  }

  if current == base { return :merged(copy sent) }

  clashes = match merge_by(:by_words, base, sent, current) {
    :merged(text) => return :merged(text)
    :failed(found) => found
  }

  if not clashes.overlaps.is_empty() or not clashes.doubles.is_empty() {
    return :collides(clashes.report(base, sent, current))
  }

  // Matching by words can pair a row's words with its neighbor's, so that a label which was left
  // alone seems to be gone. As with holding, matching by rows never clears anything else.
  if merge_by(:by_rows, base, sent, current) is :merged(text) { return :merged(text) }
  :in_doubt(clashes.report(base, sent, current))
}

// Whether `text` is the base with all the edits of both sides, and no others. Each is made whole,
// and neither side's runs into the other's, or into a sentence that the other has stripped.
spec fn keeps_both(text: [Letter], base: [Letter], yours: [Edit], theirs: [Edit]) -> Bool {
  (only_yours, only_theirs) = (align.without(yours, theirs), align.without(theirs, yours))
  lost_own_words.clashes(base, only_yours, only_theirs).is_empty() and any all: List<Authored> {
    edits_by(all, :you) == yours
      and edits_by(all, :them) == theirs
      and align.in_order(all.map(it => it.made))
      and sides_are_apart(all)
      and undoes_no_removal(all, base, yours, theirs)
      and text == align.edited(base, all.map(it => it.made), base.size)
  }
}

type Attempt = merged(List<Letter>) | failed(Clashes)

// Each reason is described in README.md under the name of its module.
fn merge_by(matching: Matching, base: [Letter], sent: [Letter], current: [Letter]) -> Attempt {
  claim if result is :merged(text) {
    keeps_both(text, base, align.edits(base, sent, matching), align.edits(base, current, matching))
  }

  (yours, theirs) = (align.edits(base, sent, matching), align.edits(base, current, matching))
  Combined { changes, overlaps } = overlap.combine(base, yours, theirs)
  doubts = doubts_between(base, align.without(yours, theirs), align.without(theirs, yours))
  if not overlaps.is_empty() or not doubts.is_empty() {
    return :failed(Clashes { yours, theirs, overlaps, doubts })
  }

  text = align.applied(base, changes.map(it => it.made))
  doubles = doubled_sentence.clashes(text, sent, current)
  if doubles.is_empty() { :merged(text) } else { :failed(Clashes { yours, theirs, doubles }) }
}

// Returns the places in the base where one side's change might not mean what it did, after the
// other's. Each reason is given only the edits that just one side made.
fn doubts_between(base: [Letter], yours: [Edit], theirs: [Edit]) -> List<Size> {
  lost_own_words.clashes(base, yours, theirs)
    + copied_sentence.clashes(base, yours, theirs)
    + lost_cell.clashes(base, yours, theirs)
}
