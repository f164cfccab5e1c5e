// Notices a sentence that one side of a merge deletes and the other moves. Both seem to agree on
// removing it from its place, and merged it would survive.
import ../align { Edit }
import ../letters { Letter }
import ../prose { Span }
import ../sentences

// What the edits that just one side made could be bringing back.
pub type Moves {
  moved: List<Span>,
  your_words: Set<List<Letter>>,
  pub readonly new_sentences: Set<List<Letter>>,
}

pub fn Moves.new(base: [Letter], yours: [Edit], theirs: [Edit]) -> Moves {
  claim every change in yours + theirs {
    if yours.has(change) != theirs.has(change) {
      every sentence in added_sentences(change) { result.new_sentences.has(sentence) }
    }
  }

  (only_yours, only_theirs) = (align.without(yours, theirs), align.without(theirs, yours))
  Moves {
    moved: moved_by_either(base, align.without(yours, only_yours), only_yours, only_theirs),
    your_words: Set.of(only_yours.flat_map(change => prose.word_tokens(change.added))),
    new_sentences: sentences_added_by(only_yours + only_theirs),
  }
}

// Whether they bring back what an edit that both sides made removes.
pub fn Moves.undo(self, base: [Letter], shared: Edit) -> Bool {
  claim result
    or every sentence in removed_sentences(base, shared) { not @new_sentences.has(sentence) }

  removes_any(shared, @moved)
    or brings_back(base, shared, @your_words)
    or removed_sentences(base, shared).any(sentence => @new_sentences.has(sentence))
}

// Returns each sentence that both sides remove and either adds again, in order. A move may be
// edited too, so adding half of its words anywhere is enough.
fn moved_by_either(base: [Letter], shared: [Edit], yours: [Edit], theirs: [Edit]) -> List<Span> {
  if shared.is_empty() { return [] }

  is_removed = align.removed_letters(base.size, shared)
  new_words = [yours, theirs].map(side => Set.of(side.flat_map(change => spellings(change.added))))
  sentences.to_match(base, prose.whole(base)).filter(sentence => {
    for at in sentence.start..sentence.end {
      if prose.is_in_word(base[at]) and not is_removed[at] { return false }
    }

    words = spellings(sentence.of(base))
    new_words.any(added => has_half(added, words))
  })
}

fn spellings(text: [Letter]) -> List<Text> {
  prose.word_tokens(text).map(word => letters.spelling(word))
}

fn has_half<Word: Key>(added: Set<Word>, words: [Word]) -> Bool {
  not words.is_empty() and 2 * words.count(word => added.has(word)) >= words.size
}

fn removes_any(change: Edit, moved: [Span]) -> Bool {
  moved.get(moved.partition_point(it => it.end <= change.start)) is some(next)
    and next.start < change.end
}

// To an outsider, text that has been hidden looks deleted. If their stale copy moves that text, the
// merge would publish it again in its new place. So for the later save, part of a sentence counts
// too.
fn brings_back(base: [Letter], change: Edit, new_words: Set<List<Letter>>) -> Bool {
  removed = prose.word_tokens(base[change.start..change.end])
  if not removed.is_empty() and removed.all(word => new_words.has(word)) { return true }

  removed_sentences(base, change).any(sentence => has_half(new_words, prose.word_tokens(sentence)))
}

// A word that both replace isn't moved just because one uses it somewhere else.
pub fn removed_sentences(base: [Letter], change: Edit) -> List<List<Letter>> {
  sentences.to_match(base, Span { start: change.start, end: change.end })
    .filter(found => change.added.is_empty() or sentences.is_whole(base, found))
    .map(found => copy found.of(base))
}

fn sentences_added_by(changes: [Edit]) -> Set<List<Letter>> {
  claim every change in changes {
    every sentence in added_sentences(change) { result.has(sentence) }
  }

  var found = Set<List<Letter>>()
  for change in changes { found.extend(added_sentences(change)) }

  found
}

pub fn added_sentences(change: Edit) -> List<List<Letter>> {
  sentences.letters_to_match(change.added, prose.whole(change.added))
}
