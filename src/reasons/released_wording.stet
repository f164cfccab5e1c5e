// Notices a save that shows a passage's wording to more readers, as when its marks are deleted by
// accident. It can't stop someone who may read a secret from typing it out in public.
import diff
import ../align { Edit }
import ../letters { Letter, Readers, in_both, spelling }
import ../prose
import ../sentences
import ../weave

// Counting over the whole copy finds a word wherever it moves to. But the same word may go from the
// public text as well, and even out the count. So this also counts sentences, and matches words.
pub fn releases_wording(before: [Letter], after: [Letter], edits: [Edit]) -> Bool {
  gains_a_reader(before, after, text => prose.word_tokens(text))
    or gains_a_reader(before, after, text => {
      prose.words(text, prose.whole(text)).map(word => copy word.of(text))
    })
    or gains_a_reader(before, after, text => sentences.letters_to_match(text, prose.whole(text)))
    or unmarks_in_place(before, after, edits)
}

// Whether a piece goes, and one that is spelled the same turns up for another reader.
fn gains_a_reader(
  before: [Letter],
  after: [Letter],
  split: fn([Letter]) -> List<List<Letter>>,
) -> Bool {
  var gains = Map<List<Letter>, Int>()
  for piece in split(before) { gains.get_or_insert(piece, 0) -= 1 }
  for piece in split(after) { gains.get_or_insert(piece, 0) += 1 }

  // For each spelling, who could read each of its letters in all the pieces that went.
  var gone = Map<Text, List<Readers>>()
  for piece, gain in gains {
    if gain >= 0 { continue }
    edit readers = gone.get_or_insert(spelling(piece), List.filled(piece.size, Readers.everyone))
    for at, letter in piece { readers[at] = in_both(readers[at], letter.readers) }
  }

  gains.any((piece, gain) => {
    gain > 0 and gone.get(spelling(piece)) is some(readers) and is_wider(piece, readers)
  })
}

// Matches the words by spelling alone. That can pair a public word with the same one in a passage
// beside it, so a pair counts only if the edits touch both.
fn unmarks_in_place(before: [Letter], after: [Letter], edits: [Edit]) -> Bool {
  // Among repeated sentences, even the edits may take a mere addition or deletion for a move.
  if is_within(before, after) or is_within(after, before) { return false }

  (old_words, new_words) =
    (prose.words(before, prose.whole(before)), prose.words(after, prose.whole(after)))
  changes = diff.items(
    old_words.map(word => spelling(word.of(before))),
    new_words.map(word => spelling(word.of(after))),
  )

  steps = weave.weave(before, :custodian, edits)
  is_removed = steps.filter(step => step.fate is not :added).map(step => step.fate is :removed)
  is_added = steps.filter(step => step.fate is not :removed).map(step => step.fate is :added)
  changes.any(change => {
    :same(i, j) = change else return false
    is_removed[old_words[i].start..old_words[i].end].has(true)
      and is_added[new_words[j].start..new_words[j].end].has(true)
      and is_wider(new_words[j].of(after), old_words[i].of(before).map(letter => letter.readers))
  })
}

// Whether `whole` has all the letters of `part`, in order.
fn is_within(part: [Letter], whole: [Letter]) -> Bool {
  var found: Size = 0
  for letter in whole {
    if part.get(found) == letter { found += 1 }
  }

  found == part.size
}

// Whether any letter but white space has a reader besides those that are listed for it.
fn is_wider(piece: [Letter], readers: [Readers]) -> Bool {
  for at, letter in piece {
    if not letter.char.is_space() and in_both(readers[at], letter.readers) != letter.readers {
      return true
    }
  }

  false
}
