// Notices a sentence that each side of a merge has once, and the merged text has twice running.
// Both may add it by edits that look different, as when one also deletes its neighbor.
import ../letters { Letter }
import ../prose
import ../sentences

// Returns where each such sentence starts in the text that was sent, and in the current one.
pub fn clashes(merged: [Letter], sent: [Letter], current: [Letter]) -> List<(Size, Size)> {
  all = sentences.to_match(merged, prose.whole(merged))
  var repeated = Set<List<Letter>>()
  for i in 1..all.size {
    if all[i].of(merged) == all[i - 1].of(merged) { _ = repeated.add(all[i].of(merged)) }
  }

  if repeated.is_empty() { return [] }

  in_current = uses(current, repeated)
  uses(sent, repeated).filter_map((sentence, starts) => {
    if starts is [yours] and in_current.get(sentence) is some([theirs]) {
      (yours, theirs)
    } else {
      none
    }
  })
}

// Returns where each use of these sentences starts.
fn uses(text: [Letter], wanted: Set<List<Letter>>) -> Map<List<Letter>, List<Size>> {
  var starts = Map<List<Letter>, List<Size>>()
  for found in sentences.to_match(text, prose.whole(text)) {
    if wanted.has(found.of(text)) { starts.get_or_insert(found.of(text), []).push(found.start) }
  }

  starts
}
