// Notices a save that shows a passage's wording to more readers, as when its marks are deleted by
// accident. It can't stop someone who may read a secret from typing it out in public.
import ./letters { Letter, Readers }
import ./prose

// Whether some word leaves a passage, and turns up for someone who couldn't read it there. This
// counts words and doesn't follow edits, so it makes no difference where they move to.
pub fn releases_wording(before: [Letter], after: [Letter]) -> Bool {
  var gains = Map<List<Char>, Map<Readers, Int>>()
  count_words(edit gains, before, -1)
  count_words(edit gains, after, 1)
  gains.any((_, by_readers) => {
    by_readers.any((from, lost) => {
      lost < 0 and by_readers.any((to, gained) => gained > 0 and adds_a_reader(from, to))
    })
  })
}

fn count_words(edit gains: Map<List<Char>, Map<Readers, Int>>, text: [Letter], each_counts: Int) {
  for word in prose.words(text) {
    edit by_readers = gains.get_or_insert(word.map(letter => letter.char), Map())
    by_readers.get_or_insert(word[0].readers, 0) += each_counts
  }
}

fn adds_a_reader(from: Readers, to: Readers) -> Bool {
  :only(old_teams) = from else return false
  :only(new_teams) = to else return true
  (new_teams & ~old_teams) != 0
}
