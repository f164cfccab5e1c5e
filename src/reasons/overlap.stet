// Puts both sides' edits in one order, and notices those that overlap or touch. An edit that both
// made is made once, unless it's a deletion to one side and part of a move to the other.
import ../align { Edit }
import ../letters { Letter }
import ./moved_sentence { Moves, added_sentences, removed_sentences }

pub type Author = you | them | both

pub data Authored { made: Edit, by: Author }

pub spec fn edits_by(changes: [Authored], author: Author) -> [Edit] {
  changes.filter(it => it.by == author or it.by is :both).map(it => it.made)
}

pub spec fn sides_are_apart(changes: [Authored]) -> Bool {
  every i in 1..changes.size {
    (changes[i - 1].by, changes[i].by) is not (:you, :them) | (:them, :you)
      or changes[i - 1].made.end < changes[i].made.start
  }
}

// A deletion is never lost to a move, whichever side made which. If both removed a sentence from
// its place, no edit of just one side adds it somewhere else.
pub spec fn undoes_no_removal(
  changes: [Authored],
  base: [Letter],
  yours: [Edit],
  theirs: [Edit],
) -> Bool {
  every shared in changes {
    every other in yours + theirs {
      if shared.by is :both and yours.has(other) != theirs.has(other) {
        every sentence in removed_sentences(base, shared.made) {
          not added_sentences(other).has(sentence)
        }
      }
    }
  }
}

spec fn has_space_between(base: [Letter], first: Edit, second: Edit) -> Bool {
  any at in first.end..second.start { at < base.size and base[at].char.is_space() }
}

// Each overlap is an index among your edits, and one among theirs.
pub data Combined { changes: List<Authored>, overlaps: List<(Size, Size)> }

pub fn combine(base: [Letter], yours: [Edit], theirs: [Edit]) -> Combined {
  claim if result.overlaps.is_empty() {
    edits_by(result.changes, :you) == yours and edits_by(result.changes, :them) == theirs
  }

  claim if result.overlaps.is_empty() { sides_are_apart(result.changes) }

  // Edits with white space between them never count as an overlap.
  claim every pair in result.overlaps {
    pair.0 < yours.size
      and pair.1 < theirs.size
      and not has_space_between(base, yours[pair.0], theirs[pair.1])
      and not has_space_between(base, theirs[pair.1], yours[pair.0])
  }

  claim undoes_no_removal(result.changes, base, yours, theirs)

  moves = Moves(base, yours, theirs)
  var changes = List<Authored>(), overlaps = List<(Size, Size)>(), i: Size = 0, j: Size = 0
  while i < yours.size or j < theirs.size {
    invariant if overlaps.is_empty() {
      edits_by(changes, :you) == yours[..i] and edits_by(changes, :them) == theirs[..j]
    }

    invariant if overlaps.is_empty() and changes.last() is some(last) {
      (last.by is not :you or j == theirs.size or last.made.end < theirs[j].start)
        and (last.by is not :them or i == yours.size or last.made.end < yours[i].start)
    }

    if j == theirs.size or (i < yours.size and is_clear_before(base, yours[i], theirs[j])) {
      changes.push(Authored { made: yours[i], by: :you })
      i += 1
    } else if i == yours.size or is_clear_before(base, theirs[j], yours[i]) {
      changes.push(Authored { made: theirs[j], by: :them })
      j += 1
    } else if yours[i] == theirs[j] and not moves.undo(base, yours[i]) {
      changes.push(Authored { made: yours[i], by: :both })
      i += 1
      j += 1
    } else {
      overlaps.push((i, j))
      if yours[i].end <= theirs[j].end { i += 1 } else { j += 1 }
    }
  }

  Combined { changes, overlaps }
}

// Two edits need white space between them. Otherwise 25,000 could be changed to 26,000 by one
// person and to 25,500 by another, and end up as a figure that neither wrote.
fn is_clear_before(base: [Letter], first: Edit, second: Edit) -> Bool {
  claim if has_space_between(base, first, second) { result }

  if first.end >= second.start { return false }
  base[first.end..second.start].any(letter => letter.char.is_space())
    or first.added.last()?.char.is_space() == true
    or second.added.first()?.char.is_space() == true
}
