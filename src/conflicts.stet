// Reports where the two sides of a merge clash, by lines.
import json { Json }
import ./align { Edit }
import ./letters { Letter }
import ./new_copy { NewCopy }
import ./prose

// Where two changes clash, by their lines in the text that was sent and in the current one.
pub data Conflict is Json { your_line: Int, current_line: Int }

// What keeps these edits from merging. Doubles are only looked for if nothing else does.
pub data Clashes {
  yours: List<Edit>,
  theirs: List<Edit>,
  overlaps: List<(Size, Size)> = [],  // an index among your edits, and one among theirs
  doubts: List<Size> = [],            // a place in the base
  doubles: List<(Size, Size)> = [],   // a place in the text that was sent, and one in the current
}

pub fn Clashes.report(self, base: [Letter], sent: [Letter], current: [Letter]) -> List<Conflict> {
  sent_lines = prose.piece_numbers(sent, prose.starts_line)
  current_lines = prose.piece_numbers(current, prose.starts_line)
  var conflicts = @places(base).map(((yours, theirs)) => {
    Conflict { your_line: sent_lines[yours], current_line: current_lines[theirs] }
  })

  // Doubles are listed in the order that they were sent in.
  if @doubles.is_empty() { conflicts.sort_by(it => (it.your_line, it.current_line)) }
  conflicts.dedup()
  conflicts
}

// Where each clash is in the text that was sent, and in the current one.
fn Clashes.places(self, base: [Letter]) -> List<(Size, Size)> {
  (your_starts, their_starts) = (new_starts(@yours), new_starts(@theirs))
  var places = @overlaps.map(((i, j)) => (your_starts[i], their_starts[j])) + @doubles
  if not @doubts.is_empty() {
    (sent, current) = (NewCopy.of(base, @yours), NewCopy.of(base, @theirs))
    places.extend(@doubts.map(at => (sent.places[at], current.places[at])))
  }

  places
}

// Where each edit begins in the edited text.
fn new_starts(edits: [Edit]) -> List<Size> {
  var starts = List<Size>(), growth = 0
  for change in edits {
    starts.push(change.start + growth)
    growth += change.added.size - (change.end - change.start)
  }

  starts
}
