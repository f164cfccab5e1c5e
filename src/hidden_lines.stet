// Notices a hidden line that a save would join to another line. A hidden line is whatever is hidden
// on a line that is empty, or only spaces and tabs, in the editor's copy.
import ./letters { Letter }

pub fn is_white(letter: Letter) -> Bool { letter.char is ' ' | '\t' | '\r' | '\n' }

// For each place between two letters, and at either end, the line that it's on.
pub type Lines { pub readonly numbers: List<Size>, with_text: Set<Size> }

pub fn Lines.new(text: [Letter]) -> Lines {
  var numbers: List<Size> = [0], with_text = Set<Size>()
  for at, letter in text {
    if not is_white(letter) { _ = with_text.add(numbers[at]) }
    numbers.push(numbers[at] + Int(letter.char == '\n'))
  }

  Lines { numbers, with_text }
}

pub fn Lines.is_empty_at(self, gap: Size) -> Bool { not @with_text.has(@numbers[gap]) }

// Gap n is the place in the editor's copy that has n letters before it. A blank is at `gap` before
// the save, and at `new_gap` after it.
pub data Blank { gap: Size, new_gap: Size }

// Returns the index of each blank that keeps a hidden line from having a line to itself. Those that
// are already stranded are left out, so that removing them doesn't take a hidden line too.
pub fn joined(before: Lines, after: Lines, blanks: [Blank], stranded: Set<Size>) -> List<Size> {
  // If several come to share a line, it belongs to the last, whose line break ends it.
  var owners = Map<Size, Size>()
  for index, blank in blanks {
    if before.is_empty_at(blank.gap) and not stranded.has(index) {
      owners[after.numbers[blank.new_gap]] = before.numbers[blank.gap]
    }
  }

  var found = List<Size>()
  for index, blank in blanks {
    is_joined = if after.is_empty_at(blank.new_gap) {
      owners.get(after.numbers[blank.new_gap]) is some(owner) and owner != before.numbers[blank.gap]
    } else {
      before.is_empty_at(blank.gap)
    }

    if is_joined and not stranded.has(index) { found.push(index) }
  }

  found
}
