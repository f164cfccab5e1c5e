// Notices a hidden line that a save would join to another line. A hidden line is whatever is hidden
// on a line that is empty, or only spaces and tabs, in the editor's copy.
import ./letters { Letter }

pub fn is_white(letter: Letter) -> Bool { letter.char is ' ' | '\t' | '\r' | '\n' }

// For each place between two letters, and at either end, the line that it's on.
pub type Lines { pub readonly numbers: List<Size>, with_text: Set<Size> }

pub fn Lines.new(text: [Letter]) -> Lines {
  claim result.are_of(text)

  var numbers: List<Size> = [0], with_text = Set<Size>()
  for at, letter in text {
    invariant numbers.size == at + 1 and every gap in 0..=at { numbers[gap] == line_at(text, gap) }
    invariant every line: Size {
      with_text.has(line)
        == any done in 0..at { not is_white(text[done]) and line_at(text, done) == line }
    }

    if not is_white(letter) { _ = with_text.add(numbers[at]) }
    numbers.push(numbers[at] + Int(letter.char == '\n'))
  }

  Lines { numbers, with_text }
}

pub spec fn Lines.are_of(self, text: [Letter]) -> Bool {
  @numbers.size == text.size + 1 and every gap in 0..=text.size {
    @numbers[gap] == line_at(text, gap)
      and @with_text.has(@numbers[gap]) != is_on_empty_line(text, gap)
  }
}

spec fn line_at(text: [Letter], gap: Int) -> Int {
  if 0 <= gap <= text.size { text[..gap].count(letter => letter.char == '\n') } else { -1 }
}

pub spec fn is_on_empty_line(text: [Letter], gap: Int) -> Bool {
  every at in 0..text.size {
    is_white(text[at]) or line_at(text, at) != line_at(text, gap)
  }
}

pub fn Lines.is_empty_at(self, gap: Size) -> Bool { not @with_text.has(@numbers[gap]) }

// Gap n is the place in the editor's copy that has n letters before it. A blank is at `gap` before
// the save, and at `new_gap` after it.
pub data Blank { gap: Size, new_gap: Size }

// Whether each hidden line is still on an empty line, along with nothing that was hidden on
// another.
pub spec fn are_apart(before: [Letter], after: [Letter], blanks: [Blank]) -> Bool {
  every blank in blanks {
    if is_on_empty_line(before, blank.gap) {
      is_on_empty_line(after, blank.new_gap) and every other in blanks {
        line_at(after, other.new_gap) != line_at(after, blank.new_gap)
          or line_at(before, other.gap) == line_at(before, blank.gap)
      }
    }
  }
}

// Returns the index of each blank that keeps a hidden line from having a line to itself. Those that
// are already stranded are left out, so that removing them doesn't take a hidden line too.
pub fn joined(
  old_copy: [Letter],
  new_copy: [Letter],
  blanks: [Blank],
  stranded: Set<Size>,
) -> List<Size> {
  claim if stranded.is_empty() and result.is_empty() { are_apart(old_copy, new_copy, blanks) }

  (before, after) = (Lines(old_copy), Lines(new_copy))

  // If several come to share a line, it belongs to the last, whose line break ends it.
  var owners = Map<Size, Size>()
  for index, blank in blanks {
    invariant if stranded.is_empty() {
      every done in blanks[..index] {
        done.gap <= old_copy.size
          and if is_on_empty_line(old_copy, done.gap) {
            done.new_gap <= new_copy.size and owners.has(after.numbers[done.new_gap])
          } else {
            true
          }
      }
    }

    if before.is_empty_at(blank.gap) and not stranded.has(index) {
      owners[after.numbers[blank.new_gap]] = before.numbers[blank.gap]
    }
  }

  var found = List<Size>()
  for index, blank in blanks {
    invariant if stranded.is_empty() and found.is_empty() {
      every done in blanks[..index] {
        done.new_gap <= new_copy.size
          and if is_on_empty_line(new_copy, done.new_gap) {
            if owners.get(after.numbers[done.new_gap]) is some(owner) {
              owner == line_at(old_copy, done.gap)
            } else {
              true
            }
          } else {
            not is_on_empty_line(old_copy, done.gap)
          }
      }
    }

    is_joined = if after.is_empty_at(blank.new_gap) {
      owners.get(after.numbers[blank.new_gap]) is some(owner) and owner != before.numbers[blank.gap]
    } else {
      before.is_empty_at(blank.gap)
    }

    if is_joined and not stranded.has(index) { found.push(index) }
  }

  found
}
