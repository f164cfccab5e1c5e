// Says which line a place is on, and whether that's blank: empty, or only spaces and tabs.
import ./letters { Letter }

pub fn is_white(letter: Letter) -> Bool { letter.char is ' ' | '\t' | '\r' | '\n' }

// For each place between two letters, and at either end, the line that it's on.
pub type Lines { pub readonly numbers: List<Size>, with_text: Set<Size> }

pub fn Lines.new(text: [Letter]) -> Lines {
  claim result.are_of(text)

  var numbers: List<Size> = [0], with_text = Set<Size>()
  for at, letter in text {
    invariant numbers.size == at + 1 and every gap in 0..=at { numbers[gap] == line_at(text, gap) }
    invariant every line: Size {
      with_text.has(line)
        == any done in 0..at { not is_white(text[done]) and line_at(text, done) == line }
    }

    if not is_white(letter) { _ = with_text.add(numbers[at]) }
    numbers.push(numbers[at] + Int(letter.char == '\n'))
  }

  Lines { numbers, with_text }
}

pub spec fn Lines.are_of(self, text: [Letter]) -> Bool {
  @numbers.size == text.size + 1 and every gap in 0..=text.size {
    @numbers[gap] == line_at(text, gap)
      and @with_text.has(@numbers[gap]) != is_on_blank_line(text, gap)
  }
}

pub spec fn line_at(text: [Letter], gap: Int) -> Int {
  if 0 <= gap <= text.size { text[..gap].count(letter => letter.char == '\n') } else { -1 }
}

pub spec fn is_on_blank_line(text: [Letter], gap: Int) -> Bool {
  every at in 0..text.size {
    is_white(text[at]) or line_at(text, at) != line_at(text, gap)
  }
}

pub fn Lines.is_blank_at(self, gap: Size) -> Bool { not @with_text.has(@numbers[gap]) }
