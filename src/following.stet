// Finds where a place in a line has gone, when a save moves the line or renumbers it.
import ./letters { Letter }
import ./numbering { Scales }
import ./prose { Span }

// A gap is the place in a copy that has that many letters before it. For each gap in `before`, this
// returns the same place in the same line of `after`, or none if that would be a guess.
pub fn new_gaps(before: [Letter], after: [Letter], gaps: [Size]) -> List<Size?> {
  old_lines = lines_of(before)
  (old_uses, new_uses) = (by_wording(before, old_lines), by_wording(after, lines_of(after)))

  // One long line may have most of the gaps, so each line is looked up just once.
  successors: List<Line?> = old_lines.map(line => {
    wording = line.wording.of(before)
    if not wording.any(prose.is_in_word) or old_uses.get(wording) is not some(:once(_)) {
      return none
    }

    :once(successor) = try new_uses.get(wording) else return none
    successor
  })

  gaps.map(gap => {
    index = old_lines.partition_point(line => line.end < gap)
    successor = try successors[index]
    offset = try Size.of(gap - old_lines[index].wording.start)

    // A gap inside a CR LF has to stay on its line if that now ends in just LF.
    min(successor.wording.start + offset, successor.end)
  })
}

// The wording leaves out any paragraph number and the line break. `end` is at the line feed, or at
// the end of the text.
data Line { wording: Span, end: Size }

fn lines_of(text: [Letter]) -> List<Line> {
  scales = Scales(text)
  var lines = List<Line>(), start: Size = 0
  for end in 0..=text.size {
    if end < text.size and text[end].char != '\n' { continue }
    is_crlf = end < text.size and text.get(end - 1)?.char == '\r'
    line = Span { start, end: if is_crlf { end - 1 } else { end } }
    lines.push(Line { wording: scales.without_number(text, line), end })
    start = end + 1
  }

  lines
}

type Use = once(Line) | repeated

fn by_wording(text: [Letter], lines: [Line]) -> Map<List<Letter>, Use> {
  var uses = Map<List<Letter>, Use>()
  for line in lines {
    wording = line.wording.of(text)
    uses[copy wording] = if uses.has(wording) { :repeated } else { :once(line) }
  }

  uses
}
