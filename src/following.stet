// Finds where a place in a line has gone, when a save moves the line or renumbers it.
import ./letters { Letter }
import ./numbering { Scales }
import ./prose { LineSpan }

// A gap is the place in a copy that has that many letters before it. For each gap in `before`, this
// returns the same place in the same line of `after`, or none if that would be a guess.
pub fn new_gaps(before: [Letter], after: [Letter], gaps: [Size]) -> List<Size?> {
  old_lines = unnumbered_lines(before)
  (old_uses, new_uses) = (by_wording(before, old_lines), by_wording(after, unnumbered_lines(after)))

  // One long line may have most of the gaps, so each line is looked up just once.
  successors: List<LineSpan?> = old_lines.map(line => {
    wording = line.wording.of(before)
    if not wording.any(prose.is_in_word) or old_uses.get(wording) is not some(:once(_)) {
      return none
    }

    :once(successor) = try new_uses.get(wording) else return none
    successor
  })

  gaps.map(gap => {
    index = old_lines.partition_point(line => line.end < gap)
    successor = try successors[index]
    offset = try Size.of(gap - old_lines[index].wording.start)

    // A gap inside a CR LF has to stay on its line if that now ends in just LF.
    min(successor.wording.start + offset, successor.end)
  })
}

fn unnumbered_lines(text: [Letter]) -> List<LineSpan> {
  scales = Scales(text)
  prose.lines(text)
    .map(line => LineSpan { ..line, wording: scales.without_number(text, line.wording) })
}

type Use = once(LineSpan) | repeated

fn by_wording(text: [Letter], lines: [LineSpan]) -> Map<List<Letter>, Use> {
  var uses = Map<List<Letter>, Use>()
  for line in lines {
    wording = line.wording.of(text)
    uses[copy wording] = if uses.has(wording) { :repeated } else { :once(line) }
  }

  uses
}
