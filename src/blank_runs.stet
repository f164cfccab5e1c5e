// Chooses a blank line of the new copy for each hidden line, in a stretch where no text is kept.
//
// One blank line looks like another, so this goes by how long each run of them is.
import ./letters { Letter }
import ./prose { Span }

pub type LineKind = text | blank | hidden

// A line of the editor's copy. The span and the letters leave out its line break.
pub data Line { span: Span, letters: [Letter], kind: LineKind }

// A hidden line, and the blank line that it goes on.
pub data Pin { before: Span, after: Span }

// The indexes of some blank lines that come together.
data Run { start: Size, end: Size }

// Whether there are still as many blank lines as the runs with a hidden line had.
pub fn has_room(before: [Line], after: [Line]) -> Bool {
  hiding = runs(before).filter(run => before[run.start..run.end].any(line => line.kind is :hidden))
  hiding.sum(size_of) <= after.count(line => line.kind is :blank)
}

// A hidden line that was deleted or typed on gets no pin.
pub fn pins(before: [Line], after: [Line]) -> List<Pin> {
  (old_runs, new_runs) = (runs(before), runs(after))

  // A run that is as long as it was, counting from either end, has been left alone. Where just one
  // is left, the top has the first claim to it, so a paragraph goes with the blank lines below it.
  var from = old_runs[..], to = new_runs[..], top = List<Pin>(), bottom = List<Pin>()
  while from.size > 0 and to.size > 0 and size_of(from[0]) == size_of(to[0]) {
    top.extend(line_for_line(before, from[0], after, to[0]))
    from = from[1..]
    to = to[1..]
  }

  while from.size > 0 and to.size > 1 and size_of(from[from.size - 1]) == size_of(to[to.size - 1]) {
    bottom.extend(line_for_line(before, from[from.size - 1], after, to[to.size - 1]).reversed())
    from = from[..from.size - 1]
    to = to[..to.size - 1]
  }

  middle = if from is [run] and is_typed_in(run, to) {
    around_typing(before, run, after, to)
  } else {
    shared_out(before, from, after, to)
  }

  top + middle + bottom.reversed()
}

// The blank lines before, between and after the text. The first and last runs may be empty.
fn runs(lines: [Line]) -> List<Run> {
  var found = List<Run>(), start: Size = 0
  for at, line in lines {
    if line.kind is not :text { continue }
    if start < at or at == 0 { found.push(Run { start, end: at }) }
    start = at + 1
  }

  found + [Run { start, end: lines.size }]
}

fn size_of(run: Run) -> Size { run.end - run.start }

fn line_for_line(before: [Line], from: Run, after: [Line], to: Run) -> List<Pin> {
  var found = List<Pin>()
  for i, line in before[from.start..from.end] {
    new_line = after[to.start + i]
    if line.kind is :hidden and new_line.kind is :blank {
      found.push(Pin { before: line.span, after: new_line.span })
    }
  }

  found
}

// Whether a run has lost blank lines, and gained at least as many lines of text.
fn is_typed_in(run: Run, to: [Run]) -> Bool {
  to.size > 1 and to.sum(size_of) < size_of(run) <= to[to.size - 1].end - to[0].start
}

// The lines below what was typed are counted from the bottom, and the rest from the top.
fn around_typing(before: [Line], run: Run, after: [Line], to: [Run]) -> List<Pin> {
  last = to[to.size - 1]
  cut = run.end - size_of(last)
  line_for_line(before, Run { ..run, end: cut }, after, to[0])
    + line_for_line(before, Run { ..run, start: cut }, after, last)
}

// A blank line, its run, and how many blank lines come before it in all the runs.
data Slot { line: Size, run: Run, rank: Size }

fn slots(all: [Run]) -> List<Slot> {
  var found = List<Slot>()
  for run in all {
    for line in run.start..run.end { found.push(Slot { line, run, rank: found.size }) }
  }

  found
}

// Gives the hidden lines the blank lines that are left, in order, for as long as there are any.
fn shared_out(before: [Line], from: [Run], after: [Line], to: [Run]) -> List<Pin> {
  (some(first), some(last)) = (from.first(), from.last()) else return []
  (old_slots, new_slots) = (slots(from), slots(to))

  // The first run goes by the text above it, and the last by the text below. The others have lost
  // both, and are the first to go without.
  var hidden = old_slots.filter(slot => before[slot.line].kind is :hidden)
  if hidden.size > new_slots.size { hidden.retain(slot => slot.run == first or slot.run == last) }
  hidden.truncate(new_slots.size)

  // Each of those two moves to the nearest run that is long enough, if there is one.
  top = new_slots.find_where(slot => size_of(slot.run) >= size_of(first)) else 0
  bottom =
    new_slots.find_last_where(slot => size_of(slot.run) >= size_of(last)) else (new_slots.size - 1)

  var found = List<Pin>(), free: Size = 0
  for i, slot in hidden {
    // If there's just one run, the part of it that is below any new text goes by the text below.
    below = old_slots.size - 1 - slot.rank
    is_lower = slot.run == last and (last != first or slot.rank >= size_of(to[0]))
    ranks = [
      if is_lower { bottom - below } else { top + slot.rank },
      slot.rank,
      new_slots.size - 1 - below,
    ]

    // The first is best, but the spaces and tabs on a line may show that it's another.
    choices = ranks.map(rank => new_slots[rank.clamp(free, new_slots.size - (hidden.size - i))])
    line = before[slot.line]
    chosen = choices.first_where(it => after[it.line].letters == line.letters) else choices[0]
    found.push(Pin { before: line.span, after: after[chosen.line].span })
    free = chosen.rank + 1
  }

  found
}
