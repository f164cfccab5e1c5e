// Redraws an editor's edits so that each hidden line stays on a blank line, if one is left for it.
//
// Align sees only the two copies, where any line break matches any other. This is also given the
// outline, which says which of the blank lines matter.
import ./align { Edit, Region }
import ./blank_lines
import ./blank_runs { Line, Pin }
import ./letters { Letter, Role, Teams }
import ./new_copy { NewCopy }
import ./numbering { Scales }
import ./outline { hidden_gaps }
import ./prose { Span }
import ./rewording { Rewording }

pub fn pinned(
  outline: [Letter],
  role: Role,
  wanted: [Letter],
  take edits: List<Edit>,
) -> List<Edit> {
  seen = letters.visible(outline, role)
  old_lines = lines_by_kind(seen, hidden_gaps(outline, role))
  if not old_lines.any(line => line.kind is :hidden) { return edits }

  kept = kept_by(edits, seen.size)

  // The letters that a hidden line stays between. Even a line break is one, if it's read by a team
  // that the edits don't touch, since that team's copy mustn't change.
  untouched = ~touched_teams(seen, edits)
  anchors = kept.flat_map(run => List.filled_by(run.size, i => run.start.plus(i))).filter(point => {
    letter = seen[point.before]
    not blank_lines.is_white(letter) or letter.readers.include_any(untouched)
  })

  pins = best_pins(seen, wanted, edits, anchors, old_lines)
  edits_between(seen, wanted, kept_around(pins, kept, seen, wanted), anchors)
}

fn lines_by_kind(text: [Letter], hidden_at: [Size]) -> List<Line> {
  prose.lines(text).map(line => {
    // A line break is pinned as a whole. So a CR whose readers aren't its LF's is in the line.
    is_split = line.wording.end < line.end and text[line.end - 1].readers != text[line.end].readers
    span = if is_split { Span { ..line.wording, end: line.end } } else { line.wording }

    hides = hidden_at.get(hidden_at.partition_point(gap => gap < span.start)) is some(gap)
      and gap <= line.end
    is_blank = span.of(text).all(blank_lines.is_white)
    Line {
      span,
      letters: span.of(text),
      kind: if not is_blank { :text } else if hides { :hidden } else { :blank },
    }
  })
}

// A place in the old copy, and the place in the new one that it's matched with.
data Point { before: Size, after: Size }

fn Point.plus(self, count: Size) -> Point {
  Point { before: @before + count, after: @after + count }
}

// Letters that are the same in both copies. With none, it just keeps two edits apart.
data Kept { start: Point, size: Size }

fn kept_by(edits: [Edit], old_size: Size) -> List<Kept> {
  var kept = List<Kept>(), start = Point { before: 0, after: 0 }
  for change in edits {
    size = change.start - start.before
    kept.push(Kept { start, size })
    start = Point { before: change.end, after: start.after + size + change.added.size }
  }

  kept + [Kept { start, size: old_size - start.before }]
}

// A deleted sentence may share words by chance with a new one on a hidden line's other side, and
// paragraphs trade numbers. So those anchors are passed over, if that shows that the blank lines
// were left alone.
fn best_pins(
  seen: [Letter],
  wanted: [Letter],
  edits: [Edit],
  anchors: [Point],
  old_lines: [Line],
) -> List<Pin> {
  new_lines = lines_by_kind(wanted, [])
  end = Point { before: seen.size, after: wanted.size }

  narrow = stretches(anchors, end, old_lines).map(it => Fit(it, old_lines, new_lines))
  if narrow.all(fit => fit.is_whole) { return narrow.flat_map(fit => fit.pins) }

  untouched = ~touched_teams(seen, edits)
  reworded = Rewording(seen, NewCopy.of(seen, edits))
  in_numbers = Scales(seen).in_numbers(seen)
  firm = anchors.filter(point => {
    is_by_chance = in_numbers[point.before]
      or reworded.strands(point.before, point.after)
      or reworded.strands(point.before + 1, point.after + 1)
    not is_by_chance or seen[point.before].readers.include_any(untouched)
  })

  stretches(firm, end, old_lines).flat_map(stretch => {
    rest = narrow[narrow.partition_point(fit => fit.start < stretch.before.start)..]
    parts = rest[..rest.partition_point(fit => fit.start <= stretch.before.end)]
    wide = Fit(stretch, old_lines, new_lines)
    if wide.is_whole and not parts.all(fit => fit.is_whole) {
      wide.pins
    } else {
      parts.flat_map(fit => fit.pins)
    }
  })
}

fn touched_teams(seen: [Letter], edits: [Edit]) -> Teams {
  var teams: Teams = 0
  for change in edits {
    for letter in seen[change.start..change.end] + change.added {
      teams |= if letter.readers is :only(listed) { listed } else { Teams.max_value() }
    }
  }

  teams
}

// What lies between one anchor and the next, wherever that has a hidden line.
fn stretches(anchors: [Point], end: Point, old_lines: [Line]) -> List<Region> {
  var found = old_lines.filter(line => line.kind is :hidden).map(line => {
    next = anchors.partition_point(anchor => anchor.before < line.span.start)
    start = if next > 0 { anchors[next - 1].plus(1) } else { Point { before: 0, after: 0 } }
    between(start, anchors.get(next) else end)
  })

  found.dedup()
  found
}

fn between(start: Point, end: Point) -> Region {
  Region {
    before: Span { start: start.before, end: end.before },
    after: Span { start: start.after, end: end.after },
  }
}

// The pins of one stretch. It's whole if each hidden line has one, and none of their runs is
// shorter.
data Fit { start: Size, pins: List<Pin>, is_whole: Bool }

fn Fit.new(stretch: Region, old_lines: [Line], new_lines: [Line]) -> Fit {
  (before, after) = (lines_in(old_lines, stretch.before), lines_in(new_lines, stretch.after))
  pins = blank_runs.pins(before, after)
  is_whole =
    pins.size == before.count(line => line.kind is :hidden) and blank_runs.has_room(before, after)
  Fit { start: stretch.before.start, pins, is_whole }
}

fn lines_in(lines: [Line], span: Span) -> [Line] {
  rest = lines[lines.partition_point(line => line.span.start < span.start)..]
  rest[..rest.partition_point(line => line.span.end <= span.end)]
}

// Matches both ends of each pinned line, and its line break. Of the letters that were kept, those
// that would cross a pin no longer are.
fn kept_around(pins: [Pin], kept: [Kept], seen: [Letter], wanted: [Letter]) -> List<Kept> {
  var found = List<Kept>(), done = Point { before: 0, after: 0 }
  for pin in pins {
    start = Point { before: pin.before.start, after: pin.after.start }
    found.extend(clipped(kept, done, start))
    done = Point { before: pin.before.end, after: pin.after.end }
    found.extend([Kept { start, size: 0 }, Kept { start: done, size: 0 }])

    line_break = Point {
      before: line_feed(seen, done.before),
      after: line_feed(wanted, done.after),
    }

    if seen.get(line_break.before) is some(letter) and wanted.get(line_break.after) == letter {
      found.push(Kept { start: line_break, size: 1 })
      done = line_break.plus(1)
    }
  }

  end = Point { before: seen.size, after: wanted.size }
  found + clipped(kept, done, end) + [Kept { start: end, size: 0 }]
}

fn line_feed(text: [Letter], line_end: Size) -> Size {
  if text.get(line_end)?.char == '\r' { line_end + 1 } else { line_end }
}

fn clipped(kept: [Kept], start: Point, end: Point) -> List<Kept> {
  rest = kept[kept.partition_point(run => run.start.before + run.size < start.before)..]
  rest[..rest.partition_point(run => run.start.before <= end.before)].filter_map(run => {
    from = max(0, max(start.before - run.start.before, start.after - run.start.after))
    to = min(run.size, min(end.before - run.start.before, end.after - run.start.after))
    if from < to or from == to == run.size == 0 {
      Kept { start: run.start.plus(from), size: to - from }
    } else {
      none
    }
  })
}

// Text that was matched across a pin gets another try on its own side of it.
fn edits_between(seen: [Letter], wanted: [Letter], kept: [Kept], anchors: [Point]) -> List<Edit> {
  var edits = List<Edit>(), done = Point { before: 0, after: 0 }
  for run in kept {
    region = between(done, run.start)
    done = run.start.plus(run.size)
    if not region.differs(seen, wanted) { continue }

    Span { start, end } = region.before
    if has_any(anchors, region) {
      for change in align.edits(seen[start..end], region.after.of(wanted)) {
        edits.push(Edit { ..change, start: start + change.start, end: start + change.end })
      }
    } else {
      edits.push(align.edit_of(seen, wanted, region))
    }
  }

  edits
}

// Whether either side of a region has one of the anchors.
fn has_any(anchors: [Point], region: Region) -> Bool {
  has_any_in(anchors, region.before, it => it.before)
    or has_any_in(anchors, region.after, it => it.after)
}

fn has_any_in(anchors: [Point], span: Span, side: fn(Point) -> Size) -> Bool {
  anchors.get(anchors.partition_point(it => side(it) < span.start)) is some(next)
    and side(next) < span.end
}
