// What one reading of a save would do to the editor's copy. Every reason for stranding something
// is judged from this.
import ./align { Edit, removes }
import ./blank_lines { Lines }
import ./letters { Letter, Role }
import ./new_copy { NewCopy }
import ./numbering { Scales }
import ./prose { Gaps }
import ./weave { Site }

// The fields below `sites` are all about the copy before the save.
pub type Survey {
  pub readonly before: List<Letter>,
  pub readonly after: NewCopy,
  pub readonly sites: List<Site>,
  pub readonly is_removed: List<Bool>,
  pub readonly lines: Lines,
  pub readonly scales: Scales,
  pub readonly sentences: List<Context>,
  pub readonly clauses: List<Context>,
}
  claim @is_removed.size == @before.size and @lines.are_of(@before)

pub fn Survey.new(outline: [Letter], role: Role, edits: [Edit]) -> Survey {
  spec woven = weave.weave(outline, role, edits)
  claim result.before == letters.visible(outline, role)
  claim result.after == NewCopy(woven.filter(step => role.sees(step.letter)))
  claim result.sites == weave.sites_of(woven, role)
  claim every at in 0..result.before.size { result.is_removed[at] == removes(edits, at) }
  claim every change in edits {
    change.start >= change.end or change.end <= result.before.size
  }

  (before, steps) = (letters.visible(outline, role), weave.weave(outline, role, edits))
  (is_removed, scales) = (align.removed_letters(before.size, edits), Scales(before))
  in_numbers = scales.in_numbers_once_edited(before, is_removed)
  Survey {
    after: NewCopy(steps.filter(step => role.sees(step.letter))),
    sites: weave.sites_of(steps, role),
    lines: Lines(before),
    sentences: contexts(before, is_removed, in_numbers, prose.starts_sentence),
    clauses: contexts(before, is_removed, in_numbers, prose.starts_clause),
    before,
    is_removed,
    scales,
  }
}

// Whether a letter that touches this gap is removed.
pub fn Survey.loosens(self, gap: Size) -> Bool {
  @is_removed.get(gap - 1) == true or @is_removed.get(gap) == true
}

// A sentence or a clause that has words, with the gaps that lie in it.
pub data Context { gaps: Gaps, keeps_a_word: Bool }

pub fn first_not_before(all: [Context], gap: Size) -> Size {
  all.partition_point(context => context.gaps.end <= gap)
}

pub fn context_at(all: [Context], gap: Size) -> Context? {
  context = try all.get(first_not_before(all, gap))
  if context.gaps.start <= gap { context } else { none }
}

fn contexts(
  seen: [Letter],
  is_removed: [Bool],
  in_numbers: [Bool],
  starts: fn([Letter], Size) -> Bool,
) -> List<Context> {
  prose.pieces(seen, prose.whole(seen), starts).filter_map(piece => {
    var has_a_word = false, keeps_a_word = false
    for at in piece.start..piece.end {
      if in_numbers[at] or not prose.is_in_word(seen[at]) { continue }
      has_a_word = true
      keeps_a_word = not is_removed[at]
      if keeps_a_word { break }
    }

    if not has_a_word { return none }

    // What is hidden right before the first word ends in its own space or line break, so it stands
    // apart. What is hidden after a last piece that is left open completes it.
    first_gap = if prose.is_in_word(seen[piece.start]) { piece.start + 1 } else { piece.start }
    last_gap = if starts(seen, piece.end) { piece.end - 1 } else { piece.end }
    Context { gaps: Gaps { start: first_gap, end: last_gap + 1 }, keeps_a_word }
  })
}
