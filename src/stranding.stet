// Finds the hidden material that an edit would leave without the text that it belongs to.
//
// The editor learns whether there is any. So `Survey` is given only what they can see, and never
// the hidden wording.
import ./align { Edit }
import ./letters { Letter, Role }
import ./prose { Span }

// Returns the runs of hidden letters that these edits strand, as positions in the full text.
pub fn stranded(text: [Letter], role: Role, edits: [Edit]) -> List<Span> {
  survey = Survey(letters.visible(text, role), edits)
  var found = List<Span>(), run_start: Size = 0, gap: Size = 0
  for at in 0..=text.size {
    if at < text.size and not role.sees(text[at]) { continue }
    if run_start < at and survey.strands(gap) { found.push(Span { start: run_start, end: at }) }
    run_start = at + 1
    gap += 1
  }

  found
}

// A sentence or a clause that has words, with the gaps that lie in it. Gap n is the place in the
// editor's copy that has n letters before it.
data Unit { gaps: Span, keeps_a_word: Bool }

type Survey { is_removed: List<Bool>, sentences: List<Unit>, clauses: List<Unit> }

fn Survey.new(seen: [Letter], edits: [Edit]) -> Survey {
  var is_removed = List.filled(seen.size, false)
  for change in edits {
    for at in change.start..change.end { is_removed[at] = true }
  }

  Survey {
    sentences: units(seen, is_removed, prose.starts_sentence),
    clauses: units(seen, is_removed, prose.starts_clause),
    is_removed,
  }
}

fn Survey.strands(self, gap: Size) -> Bool {
  is_inside_removal = 0 < gap < @is_removed.size and @is_removed[gap - 1] and @is_removed[gap]
  if is_inside_removal { return true }
  if unit_at(@clauses, gap) is some(clause) and not clause.keeps_a_word { return true }
  if unit_at(@sentences, gap) is some(sentence) { return not sentence.keeps_a_word }

  // It stands between sentences, and either of them is enough to keep its place.
  next = first_not_before(@sentences, gap)
  neighbors = @sentences[max(next - 1, 0)..min(next + 1, @sentences.size)]
  not neighbors.is_empty() and not neighbors.any(sentence => sentence.keeps_a_word)
}

fn first_not_before(all: [Unit], gap: Size) -> Size {
  all.partition_point(unit => unit.gaps.end <= gap)
}

fn unit_at(all: [Unit], gap: Size) -> Unit? {
  unit = try all.get(first_not_before(all, gap))
  if unit.gaps.start <= gap { unit } else { none }
}

fn units(
  seen: [Letter],
  is_removed: [Bool],
  starts_unit: fn([Letter], Size) -> Bool,
) -> List<Unit> {
  var found = List<Unit>(), start: Size = 0, has_a_word = false, keeps_a_word = false
  for at, letter in seen {
    if prose.is_in_word(letter) {
      has_a_word = true
      if not is_removed[at] { keeps_a_word = true }
    }

    is_closed = starts_unit(seen, at + 1)
    if not is_closed and at + 1 < seen.size { continue }
    if has_a_word {
      // What is hidden right before a unit's first word ends in its own space or line break, so it
      // stands apart. What is hidden after a last unit that is left open completes it.
      first_gap = if prose.is_in_word(seen[start]) { start + 1 } else { start }
      last_gap = if is_closed { at } else { at + 1 }
      found.push(Unit { gaps: Span { start: first_gap, end: last_gap + 1 }, keeps_a_word })
    }

    start = at + 1
    has_a_word = false
    keeps_a_word = false
  }

  found
}
