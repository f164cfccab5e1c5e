// Splits a text into its outline for a role, and the runs of letters that are hidden from that
// role.
//
// An outline is the role's copy, with one placeholder wherever something is hidden. It has no trace
// of the hidden wording, its length or its readers, so whatever is worked out from it can't give
// those away.
part proofs/outline

import ./letters { Letter, Role, hidden, visible }

// No team may read this.
const placeholder = Letter { char: '_', readers: :only(0) }

// There's a run for each placeholder, in order.
pub data Split { outline: List<Letter>, runs: List<List<Letter>> }

pub fn split(text: [Letter], role: Role) -> Split {
  claim result.outline == outline_of(text, role)
  claim result.runs.size == placeholders_in(result.outline, role)
  claim are_hidden(result.runs, role)
  claim filled(result.outline, result.runs, role) == text
  claim visible(result.outline, role) == visible(text, role)
  claim joined(result.runs) == hidden(text, role)

  var outline = List<Letter>(), runs = List<List<Letter>>()
  for at, letter in text {
    invariant outline == outline_of(text[..at], role)
    invariant runs.size == placeholders_in(outline, role)
    invariant filled(outline, runs, role) == text[..at]
    invariant if at > 0 and not role.sees(text[at - 1]) {
      outline.last() == placeholder and not role.sees(placeholder)
    }

    spec outline_before = outline
    spec runs_before = runs
    if role.sees(letter) {
      outline.push(letter)
    } else if at > 0 and not role.sees(text[at - 1]) {
      runs[runs.size - 1].push(letter)
      proof later_runs_are_unused(outline[..outline.size - 1], runs_before, runs, role)
    } else {
      outline.push(placeholder)
      runs.push([letter])
      proof later_runs_are_unused(outline_before, runs_before, runs, role)
    }
  }

  proof filling_hides_the_runs(outline, runs, role)
  Split { outline, runs }
}

// Puts the runs back in place of the placeholders.
pub fn fill(outline: [Letter], runs: [List<Letter>], role: Role) -> List<Letter> {
  proved require runs.size == placeholders_in(outline, role) and are_hidden(runs, role)

  claim result == filled(outline, runs, role)
  claim visible(result, role) == visible(outline, role)
  claim hidden(result, role) == joined(runs)

  var text = List<Letter>(), next: Size = 0
  for at, letter in outline {
    invariant next == placeholders_in(outline[..at], role)
      and text == filled(outline[..at], runs, role)

    if role.sees(letter) {
      text.push(letter)
    } else {
      text.extend(runs[next])
      next += 1
    }
  }

  proof filling_hides_the_runs(outline, runs, role)
  text
}

// For each placeholder, how many letters of the role's copy come before it.
pub fn hidden_gaps(outline: [Letter], role: Role) -> List<Size> {
  var gaps = List<Size>()
  for at, letter in outline {
    if not role.sees(letter) { gaps.push(at - gaps.size) }
  }

  gaps
}

// The letters that `reader` might be able to read, for all that `editor` knows.
pub fn might_read(text: [Letter], reader: Role, editor: Role) -> List<Letter> {
  text.filter(letter => reader.sees(letter) or not editor.sees(letter))
}

pub spec fn outline_of(text: [Letter], role: Role) -> [Letter] {
  last = text.last() else return []
  rest = text[..text.size - 1]
  if role.sees(last) { return outline_of(rest, role) + [last] }
  if rest.last() is some(previous) and not role.sees(previous) { return outline_of(rest, role) }
  outline_of(rest, role) + [placeholder]
}

pub spec fn placeholders_in(outline: [Letter], role: Role) -> Int {
  outline.count(letter => not role.sees(letter))
}

pub spec fn are_hidden(runs: [List<Letter>], role: Role) -> Bool {
  every run in runs {
    every letter in run { not role.sees(letter) }
  }
}

pub spec fn joined(runs: [List<Letter>]) -> [Letter] { runs.flat_map(run => run) }

pub spec fn filled(outline: [Letter], runs: [List<Letter>], role: Role) -> [Letter] {
  last = outline.last() else return []
  rest = outline[..outline.size - 1]
  if role.sees(last) { return filled(rest, runs, role) + [last] }
  if placeholders_in(rest, role) >= runs.size { return filled(rest, runs, role) }
  filled(rest, runs, role) + runs[placeholders_in(rest, role)]
}

// Replacing something hidden with anything else that is hidden leaves the outline as it was.
pub proof fn outline_ignores_wording(
  before: [Letter],
  one: [Letter],
  other: [Letter],
  after: [Letter],
  role: Role,
) {
  require not one.is_empty() and every letter in one { not role.sees(letter) }
  require not other.is_empty() and every letter in other { not role.sees(letter) }

  claim outline_of(before + one + after, role) == outline_of(before + other + after, role)

  if not after.is_empty() {
    outline_ignores_wording(before, one, other, after[..after.size - 1], role)
  } else {
    run_is_one_placeholder(before, one, role)
    run_is_one_placeholder(before, other, role)
  }
}
