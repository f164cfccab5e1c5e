part of outline

proof fn run_is_one_placeholder(before: [Letter], run: [Letter], role: Role) {
  require not run.is_empty() and every letter in run { not role.sees(letter) }

  claim outline_of(before + run, role) == outline_of(before + [placeholder], role)

  if run.size > 1 { run_is_one_placeholder(before, run[..run.size - 1], role) }
}

proof fn later_runs_are_unused(
  outline: [Letter],
  one: [List<Letter>],
  other: [List<Letter>],
  role: Role,
) {
  require placeholders_in(outline, role) <= min(one.size, other.size)
  require every i in 0..placeholders_in(outline, role) { one[i] == other[i] }

  claim filled(outline, one, role) == filled(outline, other, role)

  if not outline.is_empty() {
    later_runs_are_unused(outline[..outline.size - 1], one, other, role)
  }
}

// Filling gives the role the outline's copy, and hides just the runs from it.
proof fn filling_hides_the_runs(outline: [Letter], runs: [List<Letter>], role: Role) {
  require are_hidden(runs, role) and placeholders_in(outline, role) <= runs.size

  claim filled(outline, runs, role).filter(letter => role.sees(letter))
    == outline.filter(letter => role.sees(letter))
  claim filled(outline, runs, role).filter(letter => not role.sees(letter))
    == joined(runs[..placeholders_in(outline, role)])

  if outline.last() is some(last) {
    rest = outline[..outline.size - 1]
    filling_hides_the_runs(rest, runs, role)
    if not role.sees(last) {
      run = runs[placeholders_in(rest, role)]
      prove run.filter(letter => role.sees(letter)) == []
      prove run.filter(letter => not role.sees(letter)) == run
      prove runs[..placeholders_in(outline, role)] == runs[..placeholders_in(rest, role)] + [run]
    }
  }
}

// What a reader gets of a filled text depends only on their own letters, and where the placeholders
// are.
pub proof fn same_for_a_reader(
  one: [Letter],
  other: [Letter],
  runs: [List<Letter>],
  role: Role,
  reader: Role,
) {
  require might_read(one, reader, role) == might_read(other, reader, role)

  claim filled(one, runs, role).filter(letter => reader.sees(letter))
    == filled(other, runs, role).filter(letter => reader.sees(letter))

  filling_for_a_reader(one, runs, role, reader)
  filling_for_a_reader(other, runs, role, reader)
}

proof fn filling_for_a_reader(outline: [Letter], runs: [List<Letter>], role: Role, reader: Role) {
  claim filled(outline, runs, role).filter(letter => reader.sees(letter))
    == filled(outline.filter(letter => reader.sees(letter) or not role.sees(letter)), runs, role)
      .filter(letter => reader.sees(letter))

  if not outline.is_empty() {
    filling_for_a_reader(outline[..outline.size - 1], runs, role, reader)
  }
}
