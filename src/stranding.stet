// Finds the hidden material that an edit would leave without the text that it belongs to.
//
// It's given the editor's outline, which has a placeholder for each run of hidden letters.
import ./align { Edit, removes }
import ./blank_lines
import ./letters { Letter, Role }
import ./new_copy { NewCopy }
import ./pinning
import ./reasons/copied_sentence
import ./reasons/joined_line
import ./reasons/joined_number
import ./reasons/lost_cell
import ./reasons/lost_number
import ./reasons/lost_own_words
import ./reasons/lost_surroundings
import ./rewording
import ./survey { Survey }
import ./weave { Step, gap_after }

// One way to tell what an editor did, and what that would do to the hidden material.
pub data Reading {
  edits: List<Edit>,          // to the editor's copy
  stranded: List<Size> = [],  // which of the placeholders, counted from 0
  is_deletion: Bool = false,  // whether any is stranded even without counting own words
  loosened: Size = 0,         // how many placeholders lose a character that they touch
}

// Matching by words can pair a row's words with its neighbor's, and so misplace figures whose
// labels the editor left alone. So if it strands something or joins lines, this tries by rows too.
pub fn best_reading(outline: [Letter], role: Role, wanted: [Letter]) -> Reading {
  claim if result.stranded.is_empty() { keeps_context(outline, role, result.edits) }
  claim if result.stranded.is_empty() { keeps_lines(outline, role, result.edits) }

  seen = letters.visible(outline, role)
  edits = align.edits(seen, wanted, :by_words)
  if seen.size == outline.size { return Reading { edits } }

  joins_lines = edits.any(change => seen[change.start..change.end].any(it => it.char == '\n'))
  by_words = Reading(outline, role, pinning.pinned(outline, role, wanted, edits))
  if by_words.stranded.is_empty() and not joins_lines { return by_words }

  row_edits = align.edits(seen, wanted, :by_rows)
  by_rows = Reading(outline, role, pinning.pinned(outline, role, wanted, row_edits))
  if is_better(by_rows, by_words) { by_rows } else { by_words }
}

// Whether every hidden line keeps a line to itself.
pub spec fn keeps_lines(outline: [Letter], role: Role, edits: [Edit]) -> Bool {
  if outline.all(letter => role.sees(letter)) { return true }
  steps = weave.weave(outline, role, edits)
  joined_line.are_apart(
    letters.visible(outline, role),
    letters.visible(weave.text_after(steps), role),
    weave.sites_of(steps, role),
  )
}

// Whether every placeholder but a hidden line keeps a character that it touches, and every one
// keeps more than half of the own words of any sentence that it's in.
pub spec fn keeps_context(outline: [Letter], role: Role, edits: [Edit]) -> Bool {
  if outline.all(letter => role.sees(letter)) { return true }
  steps = weave.weave(outline, role, edits)
  every i, step in steps {
    role.sees(step.letter)
      or not loses_context(
        letters.visible(outline, role),
        steps,
        role,
        edits,
        gap_after(steps[..i], role, :added),
        gap_after(steps[..i], role, :removed),
      )
  }
}

spec fn loses_context(
  seen: [Letter],
  steps: [Step],
  role: Role,
  edits: [Edit],
  gap: Int,
  new_gap: Int,
) -> Bool {
  (removes(edits, gap - 1) and removes(edits, gap) and not blank_lines.is_on_blank_line(seen, gap))
    or (Size.of(gap) is some(from)
      and Size.of(new_gap) is some(to)
      and rewording.is_stripped(
        seen,
        NewCopy(steps.filter(step => role.sees(step.letter))),
        from,
        to,
      ))
}

// A custodian is asked when in doubt. So matching by rows never clears what looks like a deletion,
// and can't clear a save by pulling figures out of their places.
fn is_better(by_rows: Reading, by_words: Reading) -> Bool {
  if not by_rows.stranded.is_empty() { return by_rows.stranded.size < by_words.stranded.size }
  not by_words.is_deletion and by_rows.loosened <= by_words.loosened
}

// Each reason is described in README.md under the name of its module.
fn Reading.new(outline: [Letter], role: Role, take edits: List<Edit>) -> Reading {
  claim result.edits == old edits
  claim if result.stranded.is_empty() { keeps_context(outline, role, result.edits) }
  claim if result.stranded.is_empty() { keeps_lines(outline, role, result.edits) }

  survey = Survey(outline, role, edits)
  proof weave.visible_after(weave.weave(outline, role, edits), role)
  deleted = lost_surroundings.stranded(survey)
  var stranded = deleted
    + lost_own_words.stranded(survey)
    + copied_sentence.stranded(survey)
    + lost_cell.stranded(survey)
    + lost_number.stranded(survey)
    + joined_number.stranded(survey)

  // This is last, since what is stranded anyway doesn't count against a hidden line.
  stranded.extend(joined_line.stranded(survey, Set.of(stranded.map(site => site.index))))

  Reading {
    edits,
    stranded: Set.of(stranded.map(site => site.index)).keys().sorted(),
    is_deletion: not deleted.is_empty(),
    loosened: survey.sites.count(site => survey.loosens(site.gap)),
  }
}
