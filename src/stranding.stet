// Finds the hidden material that an edit would leave without the text that it belongs to.
//
// It's given the editor's outline, which has a placeholder for each run of hidden letters.
import ./align { Edit, removes }
import ./reasons/lost_cell
import ./reasons/copied_sentence
import ./blank_lines { Lines }
import ./reasons/joined_line
import ./letters { Letter, Role }
import ./new_copy { NewCopy }
import ./numbering { Scales }
import ./pinning
import ./prose { Span }
import ./rewording { Rewording }
import ./weave { Step, gap_after }

// One way to tell what an editor did, and what that would do to the hidden material.
pub data Reading {
  edits: List<Edit>,          // to the editor's copy
  stranded: List<Size> = [],  // which of the placeholders, counted from 0
  is_deletion: Bool = false,  // whether any is stranded even without counting own words
  loosened: Size = 0,         // how many placeholders lose a character that they touch
}

// Matching by words can pair a row's words with its neighbor's, and so misplace figures whose
// labels the editor left alone. So if it strands something or joins lines, this tries by rows too.
pub fn best_reading(outline: [Letter], role: Role, wanted: [Letter]) -> Reading {
  claim if result.stranded.is_empty() { keeps_context(outline, role, result.edits) }
  claim if result.stranded.is_empty() { keeps_lines(outline, role, result.edits) }

  seen = letters.visible(outline, role)
  edits = align.edits(seen, wanted, :by_words)
  if seen.size == outline.size { return Reading { edits } }

  joins_lines = edits.any(change => seen[change.start..change.end].any(it => it.char == '\n'))
  by_words = Reading(outline, role, pinning.pinned(outline, role, wanted, edits))
  if by_words.stranded.is_empty() and not joins_lines { return by_words }

  row_edits = align.edits(seen, wanted, :by_rows)
  by_rows = Reading(outline, role, pinning.pinned(outline, role, wanted, row_edits))
  if is_better(by_rows, by_words) { by_rows } else { by_words }
}

// Whether every hidden line keeps a line to itself.
pub spec fn keeps_lines(outline: [Letter], role: Role, edits: [Edit]) -> Bool {
  if outline.all(letter => role.sees(letter)) { return true }
  steps = weave.weave(outline, role, edits)
  joined_line.are_apart(
    letters.visible(outline, role),
    letters.visible(weave.text_after(steps), role),
    weave.sites_of(steps, role),
  )
}

// Whether every placeholder but a hidden line keeps a character that it touches, and every one
// keeps more than half of the own words of any sentence that it's in.
pub spec fn keeps_context(outline: [Letter], role: Role, edits: [Edit]) -> Bool {
  if outline.all(letter => role.sees(letter)) { return true }
  steps = weave.weave(outline, role, edits)
  every i, step in steps {
    role.sees(step.letter)
      or not loses_context(
        letters.visible(outline, role),
        steps,
        role,
        edits,
        gap_after(steps[..i], role, :added),
        gap_after(steps[..i], role, :removed),
      )
  }
}

spec fn loses_context(
  seen: [Letter],
  steps: [Step],
  role: Role,
  edits: [Edit],
  gap: Int,
  new_gap: Int,
) -> Bool {
  (removes(edits, gap - 1) and removes(edits, gap) and not blank_lines.is_on_blank_line(seen, gap))
    or (Size.of(gap) is some(from)
      and Size.of(new_gap) is some(to)
      and rewording.is_stripped(
        seen,
        NewCopy(steps.filter(step => role.sees(step.letter))),
        from,
        to,
      ))
}

// A custodian is asked when in doubt. So matching by rows never clears what looks like a deletion,
// and can't clear a save by pulling figures out of their places.
fn is_better(by_rows: Reading, by_words: Reading) -> Bool {
  if not by_rows.stranded.is_empty() { return by_rows.stranded.size < by_words.stranded.size }
  not by_words.is_deletion and by_rows.loosened <= by_words.loosened
}

fn Reading.new(outline: [Letter], role: Role, take edits: List<Edit>) -> Reading {
  claim result.edits == old edits
  claim if result.stranded.is_empty() { keeps_context(outline, role, result.edits) }
  claim if result.stranded.is_empty() { keeps_lines(outline, role, result.edits) }

  (seen, steps) = (letters.visible(outline, role), weave.weave(outline, role, edits))
  survey = Survey(seen, edits)

  old_settings = settings_in(outline, role, Scales(seen))
  new_settings = settings_in(weave.text_after(steps), role, numbering.no_scales)
  (after, sites) =
    (NewCopy(steps.filter(step => role.sees(step.letter))), weave.sites_of(steps, role))
  reworded = Rewording(seen, after)
  in_shortened_rows = lost_cell.in_shortened_rows(seen, after.text, sites)
  copied =
    copied_sentence.originals(seen, after).map(sentence => rewording.gaps_inside(seen, sentence))

  var stranded = List<Size>()
  for index, site in sites {
    invariant if stranded.is_empty() {
      every done in sites[..index] {
        not loses_context(seen, steps, role, edits, done.gap, done.new_gap)
      }
    }

    if survey.strands(site.gap)
        or reworded.strands(site.gap, site.new_gap)
        or in_shortened_rows.has(index)
        or is_in_any(copied, site.gap)
        or survey.unsettles(site.gap, old_settings[index], new_settings[index]) {
      stranded.push(index)
    }
  }

  stranded.extend(joined_line.joined(seen, after.text, sites, Set.of(stranded)))
  stranded.sort()

  Reading {
    edits,
    stranded,
    is_deletion: sites.any(site => survey.strands(site.gap)),
    loosened: sites.count(site => survey.loosens(site.gap)),
  }
}

fn is_in_any(in_order: [Span], gap: Size) -> Bool {
  in_order.get(in_order.partition_point(it => it.end <= gap)) is some(next) and next.start <= gap
}

// What is right next to a placeholder.
data Setting {
  is_numbered_paragraph: Bool,  // Its line has a number, and nothing else.
  follows_number: Bool,         // It touches a digit or another placeholder on this side.
  precedes_number: Bool,
  is_mid_sentence: Bool,
}

// Returns one for each placeholder.
fn settings_in(outline: [Letter], role: Role, scales: Scales) -> List<Setting> {
  seen = letters.visible(outline, role)
  in_empty_paragraphs = scales.in_empty_paragraphs(seen)
  var found = List<Setting>()
  for at, letter in outline {
    if role.sees(letter) { continue }
    gap = at - found.size
    found.push(Setting {
      is_numbered_paragraph: in_empty_paragraphs[gap],
      follows_number: may_be_digit(outline.get(at - 1), role),
      precedes_number: may_be_digit(outline.get(at + 1), role),
      is_mid_sentence: not prose.starts_sentence(seen, gap)
        and not prose.ends_sentence(seen[gap - 1]),
    })
  }

  found
}

fn may_be_digit(letter: Letter?, role: Role) -> Bool {
  letter is some(it) and (it.char.is_digit() or not role.sees(it))
}

// Whether a removal takes a hidden paragraph's number, or a hidden figure runs into another number.
fn Survey.unsettles(self, gap: Size, before: Setting, after: Setting) -> Bool {
  if @loosens(gap) and before.is_numbered_paragraph and not after.is_numbered_paragraph {
    return true
  }

  is_figure = before.is_mid_sentence or context_at(@sentences, gap) is not none
  is_figure
    and ((after.follows_number and not before.follows_number)
      or (after.precedes_number and not before.precedes_number))
}

// A sentence or a clause that has words, with the gaps that lie in it.
data Context { gaps: Span, keeps_a_word: Bool }

type Survey {
  is_removed: List<Bool>,
  lines: Lines,
  sentences: List<Context>,
  clauses: List<Context>,
}

fn Survey.new(seen: [Letter], edits: [Edit]) -> Survey {
  claim result.is_removed.size == seen.size and result.lines.are_of(seen)
  claim every at in 0..seen.size { result.is_removed[at] == removes(edits, at) }
  claim every change in edits { change.start >= change.end or change.end <= seen.size }

  var is_removed = List.filled(seen.size, false)
  for change in edits {
    for at in change.start..change.end { is_removed[at] = true }
  }

  in_numbers = Scales(seen).in_numbers_once_edited(seen, is_removed)
  Survey {
    lines: Lines(seen),
    sentences: contexts(seen, is_removed, in_numbers, prose.starts_sentence),
    clauses: contexts(seen, is_removed, in_numbers, prose.starts_clause),
    is_removed,
  }
}

fn Survey.strands(self, gap: Size) -> Bool {
  is_inside_removal = 0 < gap < @is_removed.size and @is_removed[gap - 1] and @is_removed[gap]
  if is_inside_removal and not @keeps_blank_line(gap) { return true }
  if context_at(@clauses, gap) is some(clause) and not clause.keeps_a_word { return true }
  if context_at(@sentences, gap) is some(sentence) { return not sentence.keeps_a_word }

  // It stands between sentences, and either of them is enough to keep its place.
  next = first_not_before(@sentences, gap)
  neighbors = @sentences[max(next - 1, 0)..min(next + 1, @sentences.size)]
  not neighbors.is_empty() and not neighbors.any(sentence => sentence.keeps_a_word)
}

// A hidden line belongs to its line break, and not to the spaces and tabs around it.
fn Survey.keeps_blank_line(self, gap: Size) -> Bool {
  line_break = @lines.numbers.partition_point(line => line <= @lines.numbers[gap]) - 1
  @lines.is_blank_at(gap) and @is_removed.get(line_break) == false
}

fn Survey.loosens(self, gap: Size) -> Bool {
  @is_removed.get(gap - 1) == true or @is_removed.get(gap) == true
}

fn first_not_before(all: [Context], gap: Size) -> Size {
  all.partition_point(context => context.gaps.end <= gap)
}

fn context_at(all: [Context], gap: Size) -> Context? {
  context = try all.get(first_not_before(all, gap))
  if context.gaps.start <= gap { context } else { none }
}

fn contexts(
  seen: [Letter],
  is_removed: [Bool],
  in_numbers: [Bool],
  starts: fn([Letter], Size) -> Bool,
) -> List<Context> {
  prose.pieces(seen, prose.whole(seen), starts).filter_map(piece => {
    var has_a_word = false, keeps_a_word = false
    for at in piece.start..piece.end {
      if in_numbers[at] or not prose.is_in_word(seen[at]) { continue }
      has_a_word = true
      keeps_a_word = not is_removed[at]
      if keeps_a_word { break }
    }

    if not has_a_word { return none }

    // What is hidden right before the first word ends in its own space or line break, so it stands
    // apart. What is hidden after a last piece that is left open completes it.
    first_gap = if prose.is_in_word(seen[piece.start]) { piece.start + 1 } else { piece.start }
    last_gap = if starts(seen, piece.end) { piece.end - 1 } else { piece.end }
    Context { gaps: Span { start: first_gap, end: last_gap + 1 }, keeps_a_word }
  })
}
