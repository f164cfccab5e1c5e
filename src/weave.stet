// Carries a role's edits from its copy over to the full text, around what is hidden from it.
import ./align { Edit }
import ./letters { Letter, Role }
import ./prose

pub type Fate = kept | removed | added

// A list of these tells what becomes of each letter of the full text, and where new ones go.
pub data Step { letter: Letter, fate: Fate }

// Where something is hidden in the editor's copy: at `gap` before the save, and at `new_gap` after
// it. `index` counts the sites from 0.
pub data Site { index: Size, gap: Size, new_gap: Size }

pub fn text_before(steps: [Step]) -> List<Letter> {
  steps.filter(step => step.fate is not :added).map(step => step.letter)
}

pub fn text_after(steps: [Step]) -> List<Letter> {
  steps.filter(step => step.fate is not :removed).map(step => step.letter)
}

// The edits' positions count only the letters that the role sees.
pub fn weave(text: [Letter], role: Role, edits: [Edit]) -> List<Step> {
  require edits.all(change => change.added.all(letter => role.sees(letter)))

  // Whatever the edits are, the old letters all come in their old order, so each hidden one has the
  // same surviving text before and after it. And no hidden letter is removed or added.
  claim text_before(result) == text
  claim every step in result { step.fate is :kept or role.sees(step.letter) }
  claim letters.hidden(text_after(result), role) == letters.hidden(text, role)

  // A letter survives unless an edit removes it.
  claim removes_as_told(result, role, edits)

  seen = letters.visible(text, role)
  var steps = List<Step>(), position: Size = 0, next: Size = 0
  for letter in text {
    is_visible = role.sees(letter)
    while next < edits.size and edits[next].end <= position {
      invariant position == gap_after(steps, role, :added)

      if not is_visible and follows_hidden(seen, edits[next]) { break }
      steps.append(additions(edits[next]))
      next += 1
    }

    is_removed = is_visible and next < edits.size and edits[next].start <= position
    steps.push(Step { letter, fate: if is_removed { :removed } else { :kept } })
    if is_visible { position += 1 }
  }

  for change in edits[next..] { steps.append(additions(change)) }
  proof hidden_letters_stay(steps, role)
  steps
}

// Returns one for each hidden letter, which in an outline stands for a whole run.
pub fn sites_of(steps: [Step], role: Role) -> List<Site> {
  claim result.size == steps.count(step => not role.sees(step.letter))
  claim every i, step in steps {
    role.sees(step.letter)
      or (result.get(steps[..i].count(it => not role.sees(it.letter))) is some(site)
        and site.gap == gap_after(steps[..i], role, :added)
        and site.new_gap == gap_after(steps[..i], role, :removed))
  }

  var sites = List<Site>(), gap: Size = 0, new_gap: Size = 0
  for step in steps {
    if role.sees(step.letter) {
      if step.fate is not :added { gap += 1 }
      if step.fate is not :removed { new_gap += 1 }
    } else {
      sites.push(Site { index: sites.size, gap, new_gap })
    }
  }

  sites
}

spec fn removes_as_told(steps: [Step], role: Role, edits: [Edit]) -> Bool {
  every i, step in steps {
    step.fate is not :removed or align.removes(edits, gap_after(steps[..i], role, :added))
  }
}

// How many of these letters are in the role's copy, without those that are added or removed.
pub spec fn gap_after(steps: [Step], role: Role, without: Fate) -> Int {
  steps.count(step => role.sees(step.letter) and step.fate != without)
}

proof fn hidden_letters_stay(steps: [Step], role: Role) {
  require every step in steps { step.fate is :kept or role.sees(step.letter) }

  claim letters.hidden(text_after(steps), role) == letters.hidden(text_before(steps), role)

  if not steps.is_empty() { hidden_letters_stay(steps[..steps.size - 1], role) }
}

// The role's own steps give its new copy.
pub proof fn visible_after(steps: [Step], role: Role) {
  claim text_after(steps.filter(step => role.sees(step.letter)))
    == letters.visible(text_after(steps), role)

  if not steps.is_empty() { visible_after(steps[..steps.size - 1], role) }
}

fn additions(change: Edit) -> List<Step> {
  change.added.map(letter => Step { letter, fate: :added })
}

// New text takes the place of what it replaces. But if it replaces nothing, and is typed right
// where something is hidden, it could go on either side. This guesses from what the editor can see.
fn follows_hidden(seen: [Letter], change: Edit) -> Bool {
  if change.start < change.end { return false }
  first = change.added.first() else return false
  previous = seen.get(change.start - 1) else Letter { char: '\n' }

  is_whole_lines = previous.char == '\n' and change.added.last()?.char == '\n'
  if is_whole_lines { return false }

  match first.char {
    '\r' | '\n' | ',' | '.' | ';' | ':' | '%' | ')' => true  // It closes what comes before it.
    ' ' | '\t' => not prose.ends_sentence(previous)  // After a full stop, it begins a sentence.
    else => seen.get(change.end) is some(following) and prose.is_in_word(following)
  }
}
