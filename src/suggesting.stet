// Suggests where each passage that a save strands should go.
import json { Json }
import ./following
import ./layout { Tag }
import ./letters { Letter, Role, visible }
import ./outline { Split }
import ./planning { Plan }

// Where a tag's passage begins in the custodians' copy, and whether the tag followed its line.
pub data Origin is Json { tag: Int, line: Int, followed: Bool }

// The tags are for the text that is left once all the stranded passages are removed.
pub data Suggestion { tags: List<Tag> = [], origins: List<Origin> = [] }

pub fn Suggestion.new(before: Split, role: Role, plan: Plan) -> Suggestion {
  if plan.stranded.is_empty() { return Suggestion {} }

  // These have an item for each hidden run, stranded or not.
  var gaps = outline.hidden_gaps(plan.outline, role), numbers = List<Int?>()
  numbers.grow_to(gaps.size, none)
  lines = first_lines(before, role)
  followed = following.new_gaps(
    visible(before.outline, role),
    visible(plan.outline, role),
    outline.hidden_gaps(before.outline, role),
  )

  var origins = List<Origin>()
  for i, index in plan.stranded {
    numbers[index] = i + 1
    if followed[index] is some(gap) { gaps[index] = gap }
    origins.push(Origin { tag: i + 1, line: lines[index], followed: followed[index] is not none })
  }

  // The sort is stable, so runs that come to one place keep their old order.
  var tags = List<Tag>(), hidden_before: Size = 0
  for index in List.filled_by(gaps.size, i => i).sorted_by(i => gaps[i]) {
    match numbers[index] {
      some(number) => tags.push(Tag { number, at: gaps[index] + hidden_before })
      none => hidden_before += before.runs[index].size
    }
  }

  Suggestion { tags, origins }
}

pub fn Suggestion.tags_without(self, drop: [Int]) -> List<Tag> {
  claim result == @tags.filter(tag => not drop.has(tag.number))

  dropped = Set.of(drop)
  @tags.filter(tag => not dropped.has(tag.number))
}

// The line of the full text on which each hidden run begins.
fn first_lines(parts: Split, role: Role) -> List<Int> {
  var lines = List<Int>(), line = 1
  for letter in parts.outline {
    if not role.sees(letter) {
      lines.push(line)
      line += parts.runs[lines.size - 1].count(it => it.char == '\n')
    } else if letter.char == '\n' {
      line += 1
    }
  }

  lines
}
