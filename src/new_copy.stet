// What some edits make of a copy, and where each of its letters ends up.
import ./align { Edit }
import ./letters { Letter }
import ./weave { Step }

// `places` has where each letter of the old copy is in `text`, and then where its end is. A letter
// that isn't kept is where its replacement begins.
pub data NewCopy { text: List<Letter>, places: List<Size>, is_kept: List<Bool> }

pub fn NewCopy.of(before: [Letter], edits: [Edit]) -> NewCopy {
  NewCopy(weave.weave(before, :custodian, edits))
}

// Takes the steps of the editor's own copy.
pub fn NewCopy.new(steps: [Step]) -> NewCopy {
  claim result.text == weave.text_after(steps)
  claim result.is_kept.size == steps.count(step => step.fate is not :added)
  claim result.places.size == result.is_kept.size + 1 and result.places.last() == result.text.size
  claim every i, step in steps {
    at = steps[..i].count(it => it.fate is not :added)
    step.fate is :added
      or (result.is_kept.get(at) == (step.fate is :kept)
        and result.places.get(at) == steps[..i].count(it => it.fate is not :removed))
  }

  var text = List<Letter>(), places = List<Size>(), is_kept = List<Bool>()
  text.reserve(steps.size)
  places.reserve(steps.size + 1)
  for step in steps {
    if step.fate is not :added {
      places.push(text.size)
      is_kept.push(step.fate is :kept)
    }

    if step.fate is not :removed { text.push(step.letter) }
  }

  places.push(text.size)
  NewCopy { text, places, is_kept }
}
