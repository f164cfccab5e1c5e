// Notices a save that runs a hidden figure into a digit, or into something else that is hidden and
// so may be one.
import ../letters { Letter }
import ../prose
import ../survey { Survey, context_at }
import ../weave { Site }

pub fn stranded(survey: Survey) -> List<Site> {
  (gaps, new_gaps) = (survey.sites.map(site => site.gap), survey.sites.map(site => site.new_gap))
  survey.sites.filter(site => {
    before = Digits(survey.before, gaps, site.index)
    after = Digits(survey.after.text, new_gaps, site.index)
    is_figure(survey, site.gap)
      and ((after.on_left and not before.on_left) or (after.on_right and not before.on_right))
  })
}

// What is hidden between sentences is a paragraph, and those may come together.
fn is_figure(survey: Survey, gap: Size) -> Bool {
  is_mid_sentence = not prose.starts_sentence(survey.before, gap)
    and not prose.ends_sentence(survey.before[gap - 1])
  is_mid_sentence or context_at(survey.sentences, gap) is not none
}

// On which sides something hidden may touch a digit.
data Digits { on_left: Bool, on_right: Bool }

// `gaps` has where each hidden run is in the copy, and `index` is the one to look beside.
fn Digits.new(text: [Letter], gaps: [Size], index: Size) -> Digits {
  gap = gaps[index]
  Digits {
    on_left: gaps.get(index - 1) == gap or text.get(gap - 1)?.char.is_digit() == true,
    on_right: gaps.get(index + 1) == gap or text.get(gap)?.char.is_digit() == true,
  }
}
