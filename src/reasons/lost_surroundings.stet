// Notices a save that deletes the text around something hidden: the characters on both sides of it,
// every word of its clause or sentence, or the sentences on both sides of a hidden paragraph.
import ../blank_lines { is_on_blank_line }
import ../survey { Survey, context_at, first_not_before }
import ../weave { Site }

pub fn stranded(survey: Survey) -> List<Site> {
  claim if result.is_empty() {
    every site in survey.sites {
      if survey.is_removed.get(site.gap - 1) == true and survey.is_removed.get(site.gap) == true {
        is_on_blank_line(survey.before, site.gap)
      }
    }
  }

  survey.sites.filter(site => strands(survey, site.gap))
}

fn strands(survey: Survey, gap: Size) -> Bool {
  is_inside_removal =
    0 < gap < survey.is_removed.size and survey.is_removed[gap - 1] and survey.is_removed[gap]
  if is_inside_removal and not keeps_blank_line(survey, gap) { return true }
  if context_at(survey.clauses, gap) is some(clause) and not clause.keeps_a_word { return true }
  if context_at(survey.sentences, gap) is some(sentence) { return not sentence.keeps_a_word }

  // It stands between sentences, and either of them is enough to keep its place.
  next = first_not_before(survey.sentences, gap)
  neighbors = survey.sentences[max(next - 1, 0)..min(next + 1, survey.sentences.size)]
  not neighbors.is_empty() and not neighbors.any(sentence => sentence.keeps_a_word)
}

// A hidden line belongs to its line break, and not to the spaces and tabs around it.
fn keeps_blank_line(survey: Survey, gap: Size) -> Bool {
  numbers = survey.lines.numbers
  line_break = numbers.partition_point(line => line <= numbers[gap]) - 1
  survey.lines.is_blank_at(gap) and survey.is_removed.get(line_break) == false
}
