// Notices a save that takes a hidden paragraph's number. To the editor, that paragraph is empty.
import ../numbering { no_scales }
import ../survey { Survey }
import ../weave { Site }

pub fn stranded(survey: Survey) -> List<Site> {
  was_numbered = survey.scales.in_empty_paragraphs(survey.before)
  is_numbered = no_scales.in_empty_paragraphs(survey.after.text)
  survey.sites.filter(site => {
    survey.loosens(site.gap) and was_numbered[site.gap] and not is_numbered[site.new_gap]
  })
}
