// Works out what a save would do, and whether a custodian has to decide on it.
//
// The editor learns whether their save is held. So this is given only their outline of the
// circular.
import ./letters { Letter, Role, visible }
import ./outline { might_read }
import ./reasons/disturbed_team
import ./reasons/released_wording
import ./stranding { Reading }
import ./weave

// Why a save needs a custodian.
pub type Concern = strands_passage | releases_wording | disturbs_team

pub data Plan {
  outline: List<Letter>,  // after the save, with every placeholder kept
  stranded: List<Size>,   // which of the placeholders, counted from 0
  concerns: List<Concern>,
}

pub fn Plan.new(before: [Letter], role: Role, wanted: [Letter], all_roles: [Role]) -> Plan {
  // So what weave claims about the places of hidden letters holds for the placeholders.
  spec reading = stranding.best_reading(before, role, wanted)
  claim result.outline == weave.text_after(weave.weave(before, role, reading.edits))
  claim outline.placeholders_in(result.outline, role) == outline.placeholders_in(before, role)
  claim visible(result.outline, role) == wanted

  claim result.stranded == reading.stranded
  claim result.concerns.has(:strands_passage) == not result.stranded.is_empty()
  claim if result.concerns.is_empty() { stranding.keeps_context(before, role, reading.edits) }
  claim if result.concerns.is_empty() { stranding.keeps_lines(before, role, reading.edits) }

  claim every other in all_roles {
    if result.concerns.is_empty()
        and visible(visible(before, role), other) == visible(wanted, other) {
      might_read(result.outline, other, role) == might_read(before, other, role)
    }
  }

  seen = visible(before, role)
  Reading { edits, stranded, .. } = stranding.best_reading(before, role, wanted)
  after = weave.text_after(weave.weave(before, role, edits))
  if visible(after, role) != wanted { panic("the edits don't give the copy that was sent") }

  var concerns = List<Concern>()
  if not stranded.is_empty() { concerns.push(:strands_passage) }
  if role is :team(_) and released_wording.releases_wording(seen, wanted, edits) {
    concerns.push(:releases_wording)
  }

  if disturbed_team.disturbs_team(before, after, role, all_roles) { concerns.push(:disturbs_team) }
  Plan { outline: after, stranded, concerns }
}
