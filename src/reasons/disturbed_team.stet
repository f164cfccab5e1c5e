// Notices a save that changes a team's copy, though nothing in that copy was edited. An editor who
// reorders passages that they share with different teams can carry one past something hidden.
import ../letters { Letter, Role, visible }
import ../outline { might_read }

// It takes the editor's outline before and after the save. The editor mustn't learn who may read
// what is hidden, so this supposes that every team may.
pub fn disturbs_team(before: [Letter], after: [Letter], editor: Role, all_roles: [Role]) -> Bool {
  (seen, wanted) = (visible(before, editor), visible(after, editor))
  all_roles.any(other => {
    visible(seen, other) == visible(wanted, other)
      and might_read(before, other, editor) != might_read(after, other, editor)
  })
}
