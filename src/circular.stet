// One circular. Its text is private to this module, which only gives out a role's copy of it.
import server/store
import ./letters { Letter, Role, max_teams, visible }
import ./markup
import ./roles { RoleName }

pub type Title = Text where 1 <= it.char_count() <= 200

// Each role counts the versions of its own copy, from 1.
pub type Revision = Int where it >= 1

pub type Circular {
  pub readonly title: Title,
  pub readonly teams: List<RoleName>,
  text: List<Letter>,
  revisions: List<Revision>,  // The custodians' comes first, and then each team's.
} where teams.size <= max_teams and revisions.size == teams.size + 1

pub Circular is store.Row

pub fn Circular.new(title: Title, teams: [RoleName], take text: List<Letter>) -> Circular {
  require teams.size <= max_teams

  Circular { title, teams: copy teams, text, revisions: List.filled(teams.size + 1, 1) }
}

// Returns none if the circular isn't shared with that role.
pub fn Circular.role_named(self, name: Str) -> Role? {
  if name == roles.custodian { return :custodian }
  :team(try @teams.find_where(team => team == name))
}

pub fn Circular.revision(self, role: Role) -> Revision {
  match role {
    :custodian => @revisions[0]
    :team(seat) => @revisions[seat + 1]
  }
}

pub fn Circular.copy_for(self, role: Role) -> List<Letter> { visible(@text, role) }

// The same, as the text that is downloaded.
pub fn Circular.text_for(self, role: Role) -> Text { markup.render(@copy_for(role), @teams) }

// The new team can read the public text, and no passage yet.
pub fn Circular.share_with(edit self, team: RoleName) {
  require @teams.size < max_teams

  @teams.push(team)
  @revisions.push(1)
}
