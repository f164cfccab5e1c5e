// One circular. Its text is private to this module, which only gives out a role's copy of it.
import server/store
import ./align { Edit }
import ./letters { Letter, Role, hidden, max_teams, visible }
import ./markup
import ./prose { Span }
import ./release
import ./roles { RoleName }
import ./stranding { Reading }
import ./weave

pub type Title = Text where 1 <= it.char_count() <= 200

// Each role counts the versions of its own copy, from 1.
pub type Revision = Int where it >= 1

pub type Circular {
  pub readonly title: Title,
  pub readonly teams: List<RoleName>,
  text: List<Letter>,
  revisions: List<Revision>,  // The custodians' comes first, and then each team's.
} where teams.size <= max_teams and revisions.size == teams.size + 1

pub Circular is store.Row

pub fn Circular.new(title: Title, teams: [RoleName], take text: List<Letter>) -> Circular {
  require teams.size <= max_teams

  Circular { title, teams: copy teams, text, revisions: List.filled(teams.size + 1, 1) }
}

// Returns none if the circular isn't shared with that role.
pub fn Circular.role_named(self, name: Str) -> Role? {
  if name == roles.custodian { return :custodian }
  :team(try @teams.find_where(team => team == name))
}

pub fn Circular.name_of(self, role: Role) -> RoleName {
  if role is :team(seat) { @teams[seat] } else { roles.custodian }
}

pub fn Circular.revision(self, role: Role) -> Revision { @revisions[index_of(role)] }

fn index_of(role: Role) -> Size {
  claim role_at(result) == role

  match role {
    :custodian => 0
    :team(seat) => seat + 1
  }
}

fn role_at(index: Size) -> Role {
  if index == 0 { :custodian } else { :team(index - 1) }
}

pub fn Circular.all_roles(self) -> List<Role> { List.filled_by(@revisions.size, role_at) }

pub fn Circular.copy_for(self, role: Role) -> List<Letter> {
  claim every letter in result { role.sees(letter) }
  claim result.size == @text.count(letter => role.sees(letter))

  visible(@text, role)
}

// The same, as the text that is downloaded.
pub fn Circular.text_for(self, role: Role) -> Text { markup.render(@copy_for(role), @teams) }

// What is hidden from a role makes no difference to its download.
pub proof fn download_ignores_hidden(one: Circular, other: Circular, role: Role) {
  require one.teams == other.teams and visible(one.text, role) == visible(other.text, role)

  claim one.text_for(role) == other.text_for(role)
}

// Whether the same letters are hidden from this role in both, in the same order.
pub fn Circular.hides_the_same(self, other: Circular, role: Role) -> Bool {
  hidden(@text, role) == hidden(other.text, role)
}

// The new team can read the public text, and no passage yet.
pub fn Circular.share_with(edit self, team: RoleName) {
  require @teams.size < max_teams

  @teams.push(team)
  @revisions.push(1)
}

// Makes `wanted` the role's copy. Returns false and changes nothing if a custodian has to decide.
pub fn Circular.save(edit self, role: Role, wanted: [Letter]) -> Bool {
  require wanted.all(letter => role.sees(letter))

  claim hidden(@text, role) == hidden(old @text, role)
  claim if result { visible(@text, role) == wanted } else { identical(self, old self) }
  claim counts_revisions(old self, self)

  // So what weave claims about the places of hidden letters holds for the stored text.
  spec sent_edits = stranding.best_reading(old @text, role, wanted).edits
  claim if result {
    @text == weave.text_after(weave.weave(old @text, role, sent_edits))
  }

  // An edit confined to what another role can't read leaves its copy and its revision alone.
  claim every index in 0..@revisions.size {
    if visible(wanted, role_at(index)) == visible(visible(old @text, role), role_at(index)) {
      visible(@text, role_at(index)) == visible(old @text, role_at(index))
        and @revisions[index] == (old @revisions)[index]
    }
  }

  plan = @plan(role, wanted)
  if not plan.concerns.is_empty() { return false }
  @revise(plan.text)
  true
}

// Makes a save that a custodian has accepted.
pub fn Circular.accept(edit self, role: Role, wanted: [Letter], removes_stranded: Bool) {
  require wanted.all(letter => role.sees(letter))

  claim removes_stranded or hidden(@text, role) == hidden(old @text, role)
  claim visible(@text, role) == wanted
  claim counts_revisions(old self, self)

  plan = @plan(role, wanted)
  if removes_stranded {
    removals = plan.stranded.map(span => Edit { start: span.start, end: span.end, added: [] })
    @revise(woven(align.applied(@text, removals), role, plan.edits, wanted))
  } else {
    @revise(plan.text)
  }
}

// What a save would do. It has hidden wording, so it's only for custodians.
pub data Preview { concerns: List<Concern>, stranded: List<Text>, text: Text }

pub fn Circular.preview(self, role: Role, wanted: [Letter]) -> Preview {
  plan = @plan(role, wanted)
  stranded = plan.stranded.map(span => markup.render(span.of(@text), @teams))
  Preview { concerns: plan.concerns, stranded, text: markup.render(plan.text, @teams) }
}

// Why a save needs a custodian.
pub type Concern = strands_passage | releases_wording | disturbs_team

type Plan {
  edits: List<Edit>,     // to the editor's copy
  stranded: List<Span>,  // in the full text as it is
  text: List<Letter>,    // the full text after the save, with all that's hidden kept
  concerns: List<Concern>,
}

fn Circular.plan(self, role: Role, wanted: [Letter]) -> Plan {
  seen = @copy_for(role)
  Reading { edits, stranded, .. } = stranding.best_reading(@text, role, wanted)
  text = woven(@text, role, edits, wanted)

  var concerns = List<Concern>()
  if not stranded.is_empty() { concerns.push(:strands_passage) }
  if role is :team(_) and release.releases_wording(seen, wanted) {
    concerns.push(:releases_wording)
  }

  // An editor who reorders passages that they share with different teams can carry one past
  // something hidden. That changes a team's copy, though nothing in it was edited. The
  // editor mustn't learn who may read what is hidden, so this supposes that every team may.
  disturbs = @all_roles().any(other => {
    is_same_for(other, seen, wanted)
      and might_read(@text, other, role) != might_read(text, other, role)
  })

  if disturbs { concerns.push(:disturbs_team) }
  Plan { edits, stranded, text, concerns }
}

// The letters that `reader` might be able to read, for all that `editor` knows.
fn might_read(text: [Letter], reader: Role, editor: Role) -> List<Letter> {
  claim visible(result, reader) == visible(text, reader)

  text.filter(letter => reader.sees(letter) or not editor.sees(letter))
}

fn woven(text: [Letter], role: Role, edits: [Edit], wanted: [Letter]) -> List<Letter> {
  after = weave.text_after(weave.weave(text, role, edits))
  if visible(after, role) != wanted { panic("the edits don't give the copy that was sent") }
  after
}

// Each role's revision goes up by one if its copy changed, and otherwise stays as it was.
spec fn counts_revisions(before: Circular, after: Circular) -> Bool {
  after.revisions.size == before.revisions.size and every index in 0..before.revisions.size {
    after.revisions[index] - before.revisions[index]
      == if visible(after.text, role_at(index)) == visible(before.text, role_at(index)) {
        0
      } else {
        1
      }
  }
}

// The only way that the text changes.
fn Circular.revise(edit self, take text: List<Letter>) {
  claim @text == old text and counts_revisions(old self, self)

  for index in 0..@revisions.size {
    if not is_same_for(role_at(index), @text, text) { @revisions[index] += 1 }
  }

  @text = text
}

fn is_same_for(role: Role, one: [Letter], other: [Letter]) -> Bool {
  visible(one, role) == visible(other, role)
}
