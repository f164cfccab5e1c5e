// One circular. Its text is private to this module, which only gives out a role's copy of it.
import server/store
import ./layout { Layout }
import ./letters { Letter, Role, hidden, max_teams, visible }
import ./markup
import ./outline
import ./planning { Concern, Plan }
import ./roles { RoleName }
import ./suggesting { Origin, Suggestion }

pub type Title = Text where 1 <= it.char_count() <= 200

// Each role counts the versions of its own copy, from 1.
pub type Revision = Int where it >= 1

pub type Circular {
  pub readonly title: Title,
  pub readonly teams: List<RoleName>,
  text: List<Letter>,
  revisions: List<Revision>,  // The custodians' comes first, and then each team's.
} where teams.size <= max_teams and revisions.size == teams.size + 1
  // Whatever is done to a circular, a role's revision changes just when its copy does.
  claim every method {
    @title == old @title
      and (old @teams).is_prefix_of(@teams)
      and every index in 0..(old @revisions).size {
        (@revisions[index] == (old @revisions)[index])
          == (visible(@text, role_at(index)) == visible(old @text, role_at(index)))
      }
  }

pub Circular is store.Row

pub fn Circular.new(title: Title, teams: [RoleName], take text: List<Letter>) -> Circular {
  require teams.size <= max_teams

  Circular { title, teams: copy teams, text, revisions: List.filled(teams.size + 1, 1) }
}

// Returns none if the circular isn't shared with that role.
pub fn Circular.role_named(self, name: Str) -> Role? {
  claim match result {
    some(:custodian) => name == roles.custodian
    some(:team(seat)) => name != roles.custodian and seat < @teams.size and @teams[seat] == name
    none => name != roles.custodian and @teams.all(team => team != name)
  }

  if name == roles.custodian { return :custodian }
  :team(try @teams.find_where(team => team == name))
}

pub fn Circular.name_of(self, role: Role) -> RoleName {
  if role is :team(seat) { @teams[seat] } else { roles.custodian }
}

pub fn Circular.revision(self, role: Role) -> Revision { @revisions[index_of(role)] }

fn index_of(role: Role) -> Size {
  claim role_at(result) == role

  match role {
    :custodian => 0
    :team(seat) => seat + 1
  }
}

fn role_at(index: Size) -> Role {
  if index == 0 { :custodian } else { :team(index - 1) }
}

pub fn Circular.all_roles(self) -> List<Role> { List.filled_by(@revisions.size, role_at) }

pub fn Circular.copy_for(self, role: Role) -> List<Letter> {
  claim every letter in result { role.sees(letter) }
  claim result.size == @text.count(letter => role.sees(letter))

  visible(@text, role)
}

// The same, as the text that is downloaded.
pub fn Circular.text_for(self, role: Role) -> Text { markup.render(@copy_for(role), @teams) }

// What is hidden from a role makes no difference to its download.
pub proof fn download_ignores_hidden(one: Circular, other: Circular, role: Role) {
  require one.teams == other.teams and visible(one.text, role) == visible(other.text, role)

  claim one.text_for(role) == other.text_for(role)
}

// Whether the two differ only in what is hidden from this role.
pub spec fn Circular.looks_like(self, other: Circular, role: Role) -> Bool {
  @title == other.title
    and @teams == other.teams
    and @revision(role) == other.revision(role)
    and visible(@text, role) == visible(other.text, role)
}

// Whether something is hidden from this role at the same places in both, whatever it is.
pub spec fn Circular.has_outline_of(self, other: Circular, role: Role) -> Bool {
  outline.outline_of(@text, role) == outline.outline_of(other.text, role)
}

pub proof fn planned_alike(one: Circular, other: Circular, role: Role) {
  require one.teams == other.teams and one.has_outline_of(other, role)

  claim one.all_roles() == other.all_roles()
  claim outline.split(one.text, role).outline == outline.split(other.text, role).outline
}

// Whether the same letters are hidden from this role in both, in the same order.
pub fn Circular.hides_the_same(self, other: Circular, role: Role) -> Bool {
  hidden(@text, role) == hidden(other.text, role)
}

// The new team can read the public text, and no passage yet.
pub fn Circular.share_with(edit self, team: RoleName) {
  require @teams.size < max_teams

  @teams.push(team)
  @revisions.push(1)
}

// Makes `wanted` the role's copy. Returns false and changes nothing if a custodian has to decide.
pub fn Circular.save(edit self, role: Role, wanted: [Letter]) -> Bool {
  require wanted.all(letter => role.sees(letter))

  claim hidden(@text, role) == hidden(old @text, role)
  claim if result { visible(@text, role) == wanted } else { identical(self, old self) }
  claim counts_revisions(old self, self)

  // Whether it's held depends only on the role's outline. If it isn't, each hidden run goes where
  // the plan has put its placeholder.
  spec before = outline.split(old @text, role)
  spec planned = Plan(before.outline, role, wanted, (old self).all_roles())
  claim result == planned.concerns.is_empty()
  claim if result { @text == outline.filled(planned.outline, before.runs, role) }

  // An edit confined to what another role can't read leaves its copy and its revision alone.
  claim every index in 0..@revisions.size {
    if visible(wanted, role_at(index)) == visible(visible(old @text, role), role_at(index)) {
      visible(@text, role_at(index)) == visible(old @text, role_at(index))
        and @revisions[index] == (old @revisions)[index]
    }
  }

  parts = outline.split(@text, role)
  plan = Plan(parts.outline, role, wanted, @all_roles())
  if not plan.concerns.is_empty() { return false }

  text = outline.fill(plan.outline, parts.runs, role)
  prove every index in 0..@revisions.size {
    if visible(wanted, role_at(index)) == visible(visible(@text, role), role_at(index)) {
      visible(text, role_at(index)) == visible(@text, role_at(index))
    }
  } by {
    prove @all_roles()[index] == role_at(index)
    outline.same_for_a_reader(parts.outline, plan.outline, parts.runs, role, role_at(index))
  }

  @revise(text)
  true
}

// Makes a save that a custodian has accepted.
pub fn Circular.accept(edit self, role: Role, wanted: [Letter], removes_stranded: Bool) {
  require wanted.all(letter => role.sees(letter))

  claim removes_stranded or hidden(@text, role) == hidden(old @text, role)
  claim visible(@text, role) == wanted
  claim counts_revisions(old self, self)

  // Removing takes out the runs that the preview lists as stranded, and no other hidden letter.
  // Everything else ends up just where keeping would have put it.
  spec before = outline.split(old @text, role)
  spec planned = Plan(before.outline, role, wanted, (old self).all_roles())
  spec left = if removes_stranded { all_but(before.runs, planned.stranded) } else { before.runs }
  claim if removes_stranded { @lacks_just_stranded(old self, role, wanted) }
  claim @text == outline.filled(planned.outline, left, role)

  parts = outline.split(@text, role)
  plan = Plan(parts.outline, role, wanted, @all_roles())
  kept = if removes_stranded { emptied(parts.runs, plan.stranded) } else { parts.runs }
  @revise(outline.fill(plan.outline, kept, role))
}

// Accepts a save, and puts each passage that it strands at its tag, unless that's in `drop`. With
// no layout, the tags are where the preview has them.
pub fn Circular.place(edit self, role: Role, wanted: [Letter], sent: Layout?, drop: [Int]) {
  require wanted.all(letter => role.sees(letter))

  claim if fails { identical(self, old self) }
  claim if succeeds { @has_placed(old self, role, wanted, sent, drop) }
  claim if succeeds {
    visible(@text, role) == wanted and counts_revisions(old self, self)
  }

  // A layout is refused just if it isn't the text that removing gives, or its numbers are wrong.
  spec before = outline.split(old @text, role)
  spec planned = Plan(before.outline, role, wanted, (old self).all_roles())
  spec rest = outline.filled(planned.outline, all_but(before.runs, planned.stranded), role)
  claim if sent is some(chosen) {
    succeeds
      == (chosen.text == rest and layout.names_each_once(chosen.tags, drop, planned.stranded.size))
  }

  // Whoever can read none of the stranded passages gets just what removing would give them.
  claim every reader: Role {
    if succeeds and outline.are_hidden(planned.stranded.map(index => before.runs[index]), reader) {
      visible(@text, reader) == rest.filter(letter => reader.sees(letter))
    }
  }

  parts = outline.split(@text, role)
  plan = Plan(parts.outline, role, wanted, @all_roles())
  removed = outline.fill(plan.outline, emptied(parts.runs, plan.stranded), role)
  tags = if sent is some(chosen) {
    chosen.check_text(removed)
    chosen.tags
  } else {
    Suggestion(parts, role, plan).tags_without(drop)
  }

  layout.check_numbers(tags, drop, plan.stranded.size)
  @revise(layout.fill(removed, tags, plan.stranded.map(index => parts.runs[index])))
}

// Whether this is what removing would make of `before`, with each stranded passage that isn't in
// `drop` put back whole, just once, at its tag.
pub spec fn Circular.has_placed(
  self,
  before: Circular,
  role: Role,
  wanted: [Letter],
  sent: Layout?,
  drop: [Int],
) -> Bool {
  parts = outline.split(before.text, role)
  plan = Plan(parts.outline, role, wanted, before.all_roles())
  rest = outline.filled(plan.outline, all_but(parts.runs, plan.stranded), role)
  tags = match sent {
    some(chosen) => chosen.tags
    none => Suggestion(parts, role, plan).tags_without(drop)
  }

  every index in plan.stranded { index < parts.runs.size }
    and layout.names_each_once(tags, drop, plan.stranded.size)
    and layout.are_in_order(tags, rest.size)
    and @text == layout.filled(rest, tags, plan.stranded.map(index => parts.runs[index]))
}

// Whether this hides all that `before` did from the role, but for what that save strands.
pub spec fn Circular.lacks_just_stranded(
  self,
  before: Circular,
  role: Role,
  wanted: [Letter],
) -> Bool {
  parts = outline.split(before.text, role)
  stranded = Plan(parts.outline, role, wanted, before.all_roles()).stranded
  hidden(@text, role) == outline.joined(all_but(parts.runs, stranded))
}

// The same runs, with nothing left of those at these indexes.
spec fn all_but(runs: [List<Letter>], indexes: [Size]) -> [List<Letter>] {
  range_list(0, runs.size).map(i => if indexes.has(i) { [] } else { runs[i] })
}

fn emptied(take runs: List<List<Letter>>, indexes: [Size]) -> List<List<Letter>> {
  claim result == all_but(old runs, indexes)

  for index in indexes { runs[index].clear() }
  runs
}

// What a save would do. It has hidden wording, so it's only for custodians.
pub data Preview {
  concerns: List<Concern>,
  stranded: List<Text>,
  text: Text,
  layout: Text,
  origins: List<Origin>,
}

pub fn Circular.preview(self, role: Role, wanted: [Letter]) -> Preview {
  // It shows what `accept` would remove, and what it would give if that were kept.
  spec before = outline.split(@text, role)
  spec planned = Plan(before.outline, role, wanted, @all_roles())
  claim result.stranded.size == planned.stranded.size
  claim every i, index in planned.stranded {
    result.stranded[i] == markup.render(before.runs[index], @teams)
  }

  claim result.text == markup.render(outline.fill(planned.outline, before.runs, role), @teams)

  parts = outline.split(@text, role)
  plan = Plan(parts.outline, role, wanted, @all_roles())
  Suggestion { tags, origins } = Suggestion(parts, role, plan)
  removed = outline.fill(plan.outline, emptied(parts.runs, plan.stranded), role)
  Preview {
    concerns: plan.concerns,
    stranded: plan.stranded.map(index => markup.render(parts.runs[index], @teams)),
    text: markup.render(outline.fill(plan.outline, parts.runs, role), @teams),
    layout: markup.render_layout(Layout { text: removed, tags }, @teams),
    origins,
  }
}

// Each role's revision goes up by one if its copy changed, and otherwise stays as it was.
spec fn counts_revisions(before: Circular, after: Circular) -> Bool {
  after.revisions.size == before.revisions.size and every index in 0..before.revisions.size {
    after.revisions[index] - before.revisions[index]
      == if visible(after.text, role_at(index)) == visible(before.text, role_at(index)) {
        0
      } else {
        1
      }
  }
}

// The only way that the text changes.
fn Circular.revise(edit self, take text: List<Letter>) {
  claim @text == old text and counts_revisions(old self, self)

  for index in 0..@revisions.size {
    if not is_same_for(role_at(index), @text, text) { @revisions[index] += 1 }
  }

  @text = text
}

fn is_same_for(role: Role, one: [Letter], other: [Letter]) -> Bool {
  visible(one, role) == visible(other, role)
}
