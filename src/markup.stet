// The text that editors download and send back. A passage is written between marks that name its
// readers, as in "Pay rises by ⟦finance,hr|3%⟧ in April."
//
// The marks travel with the wording, so the service never has to guess whether something that was
// typed or moved is confidential. They're rare characters, so nothing else needs escaping.
import ./layout { Layout, Tag }
import ./letters { Letter, Readers, Seat, Teams, in_both, team_at }
import ./roles { RoleName }

const opening = '⟦'
pub const closing = '⟧'

table Problem | message: Literal {
  unclosed    | "a passage isn't closed"
  unopened    | "a passage is closed that wasn't opened"
  nested      | "a passage is opened inside another"
  bad_readers | "a passage has to begin with teams of this circular, and then a |"
}

// This holds no wording, since it's sent to the client and logged.
pub type Malformed { pub readonly line: Int, problem: Problem }

pub fn Malformed.message(self) -> Literal { @problem.message }

// Neighboring letters with the same readers share one pair of marks, so a copy doesn't show where
// something was left out of it.
pub fn render(text: [Letter], teams: [RoleName]) -> Text {
  var out = "", readers = Readers.everyone
  for letter in text {
    if letter.readers != readers {
      if readers is :only(_) { out.push_char(closing) }
      readers = letter.readers
      if readers is :only(listed) { out.add("{opening}{names_of(listed, teams)}|") }
    }

    out.push_char(letter.char)
  }

  if readers is :only(_) { out.push_char(closing) }
  out
}

// A tag is written as in "⟦1⟧". A passage that it falls in is closed before it, and opened again.
pub fn render_layout(layout: Layout, teams: [RoleName]) -> Text {
  var out = "", done: Size = 0
  for tag in layout.tags {
    out.add(render(layout.text[done..tag.at], teams))
    out.add("{opening}{tag.number}{closing}")
    done = tag.at
  }

  out + render(layout.text[done..], teams)
}

fn names_of(listed: Teams, teams: [RoleName]) -> Text {
  var names = List<Str>()
  for seat, name in teams {
    if (listed & team_at(seat)) != 0 { names.push(name) }
  }

  if names.is_empty() { roles.custodian } else { names.join(",") }
}

// Where the parser is: in public text, in a passage's list of readers, or in its wording.
type Place = outside | in_names | inside(Teams)

type Parser {
  text: List<Letter> = [],
  place: Place = :outside,
  names: Text = "",
  line: Int = 1,
  opened_on: Int = 1,
}

fn Parser.read(edit self, source: Str, teams: [RoleName]) {
  for char in source.chars {
    match @place {
      :outside if char == opening => {
        @place = :in_names
        @opened_on = @line
        @names.clear()
      }
      :outside if char == closing => fail Malformed { line: @line, problem: :unopened }
      :outside => @text.push(Letter { char })
      :in_names if char == '|' => {
        listed = teams_named(@names, teams)
          else fail Malformed { line: @opened_on, problem: :bad_readers }
        @place = :inside(listed)
      }
      :in_names => @names.push_char(char)
      :inside(_) if char == opening => fail Malformed { line: @line, problem: :nested }
      :inside(_) if char == closing => @place = :outside
      :inside(listed) => @text.push(Letter { char, readers: :only(listed) })
    }

    if char == '\n' { @line += 1 }
  }
}

fn Parser.finish(take self) -> List<Letter> {
  match @place {
    :outside => take @text
    :in_names => fail Malformed { line: @opened_on, problem: :bad_readers }
    :inside(_) => fail Malformed { line: @opened_on, problem: :unclosed }
  }
}

pub fn parse(source: Str, teams: [RoleName]) -> List<Letter> {
  var parser = Parser {}
  parser.read(source, teams)
  parser.finish()
}

// Only a layout may have tags. One may be in a passage's wording, but not among its readers.
pub fn parse_layout(source: Str, teams: [RoleName]) -> Layout {
  var parser = Parser {}, tags = List<Tag>(), rest = source
  while rest.find_bytes("{opening}") is some(start) {
    parser.read(rest[..start], teams)
    after = start + opening.utf8_size()
    if parser.place is not :in_names and tag_number(rest[after..]) is some((number, following)) {
      tags.push(Tag { number, at: parser.text.size })
      rest = following
    } else {
      parser.read(rest[start..after], teams)
      rest = rest[after..]
    }
  }

  parser.read(rest, teams)
  Layout { text: parser.finish(), tags }
}

const digits = ascii_set("0123456789")

// If this begins with a tag's number and its closing mark, returns the number and what follows.
fn tag_number(source: Str) -> (Int, Str)? {
  end = source.skip(0, digits)
  following = try source[end..].strip_prefix("{closing}")
  number = try source[..end].to_int()
  if source[..end] == "{number}" { (number, following) } else { none }
}

// Returns every character of a text that may quote a review, marks and all. A passage's marks have
// the same readers as its wording. A quotation can begin or end inside a passage, so broken marks
// aren't refused, and hide all that they might enclose.
pub fn parse_quoted(source: Str, teams: [RoleName]) -> List<Letter> {
  claim result.map(letter => letter.char) == source.char_list()

  var text = List<Letter>(), rest = source
  var open = List<Readers>(), closed_at: Size = 0
  for char in source.chars {
    rest = rest[char.utf8_size()..]
    if char == opening {
      open.push(in_both(open.last() else :everyone, quoted_readers(rest, teams)))
    }

    text.push(Letter { char, readers: open.last() else :everyone })
    if char != closing { continue }
    match open.pop() {
      some(:everyone) => continue
      some(:only(_)) => {}
      none => for edit letter in text[closed_at..] { letter.readers = custodians_only }
    }

    closed_at = text.size
  }

  text
}

const custodians_only = Readers.only(0)

// Who may read what an opening mark encloses, given all that follows the mark. A tag is public.
fn quoted_readers(following: Str, teams: [RoleName]) -> Readers {
  if tag_number(following) is not none { return :everyone }
  (names, wording) = following.cut('|')

  // With no list of readers and no closing mark, this is just a bracket.
  if wording is none and not following.contains("{closing}") { return :everyone }
  :only(teams_named(names, teams) else return custodians_only)
}

// For a text that the service wrote or has already read. A circular never loses a team.
pub fn parse_stored(source: Str, teams: [RoleName]) -> List<Letter> {
  parse(source, teams) catch _ { panic("a stored text is malformed") }
}

// Returns what is between each pair of marks in a text that the service wrote.
pub fn passages(source: Str) -> List<Str> {
  source.split_text("{opening}").list()[1..].map(rest => rest.cut_text("{closing}").0)
}

pub data Passage { readers: Readers, wording: Str }

// Takes one that `passages` found.
pub fn parse_passage(source: Str, teams: [RoleName]) -> Passage {
  (names, rest) = source.cut('|')
  (some(listed), some(wording)) =
    (teams_named(names, teams), rest) else panic("a stored text is malformed")
  Passage { readers: :only(listed), wording }
}

fn teams_named(names: Str, teams: [RoleName]) -> Teams? {
  var listed: Teams = 0
  for written in names.split(',') {
    name = written.trim()
    if name != roles.custodian {
      listed |= team_at(try teams.find_where(team => team == name))
    }
  }

  listed
}
