// A circular's text is a list of letters, each of which says who may read it. A passage is a run of
// letters that aren't for everyone.

// The work of the largest save grows with the square of this.
pub const max_teams = 16

// A team's position in its circular's list of teams, which only grows.
pub type Seat = Int where 0 <= it < max_teams

// Someone's role in one circular.
pub type Role = custodian | team(Seat)

// A set of teams, with a bit for each seat.
pub type Teams = u16

// Custodians may read everything, so they aren't listed. `everyone` includes teams that are added
// to the circular later.
pub type Readers = everyone | only(Teams)

// Any character, including a space or a line break.
pub data Letter { char: Char, readers: Readers = :everyone }

pub fn team_at(seat: Seat) -> Teams { u16(1) << seat }

pub fn Readers.include_any(self, teams: Teams) -> Bool {
  match self {
    :everyone => teams != 0
    :only(listed) => (listed & teams) != 0
  }
}

pub fn in_both(one: Readers, other: Readers) -> Readers {
  match (one, other) {
    (:everyone, _) => other
    (_, :everyone) => one
    (:only(first), :only(second)) => :only(first & second)
  }
}

pub fn in_either(one: Readers, other: Readers) -> Readers {
  (:only(first), :only(second)) = (one, other) else return :everyone
  :only(first | second)
}

pub fn Role.sees(self, letter: Letter) -> Bool {
  // A passage is hidden from just the teams that it doesn't list.
  claim result == match (self, letter.readers) {
    (:team(seat), :only(listed)) => ((listed >> seat) & 1) == 1
    else => true
  }

  match self {
    :custodian => true
    :team(seat) => letter.readers.include_any(team_at(seat))
  }
}

pub fn visible(text: [Letter], role: Role) -> List<Letter> {
  text.filter(letter => role.sees(letter))
}

pub fn hidden(text: [Letter], role: Role) -> List<Letter> {
  text.filter(letter => not role.sees(letter))
}

// The characters, whoever may read them.
pub fn spelling(text: [Letter]) -> Text {
  claim result.char_list() == text.map(letter => letter.char)

  var out = ""
  for letter in text { out.push_char(letter.char) }

  out
}
