// Texts for the tests, in a circular of three teams.
import ./letters { Letter, Readers, Role }
import ./markup
import ./roles { RoleName }

pub const teams: List<RoleName> = ["finance", "hr", "press"]
pub const finance = Role.team(0)
pub const hr = Role.team(1)
pub const press = Role.team(2)

pub fn parsed(source: Str) -> List<Letter> { markup.parse_stored(source, teams) }

pub fn shown(text: [Letter]) -> Text { markup.render(text, teams) }

// Generated texts have few words and few sets of readers, so that two of them have much in common.
pub table Word | spelling: Str {
  pay          | "pay"
  rate         | "rate"
  figure       | "£3"
  space        | " "
  comma        | ", "
  full_stop    | ". "
  line_break   | "\n"
}

pub table Audience | readers: Readers {
  public           | :everyone
  custodians       | :only(0)
  finance          | :only(1)
  hr               | :only(2)
  both             | :only(3)
}

pub data Piece { word: Word, audience: Audience }

pub fn spelled(pieces: [Piece]) -> List<Letter> {
  pieces.flat_map(piece => {
    piece.word.spelling.char_list().map(char => Letter { char, readers: piece.audience.readers })
  })
}
