// Texts for the tests, in a circular of three teams.
import ./circular { Circular }
import ./letters { Letter, Readers, Role }
import ./markup
import ./roles { RoleName }

pub const teams: List<RoleName> = ["finance", "hr", "press"]
pub const finance = Role.team(0)
pub const hr = Role.team(1)
pub const press = Role.team(2)

pub fn parsed(source: Str) -> List<Letter> { markup.parse_stored(source, teams) }

pub fn shown(text: [Letter]) -> Text { markup.render(text, teams) }

// What the press office reads of a text.
pub fn public_part(text: Str) -> List<Letter> { letters.visible(parsed(text), press) }

// Press sends back its share of `after`. Returns the whole circular, or none if that's held.
pub fn saved(before: Str, after: Str) -> Text? {
  var circular = Circular("Pay", teams, parsed(before))
  if circular.save(press, public_part(after)) { circular.text_for(:custodian) } else { none }
}

// What the review would list as stranded by that save.
pub fn stranded(before: Str, after: Str) -> List<Text> {
  Circular("Pay", teams, parsed(before)).preview(press, public_part(after)).stranded
}

// Generated texts have few words and few sets of readers, so that two of them have much in common.
pub table Word | spelling: Str {
  pay          | "pay"
  rate         | "rate"
  figure       | "£3"
  space        | " "
  comma        | ", "
  full_stop    | ". "
  line_break   | "\n"
}

pub table Audience | readers: Readers {
  public           | :everyone
  custodians       | :only(0)
  finance          | :only(1)
  hr               | :only(2)
  both             | :only(3)
}

pub data Piece { word: Word, audience: Audience }

pub fn spelled(pieces: [Piece]) -> List<Letter> {
  pieces.flat_map(piece => {
    piece.word.spelling.char_list().map(char => Letter { char, readers: piece.audience.readers })
  })
}
