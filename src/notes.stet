// What a custodian writes with a decision. It may quote the review, which has hidden wording, so
// its text is private to this module, which only gives out what a role may read of it.
import server/store
import ./letters { Letter, Role, visible }
import ./markup
import ./roles { RoleName }

pub type NoteText = Text where 1 <= it.char_count() <= 2000

pub type Note { text: List<Letter> }
pub Note is store.Row

pub fn Note.new(written: Str, teams: [RoleName]) -> Note {
  Note { text: markup.parse_quoted(written, teams) }
}

// `role` is none for someone whose team the circular isn't shared with.
pub fn Note.text_for(self, role: Role?) -> Text {
  spelling(match role {
    some(reader) => visible(@text, reader)
    none => @text.filter(letter => letter.readers is :everyone)
  })
}

fn spelling(text: [Letter]) -> Text { Text.from_chars(text.map(letter => letter.char)) }
