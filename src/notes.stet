// What a custodian writes with a decision. It may quote the review, which has hidden wording, so
// its text is private to this module, which only gives out what a role may read of it.
import server/store
import ./letters { Letter, Role, in_both, spelling, visible }
import ./markup
import ./quoting { Quotes }
import ./roles { RoleName }

pub type NoteText = Text where 1 <= it.char_count() <= 2000

pub type Note { text: List<Letter> }
pub Note is store.Row

// Each character is for those whom both its marks and any line that it quotes allow.
pub fn Note.new(quotes: Quotes, teams: [RoleName]) -> Note {
  claim result.text.map(letter => letter.char) == quotes.written.char_list()

  var text = markup.parse_quoted(quotes.written, teams)
  for at, readers in quotes.readers() { text[at].readers = in_both(text[at].readers, readers) }

  Note { text }
}

// `role` is none for someone whose team the circular isn't shared with.
pub fn Note.text_for(self, role: Role?) -> Text {
  spelling(match role {
    some(reader) => visible(@text, reader)
    none => @text.filter(letter => letter.readers is :everyone)
  })
}

// What is hidden from a role makes no difference to what it gets, and nothing is kept from a
// custodian.
pub proof fn text_ignores_hidden(one: Note, other: Note, role: Role) {
  require visible(one.text, role) == visible(other.text, role)

  claim one.text_for(role) == other.text_for(role)
  claim one.text_for(:custodian) == spelling(one.text)
}
