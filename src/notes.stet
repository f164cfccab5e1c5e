// What a custodian writes with a decision. It may quote the review, which has hidden wording, so
// its text is private to this module, which only gives out what a role may read of it.
import server/store
import ./letters { Letter, Readers, Role, in_both, in_either, visible }
import ./markup
import ./roles { RoleName }

pub type NoteText = Text where 1 <= it.char_count() <= 2000

pub type Note { text: List<Letter> }
pub Note is store.Row

// A line from within a longer passage is pasted without the mark that names its readers. So each
// line, up to any closing mark, is also looked up in `sources`, the texts that the review shows.
pub fn Note.new(written: Str, teams: [RoleName], sources: [List<Letter>]) -> Note {
  claim result.text.map(letter => letter.char) == written.char_list()

  known = readers_by_wording(sources)
  var text = markup.parse_quoted(written, teams), start: Size = 0
  for line in written.split_inclusive('\n') {
    (wording, _) = line.cut_text("{markup.closing}")
    if known.get(wording.trim()) is some(readers) {
      for edit letter in text[start..start + wording.char_count()] {
        letter.readers = in_both(letter.readers, readers)
      }
    }

    start += line.char_count()
  }

  Note { text }
}

// Splits the texts at their marks and line breaks, and returns who may read each part somewhere.
fn readers_by_wording(texts: [List<Letter>]) -> Map<Text, Readers> {
  var known = Map<Text, Readers>()
  for text in texts {
    for run in text.chunks_by(letter => letter.readers) {
      for line in spelling(run).split('\n') {
        if line.is_blank() { continue }
        edit readers = known.get_or_insert(line.trim(), run[0].readers)
        readers = in_either(readers, run[0].readers)
      }
    }
  }

  known
}

// `role` is none for someone whose team the circular isn't shared with.
pub fn Note.text_for(self, role: Role?) -> Text {
  spelling(match role {
    some(reader) => visible(@text, reader)
    none => @text.filter(letter => letter.readers is :everyone)
  })
}

// What is hidden from a role makes no difference to what it gets, and nothing is kept from a
// custodian.
pub proof fn text_ignores_hidden(one: Note, other: Note, role: Role) {
  require visible(one.text, role) == visible(other.text, role)

  claim one.text_for(role) == other.text_for(role)
  claim one.text_for(:custodian) == spelling(one.text)
}

fn spelling(text: [Letter]) -> Text { Text.from_chars(text.map(letter => letter.char)) }
