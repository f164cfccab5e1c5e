// Finds the lines of passages that a note quotes. A line from within a longer passage is pasted
// without the mark that names its readers, so it has to be looked up in the circular.
import ./letters { Letter, Readers, in_both, in_either, spelling }
import ./markup { Passage }

// The keys are lines, without the space around them.
pub type Quotes {
  pub readonly written: Text,
  present: Map<Text, Readers> = Map(),  // who may read it somewhere
  former: Map<Text, Readers> = Map(),   // who could read it in every passage that had it
}

pub fn Quotes.new(written: Str) -> Quotes { Quotes { written } }

pub fn Quotes.add_former(edit self, passage: Passage) {
  for line in @quoted_lines(passage.wording) {
    edit readers = @former.get_or_insert(line, passage.readers)
    readers = in_both(readers, passage.readers)
  }
}

pub fn Quotes.add_present(edit self, text: [Letter]) {
  for run in text.chunks_by(letter => letter.readers) {
    for line in @quoted_lines(spelling(run)) {
      edit readers = @present.get_or_insert(line, run[0].readers)
      readers = in_either(readers, run[0].readers)
    }
  }
}

fn Quotes.quoted_lines(self, wording: Str) -> List<Text> {
  wording.split('\n').filter_map(line => {
    if not line.is_blank() and @written.contains(line.trim()) { line.trim() } else { none }
  })
}

// Returns who may read each character of the note. Each line is looked up as far as any closing
// mark.
pub fn Quotes.readers(self) -> List<Readers> {
  var found = List<Readers>()
  for line in @written.split_inclusive('\n') {
    (wording, _) = line.cut_text("{markup.closing}")
    readers = @present.get(wording.trim()) else @former.get(wording.trim()) else Readers.everyone
    found.grow_by(wording.char_count(), readers)
    found.grow_by(line.char_count() - wording.char_count(), :everyone)
  }

  found
}
