// Finds which sentences one side of a merge has changed.
import ./align { Edit }
import ./letters { Letter }
import ./new_copy { NewCopy }
import ./numbering { Scales }
import ./own_words { Sentence }
import ./prose { Span }

// The edits that just one side made, and what they alone would make of the base.
pub type Side { edits: List<Edit>, pub readonly after: NewCopy, bodies: Bodies }

pub fn Side.new(base: [Letter], edits: [Edit]) -> Side {
  claim result.after == NewCopy.of(base, edits)

  after = NewCopy.of(base, edits)
  Side { edits: copy edits, bodies: Bodies(after.text), after }
}

// Returns where each edit to the sentence begins. An edit at its edge may only add a line or a
// sentence beside it, so there are none if the sentence reads as it did. `original` is the base's.
pub fn Side.changes(self, base: [Letter], original: Bodies, sentence: Sentence) -> List<Size> {
  if @reads_the_same(base, original, sentence.own[0].span.start) { return [] }

  Span { start, end } = sentence.span
  last_gap = if prose.starts_line(base, end) { end - 1 } else { end }
  rest = @edits[@edits.partition_point(change => change.end < start)..]
  rest[..rest.partition_point(change => change.start <= last_gap)].map(change => change.start)
}

// It's asked about the sentence whose word starts at this letter of the base.
fn Side.reads_the_same(self, base: [Letter], original: Bodies, word: Size) -> Bool {
  (old_sentence, old_line) = original.around(word) else panic("an own word is in no sentence")
  (new_sentence, new_line) = @bodies.around(@after.places[word]) else return false
  if old_sentence.wording.of(base) != new_sentence.wording.of(@after.text) { return false }
  if old_sentence.wording != old_line.wording { return true }

  // It has a line to itself. So all that is added to that line is inside it, even a figure after
  // "p.a.", except for whole sentences beside a whole sentence.
  old_line.span.of(base) == new_line.span.of(@after.text)
    or (old_line.ends_with_stop(base) and new_line.ends_with_stop(@after.text))
}

// A sentence or a line, without its paragraph number or line break. `wording` is also without the
// space around it.
data Body { span: Span, wording: Span }

fn Body.ends_with_stop(self, text: [Letter]) -> Bool {
  @wording.start < @wording.end and prose.is_final_stop(text, @wording.end - 1)
}

// Those of all a text's sentences and lines, even the ones with no words.
pub type Bodies { sentences: List<Body>, lines: List<Body> }

pub fn Bodies.new(text: [Letter]) -> Bodies {
  scales = Scales(text)
  Bodies {
    sentences: bodies_of(text, scales, prose.starts_sentence_ignoring_leaders),
    lines: bodies_of(text, scales, prose.starts_line),
  }
}

// Returns the sentence and the line that a word is in.
fn Bodies.around(self, at: Size) -> (Body, Body)? {
  sentence = try @sentences.get(@sentences.partition_point(body => body.span.end <= at))
  (sentence, try @lines.get(@lines.partition_point(body => body.span.end <= at)))
}

fn bodies_of(text: [Letter], scales: Scales, starts: fn([Letter], Size) -> Bool) -> List<Body> {
  prose.pieces(text, prose.whole(text), starts).map(piece => {
    var span = scales.without_number(text, piece)
    while span.start < span.end and text[span.end - 1].char is '\r' | '\n' { span.end -= 1 }
    Body { span, wording: prose.trimmed(text, span) }
  })
}
