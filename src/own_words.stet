// Finds each sentence's own words: those that neither the sentence before it nor the one after it
// has. They say what its hidden figures are about, as a row's label does.
import unicode
import ./letters { Letter }
import ./prose { Span }

// A run of letters and digits, whoever may read them. So "A2" is one word, though it's two tokens.
pub data Word { span: Span, spelling: Text }

// The span runs up to where the next sentence could start. `own` has every use of each own word.
pub data Sentence { span: Span, own: List<Word> }

pub fn Sentence.own_spellings(self) -> List<Text> { Set.of(@own.map(word => word.spelling)).keys() }

// A line with no words, such as a rule between two rows, isn't a sentence.
pub fn sentences(text: [Letter]) -> List<Sentence> {
  var spans = List<Span>(), words = List<List<Word>>(), start: Size = 0
  for end in 1..=text.size {
    if end < text.size and not starts_sentence(text, end) { continue }
    found = words_in(text, without_number(text, Span { start, end }))
    if not found.is_empty() {
      spans.push(Span { start, end })
      words.push(found)
    }

    start = end
  }

  List.filled_by(spans.size, i => {
    neighbors = words[max(i - 1, 0)..i] + words[i + 1..min(i + 2, words.size)]
    Sentence { span: spans[i], own: own_among(words[i], neighbors) }
  })
}

// The dots that lead from a row's label to its figure don't end it.
pub fn starts_sentence(text: [Letter], at: Size) -> Bool {
  if not prose.starts_sentence(text, at) { return false }
  prose.starts_line(text, at) or is_final_stop(text, at - 2)
}

pub fn is_final_stop(text: [Letter], at: Size) -> Bool {
  prose.ends_sentence(text[at]) and not (text[at].char == '.' and text.get(at - 1)?.char == '.')
}

fn own_among(words: [Word], neighbors: [List<Word>]) -> List<Word> {
  shared = Set.of(neighbors.flat_map(neighbor => neighbor.map(word => word.spelling)))
  own = words.filter(word => not shared.has(word.spelling))
  lettered = own.filter(word => not word.spelling.chars.all(unicode.is_digit))
  if not lettered.is_empty() { return lettered }
  own.filter(word => word.spelling == own[0].spelling)
}

// Leaves out a paragraph's number, such as "2.", "2.1." or "2)".
pub fn without_number(text: [Letter], sentence: Span) -> Span {
  start = prose.trimmed(text, sentence).start
  var end = start
  while end < sentence.end and not text[end].char.is_space() { end += 1 }

  is_number =
    start < end and text[end - 1].char is '.' | ')' and prose.is_only_number(text[start..end - 1])
  if is_number { Span { start: end, end: sentence.end } } else { sentence }
}

fn words_in(text: [Letter], within: Span) -> List<Word> {
  var found = List<Word>(), spelling = "", start = within.start
  for at in within.start..=within.end {
    if at < within.end and prose.is_in_word(text[at]) {
      spelling.push_char(text[at].char)
      continue
    }

    if start < at { found.push(Word { span: Span { start, end: at }, spelling }) }
    spelling = ""
    start = at + 1
  }

  found
}
