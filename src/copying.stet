// Notices a sentence that a save both changes and copies. Either of the two could be the original,
// so nothing says which one its figures, or someone else's change, belong in.
import ./align { Edit }
import ./letters { Letter }
import ./numbering { no_scales }
import ./own_words { Sentence }
import ./prose { Span }
import ./rewording
import ./sentences { Extent, wording_of }

// Returns each sentence that the edits change, while they add another with more than half of its
// own words, and leave no unchanged sentence between the two.
pub fn originals(before: [Letter], edits: [Edit]) -> List<Sentence> {
  (all, after) = (sentences.with_words(before), NewCopy(before, edits))
  fates = List.filled_by(all.size, i => after.fate_of(before, all, i))
  added = after.added(fates)
  if added.is_empty() { return [] }

  // If an unchanged sentence is copied too, the one that is between them may be that copy.
  copied = Set.of(added.map(index => copy after.wording(index)))

  var found = List<Sentence>(), changed = List<Size>(), rest = added[..]
  for i in 0..=all.size {
    end = match fates.get(i) {
      none => after.sentences.size
      some(:unchanged(index)) if not copied.has(after.wording(index)) => index
      some(:changed(_)) => {
        changed.push(i)
        continue
      }
      else => continue
    }

    count = rest.partition_point(index => index < end)
    if count > 0 and not changed.is_empty() {
      var nearby = WordIndex(after, rest[..count])
      for at in changed {
        sentence = own_words.sentence_at(before, all, at)
        if nearby.has_most_of(sentence.own_spellings()) { found.push(sentence) }
      }
    }

    changed.clear()
    rest = rest[count..]
  }

  found
}

// Which sentences of the new copy an old one has become. A row may become several, on one line. One
// that is `lost` is stranded, or conflicts, whether it's copied or not.
type Fate = unchanged(Size) | changed(Span) | lost

// `places` has where each letter of the old copy is in this one, and `lines` each sentence's line.
type NewCopy { text: List<Letter>, places: List<Size>, sentences: List<Extent>, lines: List<Size> }

fn NewCopy.new(before: [Letter], edits: [Edit]) -> NewCopy {
  text = align.applied(before, edits)
  all = sentences.with_words(text)
  var lines = List<Size>(), line: Size = 0, done: Size = 0
  for sentence in all {
    line += text[done..sentence.span.start].count(letter => letter.char == '\n')
    lines.push(line)
    done = sentence.span.start
  }

  NewCopy { places: align.places(before.size, edits), text, sentences: all, lines }
}

fn NewCopy.wording(self, index: Size) -> [Letter] { @sentences[index].wording.of(@text) }

// The sentence that these letters of the old copy are in, if they're still there.
fn NewCopy.sentence_with(self, before: [Letter], part: Span) -> Size? {
  place = @places[part.start]
  if @text[place..].first_items(part.end - part.start) != part.of(before) { return none }
  index = @sentences.partition_point(sentence => sentence.span.end <= place)
  if (try @sentences.get(index)).span.start <= place { index } else { none }
}

fn NewCopy.fate_of(self, before: [Letter], all: [Extent], i: Size) -> Fate {
  if @sentence_with(before, all[i].wording) is some(index)
      and wording_of(@text, no_scales, @sentences[index].span).of(@text)
        == wording_of(before, no_scales, all[i].span).of(before) {
    return :unchanged(index)
  }

  // With no own words to go by, any word that is kept will do.
  sentence = own_words.sentence_at(before, all, i)
  words = if sentence.own.is_empty() {
    own_words.words_in(before, all[i].wording)
  } else {
    copy sentence.own
  }

  is_row = rewording.is_a_row(before, sentence)
  kept = words.filter_map(word => {
    index = try @sentence_with(before, word.span)
    (
      if is_row { @on_line(@lines[index]) } else { Span { start: index, end: index + 1 } },
      word.spelling,
    )
  })

  count = sentence.own_spellings().size
  for together in kept.chunks_by(word => word.0) {
    if 2 * Set.of(together.map(word => word.1)).size > count { return :changed(together[0].0) }
  }

  :lost
}

fn NewCopy.on_line(self, line: Size) -> Span {
  Span {
    start: @lines.partition_point(it => it < line),
    end: @lines.partition_point(it => it <= line),
  }
}

// The sentences that no old one has become.
fn NewCopy.added(self, fates: [Fate]) -> List<Size> {
  var is_added = List.filled(@sentences.size, true)
  for fate in fates {
    match fate {
      :unchanged(index) => is_added[index] = false
      :changed(indexes) => for index in indexes.start..indexes.end { is_added[index] = false }
      :lost => {}
    }
  }

  List.filled_by(is_added.size, index => Size(index)).filter(index => is_added[index])
}

// Which of some sentences have each word. The counts are all 0 between calls.
type WordIndex { uses: Map<Text, List<Size>>, counts: List<Size> }

fn WordIndex.new(after: NewCopy, indexes: [Size]) -> WordIndex {
  var uses = Map<Text, List<Size>>()
  for i, index in indexes {
    for word in own_words.words_in(after.text, after.sentences[index].wording) {
      edit users = uses.get_or_insert(word.spelling, [])
      if users.last() != i { users.push(i) }
    }
  }

  WordIndex { uses, counts: List.filled(indexes.size, 0) }
}

// Whether any one of the sentences has more than half of these words.
fn WordIndex.has_most_of(edit self, spellings: [Text]) -> Bool {
  var most: Size = 0
  for spelling in spellings {
    users = @uses.get(spelling) else continue
    for i in users {
      @counts[i] += 1
      most = max(most, @counts[i])
    }
  }

  for spelling in spellings {
    users = @uses.get(spelling) else continue
    for i in users { @counts[i] = 0 }
  }

  2 * most > spellings.size
}
