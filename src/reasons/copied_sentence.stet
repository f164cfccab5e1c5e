// Notices a sentence that a save both changes and copies. Either of the two could be the original,
// so nothing says which one its figures, or someone else's change, belong in.
import ../align { Edit }
import ../letters { Letter }
import ../new_copy { NewCopy }
import ../numbering { no_scales }
import ../own_words { Sentence }
import ../prose { Span }
import ../rewording
import ../sentences { Extent, wording_of }
import ../sides { Bodies, Side }
import ../survey { Survey }
import ../weave { Site }

pub fn stranded(survey: Survey) -> List<Site> {
  inside =
    originals(survey.before, survey.after).map(it => rewording.gaps_inside(survey.before, it))
  survey.sites.filter(site => {
    inside.get(inside.partition_point(gaps => gaps.end <= site.gap)) is some(next)
      and next.start <= site.gap
  })
}

// Returns the first own word of each sentence that one side changes and copies, and the other
// changes too.
pub fn clashes(base: [Letter], yours: [Edit], theirs: [Edit]) -> List<Size> {
  if yours.is_empty() or theirs.is_empty() { return [] }
  copied_by(base, yours, theirs) + copied_by(base, theirs, yours)
}

fn copied_by(base: [Letter], copier: [Edit], others: [Edit]) -> List<Size> {
  copied = originals(base, NewCopy.of(base, copier))
  if copied.is_empty() { return [] }

  (original, other) = (Bodies(base), Side(base, others))
  copied
    .filter(sentence => not other.changes(base, original, sentence).is_empty())
    .map(sentence => sentence.own[0].span.start)
}

// Returns each sentence that a save changes, while it adds another with more than half of its own
// words, and leaves no unchanged sentence between the two.
fn originals(before: [Letter], after: NewCopy) -> List<Sentence> {
  (all, new) = (sentences.with_words(before), NewSentences(after))
  successors = List.filled_by(all.size, i => new.successor_of(before, all, i))
  added = new.added(successors)
  if added.is_empty() { return [] }

  // If an unchanged sentence is copied too, the one that is between them may be that copy.
  copied = Set.of(added.map(index => copy new.wording(index)))

  var found = List<Sentence>(), changed = List<Size>(), rest = added[..]
  for i in 0..=all.size {
    end = match successors.get(i) {
      none => new.sentences.size
      some(:unchanged(index)) if not copied.has(new.wording(index)) => index
      some(:changed(_)) => {
        changed.push(i)
        continue
      }
      else => continue
    }

    count = rest.partition_point(index => index < end)
    if count > 0 and not changed.is_empty() {
      var nearby = WordIndex(new, rest[..count])
      for at in changed {
        sentence = own_words.sentence_at(before, all, at)
        if nearby.has_most_of(sentence.own_spellings()) { found.push(sentence) }
      }
    }

    changed.clear()
    rest = rest[count..]
  }

  found
}

// Which sentences of the new copy an old one has become. A row may become several, on one line. One
// that is `lost` is stranded, or conflicts, whether it's copied or not.
type Successor = unchanged(Size) | changed(Indexes) | lost

data Indexes { start: Size, end: Size }

// The new copy's sentences, and the line that each is on.
type NewSentences { after: read NewCopy, sentences: List<Extent>, lines: List<Size> }

fn NewSentences.new(after: NewCopy) -> NewSentences {
  (all, lines) =
    (sentences.with_words(after.text), prose.piece_numbers(after.text, prose.starts_line))
  NewSentences { after, lines: all.map(sentence => lines[sentence.span.start]), sentences: all }
}

fn NewSentences.wording(self, index: Size) -> [Letter] { @sentences[index].wording.of(@after.text) }

// The sentence that these letters of the old copy are in, if they're still there.
fn NewSentences.sentence_with(self, before: [Letter], part: Span) -> Size? {
  place = @after.places[part.start]
  if @after.text[place..].first_items(part.end - part.start) != part.of(before) { return none }
  index = @sentences.partition_point(sentence => sentence.span.end <= place)
  if (try @sentences.get(index)).span.start <= place { index } else { none }
}

fn NewSentences.successor_of(self, before: [Letter], all: [Extent], i: Size) -> Successor {
  if @sentence_with(before, all[i].wording) is some(index)
      and wording_of(@after.text, no_scales, @sentences[index].span).of(@after.text)
        == wording_of(before, no_scales, all[i].span).of(before) {
    return :unchanged(index)
  }

  // With no own words to go by, any word that is kept will do.
  sentence = own_words.sentence_at(before, all, i)
  words = if sentence.own.is_empty() {
    own_words.words_in(before, all[i].wording)
  } else {
    copy sentence.own
  }

  is_row = rewording.is_a_row(before, sentence)
  kept = words.filter_map(word => {
    index = try @sentence_with(before, word.span)
    (
      if is_row { @on_line(@lines[index]) } else { Indexes { start: index, end: index + 1 } },
      word.spelling,
    )
  })

  count = sentence.own_spellings().size
  for together in kept.chunks_by(word => word.0) {
    if 2 * Set.of(together.map(word => word.1)).size > count { return :changed(together[0].0) }
  }

  :lost
}

fn NewSentences.on_line(self, line: Size) -> Indexes {
  Indexes {
    start: @lines.partition_point(it => it < line),
    end: @lines.partition_point(it => it <= line),
  }
}

// The sentences that no old one has become.
fn NewSentences.added(self, successors: [Successor]) -> List<Size> {
  var is_added = List.filled(@sentences.size, true)
  for successor in successors {
    match successor {
      :unchanged(index) => is_added[index] = false
      :changed(indexes) => for index in indexes.start..indexes.end { is_added[index] = false }
      :lost => {}
    }
  }

  List.filled_by(is_added.size, index => Size(index)).filter(index => is_added[index])
}

// Which of some sentences have each word. The counts are all 0 between calls.
type WordIndex { uses: Map<Text, List<Size>>, counts: List<Size> }

fn WordIndex.new(new: NewSentences, indexes: [Size]) -> WordIndex {
  var uses = Map<Text, List<Size>>()
  for i, index in indexes {
    for word in own_words.words_in(new.after.text, new.sentences[index].wording) {
      edit users = uses.get_or_insert(word.spelling, [])
      if users.last() != i { users.push(i) }
    }
  }

  WordIndex { uses, counts: List.filled(indexes.size, 0) }
}

// Whether any one of the sentences has more than half of these words.
fn WordIndex.has_most_of(edit self, spellings: [Text]) -> Bool {
  var most: Size = 0
  for spelling in spellings {
    users = @uses.get(spelling) else continue
    for i in users {
      @counts[i] += 1
      most = max(most, @counts[i])
    }
  }

  for spelling in spellings {
    users = @uses.get(spelling) else continue
    for i in users { @counts[i] = 0 }
  }

  2 * most > spellings.size
}
