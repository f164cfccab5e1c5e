import ./letters { visible }
import ./outline
import ./samples { Audience, finance }

// Mostly white space, and each letter has readers of its own, even a line break.
table Mark        | char: Char {
  line_feed       | '\n'
  second_feed     | '\n'
  carriage_return | '\r'
  space           | ' '
  word            | 'a'
  full_stop       | '.'
}

type Version = both | before | after

fn text_of(marks: [(Mark, Audience, Version)], left_out: Version) -> List<Letter> {
  marks.filter(it => it.2 != left_out).map(it => Letter { char: it.0.char, readers: it.1.readers })
}

test "the redrawn edits give the same copy, and touch no team that the first ones didn't" (
  marks: List<(Mark, Audience, Version)>,
  is_confined: Bool,
) {
  drawn = marks.filter(it => not is_confined or it.1 is :finance or it.2 is :both)
  before = outline.split(text_of(drawn, :after), finance).outline
  (seen, wanted) = (visible(before, finance), visible(text_of(drawn, :before), finance))
  for matching in align.Matching.all {
    first = align.edits(seen, wanted, matching)
    redrawn = pinned(before, finance, wanted, first)
    expect align.applied(seen, redrawn) == wanted
    expect (touched_teams(seen, redrawn) & ~touched_teams(seen, first)) == 0
  }
}
