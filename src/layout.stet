// A circular's text, with a numbered tag for each stranded passage.
import ./letters { Letter, Role, visible }
import ./outline { are_hidden }

// It has `at` letters before it. Its number counts the stranded passages from 1.
pub data Tag { number: Int, at: Size }

// The tags are in the order that they're read in.
pub data Layout { text: List<Letter>, tags: List<Tag> }

// What is wrong with a custodian's layout. It holds no wording, since it's logged.
pub type Fault = unknown(tag: Int) | repeated(tag: Int) | missing(tag: Int) | changed(line: Int)

// Fails unless this has the same characters and readers, and names the first line that differs.
pub fn Layout.check_text(self, expected: [Letter]) {
  claim succeeds == (@text == expected)

  if @text == expected { return }
  var same: Size = 0
  while same < @text.size and @text[same] == expected.get(same) { same += 1 }
  fail Fault.changed(1 + @text[..same].count(letter => letter.char == '\n'))
}

// Fails unless each of the `count` passages is either placed or dropped, just once.
pub fn check_numbers(tags: [Tag], drop: [Int], count: Size) {
  claim succeeds == names_each_once(tags, drop, count)

  numbers = tags.map(tag => tag.number) + drop
  var is_used = List.filled(count, false)
  for at, number in numbers {
    invariant is_used.size == count and every done in numbers[..at] { 1 <= done <= count }
    invariant every n in 1..count + 1 { numbers[..at].count(it => it == n) == Int(is_used[n - 1]) }

    if not (1 <= number <= count) { fail Fault.unknown(number) }
    if is_used[number - 1] { fail Fault.repeated(number) }
    is_used[number - 1] = true
  }

  if is_used.find(false) is some(index) { fail Fault.missing(index + 1) }
}

pub spec fn names_each_once(tags: [Tag], drop: [Int], count: Int) -> Bool {
  numbers = tags.map(tag => tag.number) + drop
  every number in numbers { 1 <= number <= count }
    and every n in 1..count + 1 { numbers.count(it => it == n) == 1 }
}

// Puts each tag's passage in its place.
pub fn fill(text: [Letter], tags: [Tag], passages: [List<Letter>]) -> List<Letter> {
  claim result == filled(text, tags, passages) and are_in_order(tags, text.size)
  claim every reader: Role {
    if are_hidden(passages, reader) { visible(result, reader) == visible(text, reader) }
  } by {
    filling_shows_nothing(text, tags, passages, reader)
  }

  var out = List<Letter>(), done: Size = 0
  for i, tag in tags {
    invariant done <= text.size and are_in_order(tags[..i], done)

    // What is written so far is the start of the answer, wherever the next tag turns out to be.
    invariant every end in done..=text.size {
      out + text[done..end] == filled(text[..end], tags[..i], passages)
    }

    out.extend(text[done..tag.at])
    out.extend(passages[tag.number - 1])
    done = tag.at
  }

  out.extend(text[done..])
  out
}

pub spec fn are_in_order(tags: [Tag], text_size: Int) -> Bool {
  every i, tag in tags { tag.at <= text_size and (i == 0 or tags[i - 1].at <= tag.at) }
}

pub spec fn filled(text: [Letter], tags: [Tag], passages: [List<Letter>]) -> [Letter] {
  last = tags.last() else return text
  if last.at > text.size or not (1 <= last.number <= passages.size) { return text }
  filled(text[..last.at], tags[..tags.size - 1], passages)
    + passages[last.number - 1]
    + text[last.at..]
}

proof fn filling_shows_nothing(
  text: [Letter],
  tags: [Tag],
  passages: [List<Letter>],
  reader: Role,
) {
  require are_hidden(passages, reader)

  claim filled(text, tags, passages).filter(letter => reader.sees(letter))
    == text.filter(letter => reader.sees(letter))

  if tags.last() is some(last) and last.at <= text.size and 1 <= last.number <= passages.size {
    filling_shows_nothing(text[..last.at], tags[..tags.size - 1], passages, reader)
    prove passages[last.number - 1].filter(letter => reader.sees(letter)) == []
  }
}
