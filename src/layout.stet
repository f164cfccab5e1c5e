// A circular's text, with a numbered tag for each stranded passage.
import ./letters { Letter }

// It has `at` letters before it. Its number counts the stranded passages from 1.
pub data Tag { number: Int, at: Size }

// The tags are in the order that they're read in.
pub data Layout { text: List<Letter>, tags: List<Tag> }

// What is wrong with a custodian's layout. It holds no wording, since it's logged.
pub type Fault = unknown(tag: Int) | repeated(tag: Int) | missing(tag: Int) | changed(line: Int)

// Fails unless this has the same characters and readers, and names the first line that differs.
pub fn Layout.check_text(self, expected: [Letter]) {
  if @text == expected { return }
  var same: Size = 0
  while same < @text.size and @text[same] == expected.get(same) { same += 1 }
  fail Fault.changed(1 + @text[..same].count(letter => letter.char == '\n'))
}

// Fails unless each of the `count` passages is either placed or dropped, just once.
pub fn check_numbers(tags: [Tag], drop: [Int], count: Size) {
  var is_used = List.filled(count, false)
  for number in tags.map(tag => tag.number) + drop {
    if not (1 <= number <= count) { fail Fault.unknown(number) }
    if is_used[number - 1] { fail Fault.repeated(number) }
    is_used[number - 1] = true
  }

  if is_used.find(false) is some(index) { fail Fault.missing(index + 1) }
}

// Puts each tag's passage in its place.
pub fn fill(text: [Letter], tags: [Tag], passages: [List<Letter>]) -> List<Letter> {
  var out = List<Letter>(), done: Size = 0
  for tag in tags {
    out.extend(text[done..tag.at])
    out.extend(passages[tag.number - 1])
    done = tag.at
  }

  out.extend(text[done..])
  out
}
