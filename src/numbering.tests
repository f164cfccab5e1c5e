import ./samples { parsed, shown }
import ./sentences

// The sentences to match, with a slash between them.
fn to_match(source: Str) -> Text {
  text = parsed(source)
  sentences.to_match(text, prose.whole(text), Scales(text)).map(it => shown(it.of(text))).join("/")
}

fn rows_of_scales(source: Str) -> Size { Scales(parsed(source)).starts.size }

test "lines that read alike are a scale, unless their numbers are plain or part of a list" {
  expect rows_of_scales("1.1 \n1.2 \n") == 2 and rows_of_scales("(a) x\n(b) x\n(d) y\n") == 2
  expect rows_of_scales("1. \n2. \n") == 0 and rows_of_scales("(a) x\n(b) x\n(c) y\n") == 0
}

test "even a plain number is matched if nothing else tells its line from the next" {
  expect to_match("1) a year\n2) a year\n3) Ask us.\n") == "1) a year/2) a year/Ask us."
}

test "a full stop and a space part a label from its row" {
  expect to_match("a. x\nb. x\n") == "a./x/b./x" and to_match("1. x\n2. x\n") == "x/x"
}

test "among a scale's rows, only a plain number begins an empty paragraph" {
  (scale, list, text) = (parsed("1.1 \n1.2 \n"), parsed("1.1 x\n1.2 \n"), parsed("1.3 \n2. \n"))
  expect Scales(scale).empty_paragraphs(prose.whole(scale), text, prose.whole(text)).size == 1
  expect Scales(list).empty_paragraphs(prose.whole(list), text, prose.whole(text)).size == 2
}

test "lines that lose the same words keep their numbers as labels, unless those are plain" {
  (source, is_label) = each(("a) X year\nb) Y year\n", true), ("1) X year\n2) Y year\n", false))
  text = parsed(source)
  is_removed = text.map(letter => letter.char == 'y')
  expect Scales(text).in_numbers(text)[0]
  expect Scales(text).in_numbers_once_edited(text, is_removed)[0] != is_label
}
