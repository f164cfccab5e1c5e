// The difference between two downloaded texts, in a form that is small to keep and easy to apply.
import diff

// Replaces `remove` bytes at offset `at`. In a list, they're in order, and every offset is into the
// original text.
pub data Splice { at: Size, remove: Size, insert: Text }

pub fn between(before: Str, after: Str) -> List<Splice> {
  // A patch quotes only the later text.
  claim every splice in result { is_part_of(splice.insert, after) }

  var splices = List<Splice>()
  var old_start: Size = 0, old_end: Size = 0, new_start: Size = 0, new_end: Size = 0
  for row in diff.lines(before, after, 0) {
    match row.kind {
      :removed => old_end += row.text.size
      :added => new_end += row.text.size
      :same | :collapsed => {
        add_splice(edit splices, old_start, before[old_start..old_end], after[new_start..new_end])
        old_end += row.text.size
        new_end += row.text.size
        old_start = old_end
        new_start = new_end
      }
    }
  }

  add_splice(edit splices, old_start, before[old_start..], after[new_start..])
  splices
}

pub spec fn is_part_of(part: [u8], whole: [u8]) -> Bool {
  any at in 0..=whole.size { appears_at(whole, part, at) }
}

// A line is often a long paragraph, so this leaves out what both sides begin and end with.
fn add_splice(edit splices: List<Splice>, at: Size, removed: Str, added: Str) {
  claim every splice in splices {
    (old splices).has(splice) or is_part_of(splice.insert, added)
  }

  if removed == added { return }
  shorter = min(removed.size, added.size)
  var same_first: Size = 0, same_last: Size = 0
  while same_first < shorter and removed[same_first] == added[same_first] { same_first += 1 }
  head = added.first_bytes(same_first).size

  while head + same_last < shorter
      and removed[removed.size - 1 - same_last] == added[added.size - 1 - same_last] {
    same_last += 1
  }

  tail = added.last_bytes(same_last).size
  prove if head <= added.size - tail {
    appears_at(added, added.bytes[head..added.size - tail], head)
  }

  splices.push(Splice {
    at: at + head,
    remove: removed.size - head - tail,
    insert: added[head..added.size - tail],
  })
}

pub fn applied(text: Str, splices: [Splice]) -> Text {
  claim result.bytes == patched(text, splices, text.size)

  var out = "", done: Size = 0
  for i, splice in splices {
    invariant every end in done..=text.size {
      out.bytes + text.bytes[done..end] == patched(text, splices[..i], end)
    }

    out.add(text[done..splice.at])
    out.add(splice.insert)
    done = splice.at + splice.remove
  }

  out.add(text[done..])
  out
}

// The text up to `end`, with each splice made.
pub spec fn patched(text: [u8], splices: [Splice], end: Int) -> [u8] {
  if not (0 <= end <= text.size) { return [] }
  last = splices.last() else return text[..end]
  if last.at + last.remove > end { return [] }
  patched(text, splices[..splices.size - 1], last.at)
    + last.insert.bytes
    + text[last.at + last.remove..end]
}

expect between("a 3% b\nsame\nx\n", "a 4% b\nsame\n")
  == [Splice { at: 2, remove: 1, insert: "4" }, Splice { at: 12, remove: 2, insert: "" }]

// These characters share their first byte, or their last.
expect between("é", "è") == [Splice { at: 0, remove: 2, insert: "è" }]
expect between("é", "©") == [Splice { at: 0, remove: 2, insert: "©" }]

test "a patch turns one text into the other" (old_lines: List<Text>, new_lines: List<Text>) {
  (before, after) = (old_lines.join("\n"), new_lines.join("\n"))
  expect applied(before, between(before, after)) == after
}
