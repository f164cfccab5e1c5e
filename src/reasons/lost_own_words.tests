import ../samples { Piece, parsed, spelled }

// A piece of the base, with what each side puts in its place, if anything.
data Slot { piece: Piece, yours: List<Piece>?, theirs: List<Piece>? }

test "the size of a block makes no difference" (slots: List<Slot>) {
  base = spelled(slots.map(slot => slot.piece))
  yours = align.edits(base, spelled(slots.flat_map(slot => slot.yours else [slot.piece])))
  theirs = align.edits(base, spelled(slots.flat_map(slot => slot.theirs else [slot.piece])))
  (one, other) = (align.without(yours, theirs), align.without(theirs, yours))
  expect clashes(base, one, other, block_size: 1) == clashes(base, one, other, base.size)
}

test "a row's neighbors count, though they're in other blocks" {
  rule = each("", "\n---\n2.\n")
  rows = "Grade A pay: TBC\n{rule}Grade B pay per year: TBC\n{rule}Band C per year: TBC\n"
  (base, filled) = (parsed(rows), parsed(rows.replace("TBC", "1")))
  relabeled = parsed(rows.replace("B pay", "X pay"))
  found = clashes(base, align.edits(base, filled), align.edits(base, relabeled), block_size: 1)
  expect found.map(at => base[at].char) == ['B']
}
