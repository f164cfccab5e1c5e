import ./samples { Piece, spelled }

test "each kept letter is found at its new place" (
  old_pieces: List<Piece>,
  new_pieces: List<Piece>,
) {
  (before, after) = (spelled(old_pieces), spelled(new_pieces))
  changes = align.edits(before, after)
  NewCopy { text, places, is_kept } = NewCopy.of(before, changes)
  expect text == after
  expect places.is_sorted() and places.size == before.size + 1 and places.last() == after.size
  for at, letter in before {
    expect is_kept[at] != changes.any(change => change.start <= at < change.end)
    expect not is_kept[at] or after[places[at]] == letter
  }
}
