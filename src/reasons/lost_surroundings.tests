import ../align { Edit }
import ../letters { visible }
import ../samples { Piece, finance, spelled }

test "adding text is never taken for a deletion" (
  pieces: List<Piece>,
  at: Size,
  added: List<Piece>,
) {
  seen = visible(spelled(pieces), finance)
  position = at % (seen.size + 1)
  survey =
    Survey(seen, :custodian, [Edit { start: position, end: position, added: spelled(added) }])
  for gap in 0..=seen.size { expect not strands(survey, gap) }
}
