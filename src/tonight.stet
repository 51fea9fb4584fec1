// Casts a piece for a night on which any number of dancers are away.
import ./casting { Piece, Plan }
import ./recasting { recast }

// Returns the dancer of each part, or none if the piece can't go on.
pub fn cast_without(piece: Piece, plan: Plan, away: Set<Text>) -> List<Text>? {
  require plan.fits(piece)

  var cast = piece.parts.map(part => part.dancer)
  for absent, part in piece.parts {
    if not away.has(part.dancer) { continue }
    moves = try recast(piece, plan, absent)
    for at, dancer in moves { cast[at] = dancer }
  }

  // Each recasting was planned for one absence. So it may call on someone else who is away, or on
  // someone whom another recasting has given a different part.
  for at, dancer in cast {
    if away.has(dancer) or cast[..at].has(dancer) { return none }
  }

  cast
}
