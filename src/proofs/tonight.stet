part of tonight

// A part only goes to its learner, and then the learner's own part has changed hands too.
spec fn refills_parts_left(piece: Piece, plan: Plan, cast: [Text]) -> Bool {
  cast.size == piece.parts.size == plan.lessons.size and every at in 0..cast.size {
    if cast[at] != piece.parts[at].dancer {
      plan.lessons[at]?.dancer == cast[at] and every from in 0..cast.size {
        if piece.parts[from].dancer == cast[at] { cast[from] != cast[at] }
      }
    }
  }
}

proof fn moves_refill_parts_left(
  piece: Piece,
  plan: Plan,
  absent: Size,
  moves: Moves,
  before: [Text],
  after: [Text],
) {
  require can_go_on(piece, plan, absent, cast_after(piece, moves)),
    are_forced(piece, plan, absent, moves)
  require refills_parts_left(piece, plan, before), after.size == before.size
  require every at in 0..after.size { after[at] == (moves.get(at) else before[at]) }
  claim refills_parts_left(piece, plan, after) and moves.has(absent)
  claim every at, dancer in moves { dancer != piece.parts[at].dancer }
}
