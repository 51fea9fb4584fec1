// Tries one absence against a plan.
import ./casting { Piece, Plan, follows_plan, is_valid_cast }

part proofs/recasting

// The parts that change hands, by position, each with its new dancer. They're in the order of the
// chain, from the absent dancer's part to the one that a spare dancer fills.
pub type Moves = Map<Size, Text>

// A valid cast without the usual dancer of the part `absent`, whatever anyone has learned.
pub spec fn is_able_cast(piece: Piece, absent: Int, cast: [Text]) -> Bool {
  is_valid_cast(piece, cast)
    and 0 <= absent < cast.size
    and every at in 0..cast.size { cast[at] != piece.parts[absent].dancer }
}

pub spec fn could_be_covered(piece: Piece, absent: Int) -> Bool {
  any cast: List<Text> { is_able_cast(piece, absent, cast) }
}

// Such a cast that takes only the plan's lessons.
pub spec fn can_go_on(piece: Piece, plan: Plan, absent: Int, cast: [Text]) -> Bool {
  is_able_cast(piece, absent, cast) and follows_plan(piece, plan, cast)
}

pub spec fn is_covered(piece: Piece, plan: Plan, absent: Int) -> Bool {
  any cast: List<Text> { can_go_on(piece, plan, absent, cast) }
}

// Whoever changes part in `cast` knows the new one already, and is listed at no hours for it.
pub spec fn is_rehearsed_cast(piece: Piece, cast: [Text]) -> Bool {
  cast.size == piece.parts.size and every at, part in piece.parts {
    cast[at] == part.dancer or (part.known_by.has(cast[at]) and part.able.get(cast[at])?.units == 0)
  }
}

pub spec fn has_rehearsed_cover(piece: Piece, absent: Int) -> Bool {
  any cast: List<Text> {
    is_able_cast(piece, absent, cast) and is_rehearsed_cast(piece, cast)
  }
}

pub spec fn performs_one_of(piece: Piece, dancer: Text, parts: SpecSet<Int>) -> Bool {
  piece.part_of(dancer) is some(at) and parts.has(at)
}

// However this absence is covered, the learner of the part `at` has to take it over.
pub spec fn relies_on(piece: Piece, plan: Plan, absent: Int, at: Int) -> Bool {
  0 <= at < piece.parts.size and every cast: List<Text> {
    if can_go_on(piece, plan, absent, cast) { cast[at] != piece.parts[at].dancer }
  }
}

// Nobody moves who needn't.
pub spec fn are_forced(piece: Piece, plan: Plan, absent: Int, moves: Moves) -> Bool {
  every at, _ in moves { relies_on(piece, plan, absent, at) }
}

pub spec fn cast_after(piece: Piece, moves: Moves) -> [Text] {
  range_list(0, piece.parts.size).map(at => moves.get(at) else piece.parts[at].dancer)
}

// Returns who moves where when the dancer of the part `absent` is away, or none if the piece can't
// go on.
pub fn recast(piece: Piece, plan: Plan, absent: Size) -> Moves? {
  proved require plan.fits(piece), absent < piece.parts.size
  claim if result is some(moves) { can_go_on(piece, plan, absent, cast_after(piece, moves)) }
  claim (result is not none) == is_covered(piece, plan, absent)
  claim if result is some(moves) { are_forced(piece, plan, absent, moves) }
  claim terminates

  var moves = Moves(), vacant = absent
  loop {
    invariant vacant < piece.parts.size and not moves.has(vacant)
    invariant is_chain_to(piece, plan, absent, moves, vacant)
    invariant every cast: List<Text> {
      if can_go_on(piece, plan, absent, cast) { follows_chain(piece, cast, moves, vacant) }
    }

    invariant are_forced(piece, plan, absent, moves)
    decreases piece.parts.size - moves.size

    lesson = try plan.lessons[vacant]
    moves[vacant] = lesson.dancer
    proof pigeonhole_in_range(moves.keys(), at => at, 0, piece.parts.size)
    vacant = piece.part_of(lesson.dancer) else return moves

    // The learner is away, or has already moved to another part.
    if moves.has(vacant) { return none }
  }
}

// Each move so far takes a different learner out of a part that has been refilled or is `vacant`.
spec fn is_chain_to(piece: Piece, plan: Plan, absent: Size, moves: Moves, vacant: Size) -> Bool {
  (absent == vacant or moves.has(absent)) and every at, dancer in moves {
    at < plan.lessons.size
      and plan.lessons[at]?.dancer == dancer
      and piece.part_of(dancer) is some(from)
      and from != absent
      and (from == vacant or moves.has(from))
      and every other, mover in moves { other == at or mover != dancer }
  }
}

// In `cast`, the dancers who have left their parts so far perform only parts that were refilled.
spec fn follows_chain(piece: Piece, cast: [Text], moves: Moves, vacant: Size) -> Bool {
  every from in 0..piece.parts.size {
    every to in 0..piece.parts.size {
      if (from == vacant or moves.has(from)) and cast.get(to) == piece.parts[from].dancer {
        moves.has(to)
      }
    }
  }
}
