// Casts a piece for a night on which any number of dancers are away.
import ./assignment { Opening }
import ./casting { Lesson, Part, Piece, Plan, follows_plan, is_valid_cast }
import ./recasting { Moves, are_forced, can_go_on, cast_after, could_be_covered, recast }

part proofs/tonight

// A valid cast of dancers who are there, whatever they've learned.
spec fn is_valid_without(piece: Piece, away: Set<Text>, cast: [Text]) -> Bool {
  is_valid_cast(piece, cast) and every at in 0..cast.size { not away.has(cast[at]) }
}

// Such a cast that takes only the plan's lessons.
spec fn is_planned(piece: Piece, plan: Plan, away: Set<Text>, cast: [Text]) -> Bool {
  is_valid_without(piece, away, cast) and follows_plan(piece, plan, cast)
}

// Like `is_planned`, but a part may also go to someone who knows it already.
spec fn is_workable(piece: Piece, plan: Plan, away: Set<Text>, cast: [Text]) -> Bool {
  is_valid_without(piece, away, cast)
    and plan.lessons.size == cast.size
    and every at, part in piece.parts {
      cast[at] == part.dancer or plan.lessons[at]?.dancer == cast[at] or part.known_by.has(cast[at])
    }
}

// Wherever `cast` differs from the usual one, every planned cast differs in the same way.
spec fn has_only_forced_changes(piece: Piece, plan: Plan, away: Set<Text>, cast: [Text]) -> Bool {
  cast.size == piece.parts.size and every other: List<Text> {
    if is_planned(piece, plan, away, other) {
      every at, part in piece.parts { cast[at] == part.dancer or cast[at] == other[at] }
    }
  }
}

spec fn changes(piece: Piece, cast: [Text]) -> Int {
  range_list(0, piece.parts.size).count(at => cast.get(at) != piece.parts.get(at)?.dancer)
}

// Returns the dancer of each part, or none if the piece can't go on.
pub fn cast_without(piece: Piece, plan: Plan, away: Set<Text>) -> List<Text>? {
  require plan.fits(piece)
  claim if result is some(cast) { is_workable(piece, plan, away, cast) }

  // A piece is never called off if those who are there could fill it.
  claim if result is none {
    every cast: List<Text> { not is_workable(piece, plan, away, cast) }
  }

  // If the plan's recastings work, they're kept, and nobody else changes part.
  // Otherwise, no workable cast has fewer changes.
  claim if result is some(cast) {
    if any planned: List<Text> { is_planned(piece, plan, away, planned) } {
      is_planned(piece, plan, away, cast) and has_only_forced_changes(piece, plan, away, cast)
    } else {
      every other: List<Text> {
        if is_workable(piece, plan, away, other) { changes(piece, cast) <= changes(piece, other) }
      }
    }
  }

  if planned_cast(piece, plan, away) is some(cast) { return cast }
  openings = List.filled_by(piece.parts.size, at => {
    part = piece.parts[at]
    Opening { usual: part.dancer, candidates: candidates(part, plan.lessons[at]).difference(away) }
  })

  prove every at, opening in openings {
    every dancer: Text {
      opening.candidates.has(dancer)
        == (is_candidate(piece.parts[at], plan.lessons[at], dancer) and not away.has(dancer))
    }
  }

  prove every cast: List<Text> {
    assignment.fills(openings, cast) == is_workable(piece, plan, away, cast)
  }

  prove every cast: List<Text> { assignment.changes(openings, cast) == changes(piece, cast) }
  assignment.fewest_changes(openings)
}

spec fn is_candidate(part: Part, lesson: Lesson?, dancer: Text) -> Bool {
  dancer == part.dancer
    or lesson?.dancer == dancer
    or (part.known_by.has(dancer) and part.able.has(dancer))
}

// Those who may be given a part, if they're there.
fn candidates(part: Part, lesson: Lesson?) -> Set<Text> {
  claim every dancer: Text { result.has(dancer) == is_candidate(part, lesson, dancer) }

  var dancers = Set<Text>.of([part.dancer])
  if lesson is some(given) { dancers.add(given.dancer) }
  dancers.union(part.known_by.filter(dancer => part.able.has(dancer)))
}

// Returns the dancers who aren't in a piece, but whom it could call on.
pub fn reserves(piece: Piece, plan: Plan) -> Set<Text> {
  require plan.fits(piece)
  claim every dancer: Text {
    result.has(dancer)
      == (piece.part_of(dancer) is none
        and any at, part in piece.parts { is_candidate(part, plan.lessons[at], dancer) })
  }

  var dancers = Set<Text>()
  for at, part in piece.parts {
    invariant every dancer: Text {
      dancers.has(dancer)
        == any done in 0..at { is_candidate(piece.parts[done], plan.lessons[done], dancer) }
    }

    dancers.add_all(candidates(part, plan.lessons[at]))
  }

  dancers.filter(dancer => piece.part_of(dancer) is none)
}

// Makes the plan's recasting for each dancer who is away, or returns none if those don't work.
fn planned_cast(piece: Piece, plan: Plan, away: Set<Text>) -> List<Text>? {
  proved require plan.fits(piece)
  claim if result is some(cast) {
    is_planned(piece, plan, away, cast) and has_only_forced_changes(piece, plan, away, cast)
  }

  claim if result is none {
    every cast: List<Text> { not is_planned(piece, plan, away, cast) }
  }

  var cast = piece.parts.map(part => part.dancer)
  for absent, part in piece.parts {
    invariant refills_parts_left(piece, plan, cast)
    invariant has_only_forced_changes(piece, plan, away, cast)
    invariant every done in 0..absent {
      if away.has(piece.parts[done].dancer) { cast[done] != piece.parts[done].dancer }
    }

    if not away.has(part.dancer) { continue }
    prove every other: List<Text> {
      if is_planned(piece, plan, away, other) { can_go_on(piece, plan, absent, other) }
    }

    moves = try recast(piece, plan, absent)
    spec before = cast
    make_moves(edit cast, moves)
    proof moves_refill_parts_left(piece, plan, absent, moves, before, cast)
  }

  // Each recasting was planned for one absence. So it may call on someone else who is away, or on
  // someone whom another recasting has given a different part.
  for at, dancer in cast {
    if away.has(dancer) or cast[..at].has(dancer) { return none }
  }

  cast
}

fn make_moves(edit cast: List<Text>, moves: Moves) {
  proved require every at, _ in moves { at < cast.size }
  claim cast.size == old cast.size
  claim every at in 0..cast.size { cast[at] == (moves.get(at) else (old cast)[at]) }

  for at, dancer in moves {
    invariant every other in 0..cast.size {
      cast[other]
        == if _rest.has(other) {
          (old cast)[other]
        } else {
          moves.get(other) else (old cast)[other]
        }
    }

    cast[at] = dancer
  }
}

// With one dancer away, the cast is their recasting if they have one, or the usual one if they're
// spare. If no rehearsal could cover them, the piece is called off.
pub proof fn one_absence_agrees(piece: Piece, plan: Plan, away: Set<Text>, dancer: Text) {
  require plan.fits(piece), every name: Text { away.has(name) == (name == dancer) }
  claim match piece.part_of(dancer) {
    none =>
      cast_without(piece, plan, away) is some(cast) and cast == piece.parts.map(part => part.dancer)
    some(absent) => match recast(piece, plan, absent) {
      none => could_be_covered(piece, absent) or cast_without(piece, plan, away) is none
      some(moves) =>
        cast_without(piece, plan, away) is some(cast) and cast == cast_after(piece, moves)
    }
  }

  if piece.part_of(dancer) is none {
    prove is_planned(piece, plan, away, piece.parts.map(part => part.dancer))
  }
}
