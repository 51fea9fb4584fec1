part of recasting

// The dancers of some parts can't fill them all while one of them is away.
pub proof fn outsider_is_needed(piece: Piece, absent: Size, cast: [Text], parts: SpecSet<Int>) {
  require is_able_cast(piece, absent, cast), parts.has(absent)
  claim any at in 0..cast.size {
    parts.has(at) and not performs_one_of(piece, cast[at], parts)
  }

  // Otherwise every part would get its dancer from a different part, and none from `absent`.
  if every at in 0..cast.size {
    if parts.has(at) { performs_one_of(piece, cast[at], parts) }
  } {
    origins = range_list(0, cast.size)
      .map(at => if parts.has(at) { piece.part_of(cast[at]) else at } else { at })

    pigeonhole_in_range(origins, origin => origin, 0, cast.size)
  }
}

// An absence is covered if its part's learner is spare, or their own absence is covered.
pub proof fn chain_extends(piece: Piece, plan: Plan, absent: Size) {
  require plan.fits(piece), absent < piece.parts.size
  claim if plan.lessons[absent] is some(lesson)
      and (piece.part_of(lesson.dancer) is not some(from) or is_covered(piece, plan, from)) {
    is_covered(piece, plan, absent)
  }

  if plan.lessons[absent] is some(lesson) {
    if piece.part_of(lesson.dancer) is some(from) {
      prove every cast: List<Text> {
        if can_go_on(piece, plan, from, cast) { is_covered(piece, plan, absent) }
      } by {
        prove can_go_on(piece, plan, absent, cast.with_item_at(absent, lesson.dancer))
      }
    } else {
      usual = piece.parts.map(part => part.dancer)
      prove can_go_on(piece, plan, absent, usual.with_item_at(absent, lesson.dancer))
    }
  }
}

// And only then.
pub proof fn chain_shortens(piece: Piece, plan: Plan, absent: Size) {
  claim if is_covered(piece, plan, absent) {
    plan.lessons.get(absent) is some(some(lesson))
      and (piece.part_of(lesson.dancer) is not some(from) or is_covered(piece, plan, from))
  }

  if plan.lessons.get(absent) is some(some(lesson)) and piece.part_of(lesson.dancer) is some(from) {
    prove every cast: List<Text> {
      if can_go_on(piece, plan, absent, cast) { is_covered(piece, plan, from) }
    } by {
      prove can_go_on(piece, plan, from, cast.with_item_at(absent, piece.parts[absent].dancer))
    }
  }
}
