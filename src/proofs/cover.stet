// Why a plan that's made from the search's edges covers all that can be covered.
part of planner

// Each edge leads from where an able dancer stands to the part that they'd learn.
spec fn Choices.are_listed(self, piece: Piece) -> Bool {
  @edges.size == @lessons.size and every at, edge in @edges {
    lesson = @lessons[at]
    edge.to < piece.parts.size
      and piece.parts[edge.to].able.get(lesson.dancer) == lesson.hours
      and edge.from == (piece.part_of(lesson.dancer) else piece.parts.size)
      and 0 <= edge.cost - lesson.hours.units * (piece.parts.size + 1) <= 1
  }
}

spec fn Choices.has(self, to: Size, dancer: Text) -> Bool {
  any at in 0..min(@edges.size, @lessons.size) {
    @edges[at].to == to and @lessons[at].dancer == dancer
  }
}

// `plan` has the lessons of the picked edges.
spec fn Choices.give(self, piece: Piece, picks: [Size?], plan: Plan) -> Bool {
  @are_listed(piece)
    and arborescence.are_picks(@edges, picks)
    and picks.size - 1 == plan.lessons.size == piece.parts.size
    and every at, lesson in plan.lessons {
      if picks[at] is some(edge) { lesson == @lessons[edge] } else { lesson is none }
    }
}

// The dancer can't move over, since nobody learns their own part.
spec fn is_tied_down(piece: Piece, plan: Plan, dancer: Text) -> Bool {
  piece.part_of(dancer) is some(at) and at < plan.lessons.size and plan.lessons[at] is none
}

// Every lesson covers an absence, and a part has no learner only if nobody able can move over.
spec fn is_complete(piece: Piece, plan: Plan) -> Bool {
  plan.fits(piece) and has_no_idle_lesson(piece, plan) and every at, part in piece.parts {
    if plan.lessons[at] is none {
      every dancer, _ in part.able { is_tied_down(piece, plan, dancer) }
    }
  }
}

spec fn unlearned_parts(plan: Plan) -> SpecSet<Int> {
  opaque

  claim every at: Int {
    result.has(at) == (0 <= at < plan.lessons.size and plan.lessons[at] is none)
  }

  reach.all_nodes(plan.lessons.size).filter(at => plan.lessons.get(at) is some(none))
}

proof fn spanning_edges_cover(piece: Piece, choices: Choices, picks: [Size?], plan: Plan) {
  spec root = piece.parts.size

  require choices.give(piece, picks, plan), arborescence.picks_span(choices.edges, root, picks)
  require every node, pick in picks {
    pick is none or reach.is_reachable(choices.edges, root, node)
  }

  claim plan.fits(piece) and has_no_idle_lesson(piece, plan)
  claim every at in 0..root {
    if reach.is_reachable(choices.edges, root, at) { is_covered(piece, plan, at) }
  }

  claim every at in 0..root {
    every dancer: Text {
      if plan.lessons[at] is none and choices.has(at, dancer) { is_tied_down(piece, plan, dancer) }
    }
  }

  prove plan.fits(piece)
  gaps = reach.all_nodes(root).filter(at => not is_covered(piece, plan, at))
  prove every at in 0..root {
    if picks[at] is some(edge) { not choices.edges[edge].enters(gaps) }
  } by {
    recasting.chain_extends(piece, plan, at)
  }

  reach.edges_extend_paths(choices.edges, root)
}

proof fn complete_plan_covers_all(piece: Piece, plan: Plan) {
  require is_complete(piece, plan)
  claim covers_all_it_could(piece, plan)

  prove every absent in 0..piece.parts.size {
    every cast: List<Text> {
      if plan.lessons[absent] is none { not recasting.is_able_cast(piece, absent, cast) }
    }
  } by {
    recasting.outsider_is_needed(piece, absent, cast, unlearned_parts(plan))
  }
}

proof fn extra_lessons_add_cover(piece: Piece, old_plan: Plan, plan: Plan, core: Plan) {
  require plan.fits(piece), has_no_idle_lesson(piece, plan)
  require is_part_of(core, plan), covers_as_much(piece, core, old_plan)
  claim covers_as_much(piece, plan, old_plan)
  claim if covers_as_much(piece, old_plan, plan) { core.lessons == plan.lessons }
}
