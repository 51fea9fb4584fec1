// Why the cheapest edges give the plan with the fewest hours.
part of planner

// The position of the edge for a part's lesson, if that's one of the choices.
spec fn Choices.pick_for(self, to: Size, lesson: Lesson?) -> Size? {
  opaque

  claim if result is some(at) {
    at < min(@edges.size, @lessons.size)
      and @edges[at].to == to
      and lesson?.dancer == @lessons[at].dancer
  }

  claim if lesson is some(given) and @has(to, given.dancer) { result is not none }

  range_list(0, min(@edges.size, @lessons.size)).find_where(
    at => @edges.get(at)?.to == to
      and lesson is some(given)
      and @lessons.get(at)?.dancer == given.dancer
  )
}

// The tie-breaks add less than one hundredth of an hour does.
proof fn cost_follows_hours(
  piece: Piece,
  choices: Choices,
  picks: [Size?],
  plan: Plan,
  count: Size,
) {
  require choices.give(piece, picks, plan), count <= piece.parts.size

  spec units = plan.lessons[..count].sum(lesson => lesson?.hours.units else 0)
  claim 0 <= arborescence.total_cost(choices.edges, picks[..count]) - units * picks.size <= count

  if count > 0 { cost_follows_hours(piece, choices, picks, plan, count - 1) }
}

proof fn covering_plan_spans(piece: Piece, choices: Choices, picks: [Size?], plan: Plan) {
  spec root = piece.parts.size

  require choices.give(piece, picks, plan)
  require every at in 0..root {
    if reach.is_reachable(choices.edges, root, at) { is_covered(piece, plan, at) }
  }

  claim arborescence.picks_span(choices.edges, root, picks)

  prove every parts: SpecSet<Int> {
    every absent in 0..root {
      every cast: List<Text> {
        if parts.has(absent)
            and not parts.has(root)
            and recasting.can_go_on(piece, plan, absent, cast) {
          arborescence.picks_enter(choices.edges, picks, parts)
        }
      }
    }
  } by {
    recasting.outsider_is_needed(piece, absent, cast, parts)
  }
}

proof fn cheapest_edges_take_fewest_hours(
  piece: Piece,
  choices: Choices,
  picks: [Size?],
  plan: Plan,
  other: Plan,
) {
  spec root = piece.parts.size

  require root < reach.max_count,
    choices.give(piece, picks, plan),
    arborescence.are_cheapest(choices.edges, root, picks)
  require other.fits(piece)
  require every at, lesson in other.lessons {
    lesson is not some(given) or choices.has(at, given.dancer)
  }

  require every at in 0..root {
    if reach.is_reachable(choices.edges, root, at) { is_covered(piece, other, at) }
  }

  claim plan.units() <= other.units()

  others = range_list(0, root + 1)
    .map(at => if 0 <= at < root { choices.pick_for(at, other.lessons[at]) } else { none })
  prove choices.give(piece, others, other)
  covering_plan_spans(piece, choices, others, other)
  prove arborescence.total_cost(choices.edges, picks)
    <= arborescence.total_cost(choices.edges, others)
  prove arborescence.total_cost(choices.edges, picks[..root])
    <= arborescence.total_cost(choices.edges, others[..root])
  cost_follows_hours(piece, choices, picks, plan, root)
  cost_follows_hours(piece, choices, others, other, root)
  prove plan.units() * (root + 1) <= other.units() * (root + 1) + root
}
