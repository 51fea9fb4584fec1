// Why the cheapest edges give the plan with the fewest hours.
part of planner

// The position of the edge for a part's lesson, if that's one of the choices.
spec fn Choices.pick_for(self, to: Size, lesson: Lesson?) -> Size? {
  opaque

  claim if result is some(at) {
    at < min(@edges.size, @lessons.size)
      and @edges[at].to == to
      and lesson?.dancer == @lessons[at].dancer
  }

  claim if lesson is some(given) and @has(to, given.dancer) { result is not none }

  range_list(0, min(@edges.size, @lessons.size)).find_where(
    at => @edges.get(at)?.to == to
      and lesson is some(given)
      and @lessons.get(at)?.dancer == given.dancer
  )
}

// The tie-breaks add less than one hundredth of an hour does.
proof fn cost_follows_hours(
  piece: Piece,
  choices: Choices,
  picks: [Size?],
  plan: Plan,
  count: Size,
) {
  require choices.give(piece, picks, plan), count <= piece.parts.size

  spec units = plan.lessons[..count].sum(lesson => lesson?.hours.units else 0)
  claim 0 <= arborescence.total_cost(choices.edges, picks[..count]) - units * picks.size <= count

  if count > 0 { cost_follows_hours(piece, choices, picks, plan, count - 1) }
}

proof fn covering_plan_spans(piece: Piece, choices: Choices, picks: [Size?], plan: Plan) {
  spec root = piece.parts.size

  require choices.give(piece, picks, plan)
  require every at in 0..root {
    if reach.is_reachable(choices.edges, root, at) { is_covered(piece, plan, at) }
  }

  claim arborescence.picks_span(choices.edges, root, picks)

  prove every parts: SpecSet<Int> {
    every absent in 0..root {
      every cast: List<Text> {
        if parts.has(absent)
            and not parts.has(root)
            and recasting.can_go_on(piece, plan, absent, cast) {
          arborescence.picks_enter(choices.edges, picks, parts)
        }
      }
    }
  } by {
    recasting.outsider_is_needed(piece, absent, cast, parts)
  }
}

proof fn cheapest_edges_take_fewest_hours(
  piece: Piece,
  choices: Choices,
  picks: [Size?],
  plan: Plan,
  other: Plan,
) {
  spec root = piece.parts.size

  require root < reach.max_count,
    choices.give(piece, picks, plan),
    arborescence.are_cheapest(choices.edges, root, picks)
  require other.fits(piece)
  require every at, lesson in other.lessons {
    lesson is not some(given) or choices.has(at, given.dancer)
  }

  require every at in 0..root {
    if reach.is_reachable(choices.edges, root, at) { is_covered(piece, other, at) }
  }

  claim plan.units() <= other.units()

  others = range_list(0, root + 1)
    .map(at => if 0 <= at < root { choices.pick_for(at, other.lessons[at]) } else { none })
  covering_plan_spans(piece, choices, others, other)
  prove arborescence.total_cost(choices.edges, picks)
    <= arborescence.total_cost(choices.edges, others)
  prove arborescence.total_cost(choices.edges, picks[..root])
    <= arborescence.total_cost(choices.edges, others[..root])
  cost_follows_hours(piece, choices, picks, plan, root)
  cost_follows_hours(piece, choices, others, other, root)
}

spec fn moves_only_within(piece: Piece, plan: Plan, absent: Size, parts: Set<Size>) -> Bool {
  any cast: List<Text> {
    recasting.can_go_on(piece, plan, absent, cast)
      and every at in 0..cast.size { parts.has(at) or cast[at] == piece.parts[at].dancer }
  }
}

// Any part of a plan that keeps the old cover has all the lessons that the old absences rely on.
proof fn needed_lessons_suffice(piece: Piece, old_plan: Plan, plan: Plan, core: Plan) {
  require plan.fits(piece), is_part_of(core, plan)
  require every at, lesson in core.lessons {
    lesson is none or any absent in 0..piece.parts.size {
      is_covered(piece, old_plan, absent) and relies_on(piece, plan, absent, at)
    }
  }

  claim if keeps_old_cover_in_old_hours(piece, plan, old_plan) {
    covers_as_much(piece, plan, old_plan) and core.units() <= old_plan.units()
  }

  prove every part: Plan {
    if is_part_of(part, plan) and covers_as_much(piece, part, old_plan) {
      covers_as_much(piece, plan, old_plan) and core.units() <= part.units()
    }
  } by {
    prove every absent in 0..piece.parts.size {
      every cast: List<Text> {
        if recasting.can_go_on(piece, part, absent, cast) {
          recasting.can_go_on(piece, plan, absent, cast)
        }
      }
    }

    prove is_part_of(core, part)
  }
}
