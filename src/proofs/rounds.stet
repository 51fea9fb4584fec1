// Why a round of planning keeps the lessons of those before it, and what the two rounds of
// `old_absences_first` cost.
part of planner

// An earlier round's lessons reach the spare dancers by themselves, so the next can't drop any.
proof fn earlier_round_is_kept(piece: Piece, base: Plan, plan: Plan) {
  require base.fits(piece), plan.fits(piece), has_no_idle_lesson(piece, base)
  require every at, lesson in base.lessons {
    if lesson is some(given) and plan.lessons[at] is none {
      is_tied_down(piece, plan, given.dancer)
    }
  }

  claim every at, lesson in base.lessons { lesson is none or plan.lessons[at] is not none }

  prove every absent in 0..piece.parts.size {
    every cast: List<Text> {
      if plan.lessons[absent] is none { not recasting.can_go_on(piece, base, absent, cast) }
    }
  } by {
    recasting.outsider_is_needed(piece, absent, cast, unlearned_parts(plan))
  }
}

// Each lesson is for a part that `rehearsed` or the old plan has one for.
spec fn is_for_old_or_rehearsed(old_plan: Plan, rehearsed: Plan, plan: Plan) -> Bool {
  plan.lessons.size == old_plan.lessons.size == rehearsed.lessons.size
    and every at, lesson in plan.lessons {
      lesson is none or old_plan.lessons[at] is not none or rehearsed.lessons[at] is not none
    }
}

proof fn first_round_is_no_dearer(piece: Piece, old_plan: Plan, rehearsed: Plan, first: Plan) {
  require is_all_rehearsed_cover(piece, rehearsed), old_plan.fits(piece)
  require has_no_idle_lesson(piece, old_plan), is_for_old_or_rehearsed(old_plan, rehearsed, first)
  require every other: Plan {
    if other.fits(piece)
        and is_part_of(rehearsed, other)
        and is_for_old_or_rehearsed(old_plan, rehearsed, other)
        and covers_as_much(piece, other, first) {
      first.units() <= other.units()
    }
  }

  claim first.units() <= old_plan.units()

  rehearsed_chains_fit_in(piece, rehearsed, old_plan)
  prove every both: Plan {
    if is_overlay(rehearsed, old_plan, both)
        and both.fits(piece)
        and covers_as_much(piece, both, rehearsed)
        and covers_as_much(piece, both, old_plan) {
      first.units() <= both.units()
    }
  }
}

// The lessons for the old cover include all of the first round's, apart from rehearsed ones.
proof fn second_round_is_cheapest(
  piece: Piece,
  old_plan: Plan,
  rehearsed: Plan,
  first: Plan,
  plan: Plan,
) {
  require is_all_rehearsed_cover(piece, rehearsed), is_part_of(rehearsed, first)
  require has_no_idle_lesson(piece, old_plan), is_for_old_or_rehearsed(old_plan, rehearsed, first)
  require is_part_of(first, plan), is_cheapest_around(piece, plan, first)
  claim every core: Plan {
    if is_part_of(core, plan) and covers_as_much(piece, core, old_plan) {
      is_cheapest_around(piece, plan, core)
    }
  }

  prove every core: Plan {
    every other: Plan {
      if is_part_of(core, plan)
          and covers_as_much(piece, core, old_plan)
          and other.fits(piece)
          and is_part_of(core, other)
          and covers_as_much(piece, other, plan) {
        plan.units() <= other.units()
      }
    }
  } by {
    rehearsed_chains_cost_nothing(piece, rehearsed, first, plan, other)
  }
}
