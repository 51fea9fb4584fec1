// Why the rehearsed chains are all found, and why keeping them never makes a plan worse.
part of planner

proof fn no_rehearsed_cover_is_missed(piece: Piece, plan: Plan) {
  require plan.fits(piece),
    every at, part in piece.parts {
      every dancer, hours in part.able {
        if plan.lessons[at] is none and hours == 0 and part.known_by.has(dancer) {
          is_tied_down(piece, plan, dancer)
        }
      }
    }

  claim every at, lesson in plan.lessons {
    lesson is not none or not has_rehearsed_cover(piece, at)
  }

  prove every absent in 0..piece.parts.size {
    every cast: List<Text> {
      if plan.lessons[absent] is none and recasting.is_rehearsed_cast(piece, cast) {
        not recasting.is_able_cast(piece, absent, cast)
      }
    }
  } by {
    recasting.outsider_is_needed(piece, absent, cast, unlearned_parts(plan))
  }
}

// `both` has the lessons of `base`, and those of `plan` for the other parts.
pub spec fn is_overlay(base: Plan, plan: Plan, both: Plan) -> Bool {
  base.lessons.size == plan.lessons.size == both.lessons.size and every at, lesson in both.lessons {
    if base.lessons[at] is none { lesson == plan.lessons[at] } else { lesson == base.lessons[at] }
  }
}

proof fn overlay_is_no_worse(piece: Piece, rehearsed: Plan, plan: Plan, both: Plan) {
  require is_all_rehearsed_cover(piece, rehearsed), plan.fits(piece)
  require is_overlay(rehearsed, plan, both)
  claim both.fits(piece) and both.units() <= plan.units()
  claim covers_as_much(piece, both, rehearsed) and covers_as_much(piece, both, plan)

  gaps = reach.all_nodes(piece.parts.size).filter(at => not is_covered(piece, both, at))
  prove every at in 0..piece.parts.size {
    if gaps.has(at) and plan.lessons[at] is some(lesson) {
      recasting.performs_one_of(piece, lesson.dancer, gaps)
    }
  } by {
    recasting.chain_extends(piece, both, at)
  }

  prove every absent in 0..piece.parts.size {
    every cast: List<Text> {
      if gaps.has(absent) { not recasting.can_go_on(piece, plan, absent, cast) }
    }
  } by {
    recasting.outsider_is_needed(piece, absent, cast, gaps)
  }
}

// Any plan can take in the rehearsed chains, and cover as much in no more hours.
pub proof fn rehearsed_chains_fit_in(piece: Piece, rehearsed: Plan, plan: Plan) {
  require is_all_rehearsed_cover(piece, rehearsed), plan.fits(piece)
  claim any both: Plan {
    is_overlay(rehearsed, plan, both)
      and both.fits(piece)
      and both.units() <= plan.units()
      and covers_as_much(piece, both, rehearsed)
      and covers_as_much(piece, both, plan)
  }

  lessons = range_list(0, piece.parts.size)
    .map(at => if rehearsed.lessons.get(at) is some(some(given)) {
      some(given)
    } else {
      plan.lessons.get(at) else none
    })

  overlay_is_no_worse(piece, rehearsed, plan, Plan { lessons })
}

// So the cheapest plan with those chains and some other lessons is the cheapest with just the
// others.
proof fn rehearsed_chains_cost_nothing(
  piece: Piece,
  rehearsed: Plan,
  base: Plan,
  plan: Plan,
  other: Plan,
) {
  require is_all_rehearsed_cover(piece, rehearsed), is_part_of(rehearsed, base)
  require is_cheapest_around(piece, plan, base),
    other.fits(piece),
    covers_as_much(piece, other, plan)
  require every at, lesson in base.lessons {
    lesson is none or rehearsed.lessons[at] is not none or lesson == other.lessons[at]
  }

  claim plan.units() <= other.units()

  rehearsed_chains_fit_in(piece, rehearsed, other)
}
