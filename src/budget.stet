// Chooses which of the two plans' lessons to give, when all the pieces share a number of hours.
//
// In the new plan, a part hangs from the usual part of its learner, so the parts form trees. An old
// learner is spare, and so cuts a part loose. The search works from the leaves up, and keeps every
// choice that could matter, both for when a part is covered and for when it isn't.
import ./casting { Hours, Lesson, Plan }
import ./frontier { Choice, Frontier, Pick, Score, Tally }
import ./planner { Proposal, covers_as_much, has_no_idle_lesson }
import ./recasting { is_covered, recast }

part proofs/budget

pub data Schedule {
  plans: List<Plan>,  // the lessons to give in each piece
  tally: Tally,
  better_hours: Hours?,  // the fewest that would cover better, if any would
}

// Each part has its new learner, its old learner or nobody, at the listed price.
spec fn is_drawn_from(proposal: Proposal, plan: Plan) -> Bool {
  plan.fits(proposal.piece) and every at, lesson in plan.lessons {
    lesson is none
      or lesson == proposal.new_plan.lessons[at]
      or lesson == proposal.old_plan.lessons[at]
  }
}

spec fn are_drawn_from(proposals: [Proposal], plans: [Plan]) -> Bool {
  plans.size == proposals.size
    and every number, plan in plans { is_drawn_from(proposals[number], plan) }
}

// A lesson is only given if its whole chain is.
spec fn are_allowed(proposals: [Proposal], plans: [Plan]) -> Bool {
  are_drawn_from(proposals, plans)
    and every number, plan in plans { has_no_idle_lesson(proposals[number].piece, plan) }
}

spec fn plan_score(proposal: Proposal, plan: Plan) -> Score {
  piece = proposal.piece
  parts = range_list(0, piece.parts.size)
  Score {
    kept: parts.count(
      at => is_covered(piece, plan, at) and is_covered(piece, proposal.old_plan, at)
    ),
    added: parts.count(
      at => is_covered(piece, plan, at) and not is_covered(piece, proposal.old_plan, at)
    ),
    units: plan.units(),
    departures: parts.count(at => departs(proposal, plan, at)),
  }
}

spec fn departs(proposal: Proposal, plan: Plan, at: Int) -> Bool {
  plan.lessons.get(at) is some(some(lesson))
    and proposal.new_plan.lessons.get(at) != some(some(lesson))
}

// The score of the first `count` pieces together.
spec fn score_before(proposals: [Proposal], plans: [Plan], count: Int) -> Score {
  if not 0 < count <= min(proposals.size, plans.size) { return Score {} }
  score_before(proposals, plans, count - 1).plus(plan_score(proposals[count - 1], plans[count - 1]))
}

spec fn total_score(proposals: [Proposal], plans: [Plan]) -> Score {
  score_before(proposals, plans, proposals.size)
}

pub fn choose(proposals: [Proposal], hours: Hours) -> Schedule {
  require hours >= 0
  claim are_allowed(proposals, result.plans)
  claim result.tally.score() == total_score(proposals, result.plans)
  claim result.plans.sum(plan => plan.units()) == result.tally.hours.units <= hours.units

  // Nothing else that fits does better, even if it leaves some chains unfinished.
  claim every others: List<Plan> {
    if are_drawn_from(proposals, others) and total_score(proposals, others).units <= hours.units {
      not total_score(proposals, others).beats(result.tally.score())
    }
  }

  // Whatever covers better takes at least `better_hours`, and something takes just that.
  claim every others: List<Plan> {
    if are_drawn_from(proposals, others)
        and total_score(proposals, others).covers_better(result.tally.score()) {
      result.better_hours is some(better) and better.units <= total_score(proposals, others).units
    }
  }

  claim result.better_hours is not some(better) or any others: List<Plan> {
    are_allowed(proposals, others)
      and total_score(proposals, others).covers_better(result.tally.score())
      and total_score(proposals, others).units == better.units
  }

  // Given the report's hours for the old cover, the company loses none of it.
  claim if proposals.sum(proposal => proposal.core.units()) <= hours.units {
    every number, plan in result.plans {
      covers_as_much(proposals[number].piece, plan, proposals[number].old_plan)
    }
  }

  // However few the hours, cover that's fully rehearsed is kept, and takes none of them.
  claim every number, plan in result.plans {
    planner.keeps_rehearsed_cover(proposals[number].piece, plan)
  }

  choices = all_choices(proposals).choices
  best = best_within(choices, hours)
  better = choices
    .filter(choice => choice.tally.covers_better(best.tally))
    .min_by(choice => choice.tally.hours)

  // The studio is only asked for hours that have lessons to show for them.
  if better is some(choice) { _ = checked_plans(proposals, choice) }
  plans = checked_plans(proposals, best)
  proof units_add_up(proposals, plans, plans.size)
  spec cores = proposals.map(proposal => proposal.core)
  prove are_drawn_from(proposals, cores)
  proof cores_keep_most(proposals, cores, plans, plans.size)
  prove every number, plan in plans {
    planner.keeps_rehearsed_cover(proposals[number].piece, plan)
  } by {
    best_keeps_rehearsed_cover(proposals, plans, number)
  }

  Schedule { plans, tally: best.tally, better_hours: better?.tally.hours }
}

fn best_within(choices: [Choice], hours: Hours) -> Choice {
  claim result.tally.hours <= hours
  claim every choice in choices {
    choice.tally.hours > hours or not choice.tally.score().beats(result.tally.score())
  }

  var best: Choice? = none
  for at, choice in choices {
    invariant every seen in choices[..at] {
      seen.tally.hours > hours
        or (best is some(held) and not seen.tally.score().beats(held.tally.score()))
    }

    if choice.tally.hours > hours { continue }
    if best is not some(held) or choice.tally.beats(held.tally) { best = choice }
  }

  best else panic("giving no lessons takes no hours")
}

fn all_choices(proposals: [Proposal]) -> Frontier {
  claim every plans: List<Plan> {
    if are_drawn_from(proposals, plans) { result.matches(total_score(proposals, plans)) }
  }

  var choices = Frontier.no_lessons()
  for number, proposal in proposals {
    invariant every plans: List<Plan> {
      if are_drawn_from(proposals, plans) {
        choices.matches(score_before(proposals, plans, number))
      }
    }

    choices = choices.both(piece_choices(proposal, number))
  }

  choices
}

// The choices for the parts that hang from one part, if that part is covered and if it isn't.
data Branch { if_covered: Frontier, if_not: Frontier }

fn piece_choices(proposal: Proposal, number: Size) -> Frontier {
  claim every plan: Plan {
    if is_drawn_from(proposal, plan) { result.matches(plan_score(proposal, plan)) }
  }

  spares = proposal.piece.parts.size
  bare = Branch { if_covered: Frontier.no_lessons(), if_not: Frontier.no_lessons() }
  var branches: List<Branch?> = List.filled(spares + 1, bare)
  order = leaves_first(proposal)
  spec var holders = Holders { of: range_list(0, spares).map(_ => -1) }
  proof nothing_is_held(proposal, holders, spares)
  for done, at in order {
    invariant branches.size == spares + 1 and holders.agree_with(branches)
    invariant every earlier in order[..done] { branches[earlier] is none }
    invariant every node, branch in branches {
      branch is not some(pending) or pending.holds(proposal, holders, node)
    }

    below = branches[at].take() else panic("each part comes once")
    to = parent(proposal, at)
    above = branches[to].take() else panic("a part comes before its parent")
    grown = below.with_part(proposal, number, at)
    joined = above.both(grown)
    spec moved = holders.moved(at, to)
    proof moving_adds_up(proposal, holders, moved, at, to, spares)
    prove joined.holds(proposal, moved, to)
    spec holders = moved
    branches[to] = joined
  }

  root = branches[spares].take() else panic("the spare dancers hang from nothing")
  prove every at in 0..spares { holders.of[at] == spares }
  prove every plan: Plan {
    if is_drawn_from(proposal, plan) {
      holders.score(proposal, plan, spares, spares) == plan_score(proposal, plan)
    }
  } by {
    all_is_held(proposal, plan, holders, spares)
  }

  root.if_covered
}

// Where a part's new learner stands. The spare dancers come after the last part.
fn parent(proposal: Proposal, at: Size) -> Size {
  proved require at < proposal.piece.parts.size

  lesson = proposal.new_plan.lessons[at] else return proposal.piece.parts.size
  proposal.piece.part_of(lesson.dancer) else proposal.piece.parts.size
}

fn leaves_first(proposal: Proposal) -> List<Size> {
  claim every at in result { at < proposal.piece.parts.size }
  claim every at in 0..proposal.piece.parts.size { result.has(at) }

  piece = proposal.piece
  lengths =
    List.filled_by(piece.parts.size, at => recast(piece, proposal.new_plan, at)?.size else 0)
  List.filled_by(piece.parts.size, at => Size(at)).sorted_by(at => -lengths[at])
}

fn Branch.both(self, other: Branch) -> Branch {
  claim result.if_covered.matches_sums_of(@if_covered, other.if_covered)
  claim result.if_not.matches_sums_of(@if_not, other.if_not)

  Branch { if_covered: @if_covered.both(other.if_covered), if_not: @if_not.both(other.if_not) }
}

// Adds the choice for the part `at` to those below it. The result hangs from that part's parent.
fn Branch.with_part(self, proposal: Proposal, number: Size, at: Size) -> Branch {
  proved require at < proposal.piece.parts.size
  claim every plan: Plan, score: Score {
    if is_drawn_from(proposal, plan) and @matches(is_free(proposal, plan, at), score) {
      result.matches(
        is_free(proposal, plan, parent(proposal, at)),
        score.plus(part_score(proposal, plan, at)),
      )
    }
  } by {
    recasting.chain_shortens(proposal.piece, plan, at)
  }

  var if_not = copy @if_not
  if proposal.old_plan.lessons[at] is some(lesson) {
    if_not = if_not.either(@if_covered.both(giving(proposal, number, at, lesson)))
  }

  lesson = proposal.new_plan.lessons[at] else return Branch { if_covered: if_not, if_not }
  Branch {
    if_covered: if_not.either(@if_covered.both(giving(proposal, number, at, lesson))),
    if_not,
  }
}

fn giving(proposal: Proposal, number: Size, at: Size, lesson: Lesson) -> Frontier {
  proved require at < proposal.piece.parts.size
  claim result.matches(lesson_score(proposal, at, lesson))

  Frontier.one_lesson(Pick { piece: number, part: at, lesson }, lesson_tally(proposal, at, lesson))
}

// What a lesson adds, provided that the rest of its chain is given.
fn lesson_tally(proposal: Proposal, at: Size, lesson: Lesson) -> Tally {
  proved require at < proposal.piece.parts.size
  claim result.score() == lesson_score(proposal, at, lesson)

  was_covered = recast(proposal.piece, proposal.old_plan, at) is not none
  Tally {
    kept: Int(was_covered),
    added: Int(not was_covered),
    hours: lesson.hours,
    departures: Int(lesson != proposal.new_plan.lessons[at]),
  }
}

// Writes a choice out as a plan for each piece, and makes sure that those do what its tally says.
fn checked_plans(proposals: [Proposal], choice: Choice) -> List<Plan> {
  claim are_allowed(proposals, result) and total_score(proposals, result) == choice.tally.score()

  var plans = proposals.map(proposal => {
    Plan { lessons: List.filled(proposal.piece.parts.size, none) }
  })

  for pick in choice.pick_list() { plans[pick.piece].lessons[pick.part] = pick.lesson }
  if tally_of(proposals, plans) != choice.tally { panic("the lessons don't match their tally") }
  plans
}

// Returns none if a lesson is from neither plan, or lacks the rest of its chain.
fn tally_of(proposals: [Proposal], plans: [Plan]) -> Tally? {
  require plans.size == proposals.size
  claim if result is some(tally) {
    are_allowed(proposals, plans) and tally.score() == total_score(proposals, plans)
  }

  var total = Tally {}
  for number, proposal in proposals { total = total.plus(try piece_tally(proposal, plans[number])) }
  total
}

fn piece_tally(proposal: Proposal, plan: Plan) -> Tally? {
  claim if result is some(tally) {
    is_drawn_from(proposal, plan)
      and has_no_idle_lesson(proposal.piece, plan)
      and tally.score() == plan_score(proposal, plan)
  }

  if not plan.fits(proposal.piece) { return none }
  var total = Tally {}
  spec holders = Holders { of: range_list(0, plan.lessons.size).map(_ => plan.lessons.size) }
  proof all_is_held(proposal, plan, holders, plan.lessons.size)
  for at, lesson in plan.lessons {
    invariant total.score() == holders.score(proposal, plan, plan.lessons.size, at)

    given = lesson else continue
    if given != proposal.new_plan.lessons[at] and given != proposal.old_plan.lessons[at] {
      return none
    }

    if recast(proposal.piece, plan, at) is none { return none }
    total = total.plus(lesson_tally(proposal, at, given))
  }

  total
}
