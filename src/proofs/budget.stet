// Why working from the leaves up misses no choice of lessons.
part of budget

// What a lesson adds to a score, if its part is covered.
spec fn lesson_score(proposal: Proposal, at: Int, lesson: Lesson) -> Score {
  was_covered = is_covered(proposal.piece, proposal.old_plan, at)
  Score {
    kept: Int(was_covered),
    added: Int(not was_covered),
    units: lesson.hours.units,
    departures: Int(proposal.new_plan.lessons.get(at) != some(some(lesson))),
  }
}

spec fn part_score(proposal: Proposal, plan: Plan, at: Int) -> Score {
  some(some(lesson)) = plan.lessons.get(at) else return Score {}
  score = lesson_score(proposal, at, lesson)
  if is_covered(proposal.piece, plan, at) { score } else { Score { ..score, kept: 0, added: 0 } }
}

// Whoever stands at this node can take another part.
spec fn is_free(proposal: Proposal, plan: Plan, node: Int) -> Bool {
  node == proposal.piece.parts.size or is_covered(proposal.piece, plan, node)
}

spec fn Branch.matches(self, is_free: Bool, score: Score) -> Bool {
  if is_free { @if_covered.matches(score) } else { @if_not.matches(score) }
}

// For each part, the node whose branch has its choices so far, or -1 until its turn comes.
spec data Holders { of: List<Int> }

spec fn Holders.agree_with(self, branches: [Branch?]) -> Bool {
  @of.size + 1 == branches.size and every at, node in @of {
    if branches[at] is none { branches.get(node) is some(some(_)) } else { node == -1 }
  }
}

// The part `at`, and all that it holds, go to the node `to`.
spec fn Holders.moved(self, at: Int, to: Int) -> Holders {
  opaque

  claim result.of.size == @of.size and every part, node in @of {
    result.of[part] == if part == at or node == at { to } else { node }
  }

  Holders {
    of: range_list(0, @of.size)
      .map(part => if part == at or @of[part] == at { to } else { @of[part] }),
  }
}

// What `plan` scores in the parts that a node holds, among the first `count`.
spec fn Holders.score(self, proposal: Proposal, plan: Plan, node: Int, count: Int) -> Score {
  if count <= 0 { return Score {} }
  before = @score(proposal, plan, node, count - 1)
  if @of.get(count - 1) == node {
    before.plus(part_score(proposal, plan, count - 1))
  } else {
    before
  }
}

// The branch has a match for whatever a plan does in the parts that its node holds.
spec fn Branch.holds(self, proposal: Proposal, holders: Holders, node: Int) -> Bool {
  every plan: Plan {
    if is_drawn_from(proposal, plan) {
      @matches(
        is_free(proposal, plan, node),
        holders.score(proposal, plan, node, proposal.piece.parts.size),
      )
    }
  }
}

proof fn nothing_is_held(proposal: Proposal, holders: Holders, count: Size) {
  require every node in holders.of { node == -1 }
  claim every plan: Plan, node: Size { holders.score(proposal, plan, node, count) == Score {} }

  if count > 0 { nothing_is_held(proposal, holders, count - 1) }
}

proof fn moving_adds_up(
  proposal: Proposal,
  before: Holders,
  after: Holders,
  at: Size,
  to: Size,
  count: Size,
) {
  require after == before.moved(at, to), before.of.get(at) == -1, at != to, count <= before.of.size
  claim every plan: Plan, node: Size {
    if node != at and node != to {
      after.score(proposal, plan, node, count) == before.score(proposal, plan, node, count)
    }
  }

  claim every plan: Plan {
    own = if at < count { part_score(proposal, plan, at) } else { Score {} }
    after.score(proposal, plan, to, count) == before.score(proposal, plan, to, count)
      .plus(before.score(proposal, plan, at, count).plus(own))
  }

  if count > 0 { moving_adds_up(proposal, before, after, at, to, count - 1) }
}

proof fn all_is_held(proposal: Proposal, plan: Plan, holders: Holders, count: Size) {
  spec piece = proposal.piece
  spec parts = range_list(0, count)
  spec score = holders.score(proposal, plan, piece.parts.size, count)

  require plan.fits(piece), count <= piece.parts.size == holders.of.size
  require every node in holders.of { node == piece.parts.size }

  claim score.kept
    == parts.count(at => is_covered(piece, plan, at) and is_covered(piece, proposal.old_plan, at))
  claim score.added == parts.count(
    at => is_covered(piece, plan, at) and not is_covered(piece, proposal.old_plan, at)
  )
  claim score.units == plan.lessons[..count].sum(lesson => lesson?.hours.units else 0)
  claim score.departures == parts.count(at => departs(proposal, plan, at))

  if count > 0 {
    all_is_held(proposal, plan, holders, count - 1)
    recasting.chain_shortens(piece, plan, count - 1)
  }
}

proof fn units_add_up(proposals: [Proposal], plans: [Plan], count: Size) {
  require count <= plans.size == proposals.size
  claim score_before(proposals, plans, count).units == plans[..count].sum(plan => plan.units())

  if count > 0 { units_add_up(proposals, plans, count - 1) }
}

proof fn cores_keep_most(proposals: [Proposal], cores: [Plan], plans: [Plan], count: Size) {
  spec kept = score_before(proposals, plans, count).kept
  spec most = score_before(proposals, cores, count)

  require count <= plans.size, plans.size == cores.size == proposals.size
  require every number, core in cores { core == proposals[number].core }

  claim most.units == proposals[..count].sum(proposal => proposal.core.units())
  claim kept < most.kept
    or (kept == most.kept and every number in 0..count {
      covers_as_much(proposals[number].piece, plans[number], proposals[number].old_plan)
    })

  if count > 0 { cores_keep_most(proposals, cores, plans, count - 1) }
}

// A choice that lacked a rehearsed lesson would be beaten by putting the rehearsed chains in.
proof fn best_keeps_rehearsed_cover(proposals: [Proposal], plans: [Plan], number: Size) {
  spec score = total_score(proposals, plans)

  require are_drawn_from(proposals, plans), number < plans.size
  require every others: List<Plan> {
    if are_drawn_from(proposals, others) and total_score(proposals, others).units <= score.units {
      not total_score(proposals, others).beats(score)
    }
  }

  claim planner.keeps_rehearsed_cover(proposals[number].piece, plans[number])

  proposal = proposals[number]
  plan = plans[number]
  prove every other: Plan {
    if is_drawn_from(proposal, other) and other.units() <= plan.units() {
      not plan_score(proposal, other).beats(plan_score(proposal, plan))
    }
  } by {
    prove are_drawn_from(proposals, plans.with_item_at(number, other))
    one_plan_changes(proposals, plans, plans.with_item_at(number, other), number, plans.size)
  }

  prove every rehearsed: Plan {
    if planner.is_part_of(rehearsed, proposal.new_plan)
        and planner.is_all_rehearsed_cover(proposal.piece, rehearsed) {
      planner.is_part_of(rehearsed, plan)
    }
  } by {
    planner.rehearsed_chains_fit_in(proposal.piece, rehearsed, plan)
    prove every both: Plan {
      if planner.is_overlay(rehearsed, plan, both)
          and both.fits(proposal.piece)
          and both.units() <= plan.units()
          and covers_as_much(proposal.piece, both, rehearsed)
          and covers_as_much(proposal.piece, both, plan) {
        planner.is_part_of(rehearsed, plan)
      }
    } by {
      overlay_scores_better(proposal, rehearsed, plan, both, plan.lessons.size)
    }
  }
}

proof fn one_plan_changes(
  proposals: [Proposal],
  plans: [Plan],
  others: [Plan],
  number: Size,
  count: Size,
) {
  spec before = score_before(proposals, plans, count)
  spec after = score_before(proposals, others, count)

  require plans.size == others.size == proposals.size, count <= plans.size, number < plans.size
  require every at, plan in plans { at == number or others[at] == plan }

  claim if count <= number {
    after == before
  } else {
    after.plus(plan_score(proposals[number], plans[number]))
      == before.plus(plan_score(proposals[number], others[number]))
  }

  if count > 0 {
    one_plan_changes(proposals, plans, others, number, count - 1)
  }
}

// Each rehearsed lesson that's put in covers one more absence, or is one less departure.
proof fn overlay_scores_better(
  proposal: Proposal,
  rehearsed: Plan,
  plan: Plan,
  both: Plan,
  count: Size,
) {
  spec piece = proposal.piece
  spec parts = range_list(0, count)
  spec old_plan = proposal.old_plan
  spec kept = parts.count(at => is_covered(piece, both, at) and is_covered(piece, old_plan, at))
    - parts.count(at => is_covered(piece, plan, at) and is_covered(piece, old_plan, at))
  spec added = parts.count(
    at => is_covered(piece, both, at) and not is_covered(piece, old_plan, at)
  ) - parts.count(at => is_covered(piece, plan, at) and not is_covered(piece, old_plan, at))
  spec fewer =
    parts.count(at => departs(proposal, plan, at)) - parts.count(at => departs(proposal, both, at))

  require planner.is_part_of(rehearsed, proposal.new_plan),
    planner.is_all_rehearsed_cover(piece, rehearsed)
  require planner.is_overlay(rehearsed, plan, both), count <= piece.parts.size
  require covers_as_much(piece, both, rehearsed), covers_as_much(piece, both, plan)

  claim kept >= 0 and added >= 0 and fewer >= 0
  claim kept + added + fewer > 0 or every at in 0..count { both.lessons[at] == plan.lessons[at] }

  if count > 0 {
    overlay_scores_better(proposal, rehearsed, plan, both, count - 1)
    recasting.chain_shortens(piece, plan, count - 1)
  }
}
