// Chooses which of the two plans' lessons to give, when all the pieces share a number of hours.
//
// In the new plan, a part hangs from the usual part of its learner, so the parts form trees. An old
// learner is spare, and so cuts a part loose. The search works from the leaves up, and keeps every
// choice that could matter, both for when a part is covered and for when it isn't.
import ./casting { Hours, Lesson, Plan }
import ./frontier { Choice, Frontier, Pick, Tally }
import ./planner { Proposal }
import ./recasting { recast }

pub data Schedule {
  plans: List<Plan>,  // the lessons to give in each piece
  tally: Tally,
  better_hours: Hours?,  // the fewest that would cover better, if any would
}

pub fn choose(proposals: [Proposal], hours: Hours) -> Schedule {
  require hours >= 0

  choices = all_choices(proposals).choices
  best = best_within(choices, hours)
  better = choices
    .filter(choice => choice.tally.covers_better(best.tally))
    .min_by(choice => choice.tally.hours)

  Schedule {
    plans: checked_plans(proposals, best),
    tally: best.tally,
    better_hours: better?.tally.hours,
  }
}

fn best_within(choices: [Choice], hours: Hours) -> Choice {
  var best: Choice? = none
  for choice in choices {
    if choice.tally.hours > hours { continue }
    if best is not some(held) or choice.tally.beats(held.tally) { best = choice }
  }

  best else panic("giving no lessons takes no hours")
}

fn all_choices(proposals: [Proposal]) -> Frontier {
  var choices = Frontier.no_lessons()
  for number, proposal in proposals { choices = choices.both(piece_choices(proposal, number)) }
  choices
}

// The choices for the parts that hang from one part, if that part is covered and if it isn't.
data Branch { if_covered: Frontier, if_not: Frontier }

fn piece_choices(proposal: Proposal, number: Size) -> Frontier {
  spares = proposal.piece.parts.size
  bare = Branch { if_covered: Frontier.no_lessons(), if_not: Frontier.no_lessons() }
  var branches: List<Branch?> = List.filled(spares + 1, bare)
  for at in leaves_first(proposal) {
    below = branches[at].take() else panic("each part comes once")
    edit above = branches[parent(proposal, at)] else panic("a part comes before its parent")
    above = above.both(below.with_part(proposal, number, at))
  }

  root = branches[spares].take() else panic("the spare dancers hang from nothing")
  root.if_covered
}

// Where a part's new learner stands. The spare dancers come after the last part.
fn parent(proposal: Proposal, at: Size) -> Size {
  lesson = proposal.new_plan.lessons[at] else return proposal.piece.parts.size
  proposal.piece.part_of(lesson.dancer) else proposal.piece.parts.size
}

fn leaves_first(proposal: Proposal) -> List<Size> {
  piece = proposal.piece
  lengths =
    List.filled_by(piece.parts.size, at => recast(piece, proposal.new_plan, at)?.size else 0)
  List.filled_by(piece.parts.size, at => Size(at)).sorted_by(at => -lengths[at])
}

fn Branch.both(self, other: Branch) -> Branch {
  Branch { if_covered: @if_covered.both(other.if_covered), if_not: @if_not.both(other.if_not) }
}

// Adds the choice for the part `at` to those below it. The result hangs from that part's parent.
fn Branch.with_part(self, proposal: Proposal, number: Size, at: Size) -> Branch {
  var if_not = copy @if_not
  if proposal.old_plan.lessons[at] is some(lesson) {
    if_not = if_not.either(@if_covered.both(giving(proposal, number, at, lesson)))
  }

  lesson = proposal.new_plan.lessons[at] else return Branch { if_covered: if_not, if_not }
  Branch {
    if_covered: if_not.either(@if_covered.both(giving(proposal, number, at, lesson))),
    if_not,
  }
}

fn giving(proposal: Proposal, number: Size, at: Size, lesson: Lesson) -> Frontier {
  Frontier.one_lesson(Pick { piece: number, part: at, lesson }, lesson_tally(proposal, at, lesson))
}

// What a lesson adds, provided that the rest of its chain is given.
fn lesson_tally(proposal: Proposal, at: Size, lesson: Lesson) -> Tally {
  was_covered = recast(proposal.piece, proposal.old_plan, at) is not none
  Tally {
    kept: Int(was_covered),
    added: Int(not was_covered),
    hours: lesson.hours,
    departures: Int(lesson != proposal.new_plan.lessons[at]),
  }
}

// Writes a choice out as a plan for each piece, and makes sure that those do what its tally says.
fn checked_plans(proposals: [Proposal], choice: Choice) -> List<Plan> {
  var plans = proposals.map(proposal => {
    Plan { lessons: List.filled(proposal.piece.parts.size, none) }
  })

  for pick in choice.pick_list() { plans[pick.piece].lessons[pick.part] = pick.lesson }
  if tally_of(proposals, plans) != choice.tally { panic("the lessons don't match their tally") }
  plans
}

// Returns none if a lesson is from neither plan, or lacks the rest of its chain.
fn tally_of(proposals: [Proposal], plans: [Plan]) -> Tally? {
  require plans.size == proposals.size

  var total = Tally {}
  for number, proposal in proposals { total = total.plus(try piece_tally(proposal, plans[number])) }
  total
}

fn piece_tally(proposal: Proposal, plan: Plan) -> Tally? {
  if not plan.fits(proposal.piece) { return none }
  var total = Tally {}
  for at, lesson in plan.lessons {
    given = lesson else continue
    if given != proposal.new_plan.lessons[at] and given != proposal.old_plan.lessons[at] {
      return none
    }

    if recast(proposal.piece, plan, at) is none { return none }
    total = total.plus(lesson_tally(proposal, at, given))
  }

  total
}
