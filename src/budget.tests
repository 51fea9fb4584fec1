import random
import ./casting { Part, Price }
import ./planner { propose }
import ./samples { learners_of, part, piece_of, plan_of }

fn proposal_of(take parts: List<Part>, old_learners: [Text]) -> Proposal {
  piece = piece_of(parts)
  propose(piece, plan_of(piece, old_learners))
}

// In the new plan, Ann learns Bo's part for nothing, but can only move once Sam has learned hers.
fn duet() -> Proposal {
  proposal_of([part("Ann", [("Sam", 8)]), part("Bo", [("Sam", 3), ("Ann", 0)])], ["Sam", "Sam"])
}

test "even a free lesson waits for the rest of its chain" {
  schedule = choose([duet()], 2.99)
  expect schedule.plans.map(learners_of) == [["", ""]] and schedule.better_hours == 3
}

test "an old learner steps in when the new one's chain is too dear" {
  schedule = choose([duet()], 7.99)
  expect schedule.plans.map(learners_of) == [["", "Sam"]] and schedule.better_hours == 8
}

test "hours that just fit are enough" {
  schedule = choose([duet()], 8)
  expect schedule.plans.map(learners_of) == [["Sam", "Ann"]] and schedule.better_hours is none
}

test "a chain may have a new learner and then an old one" {
  trio = proposal_of(
    [part("Ann", [("Sam", 8)]), part("Bo", [("Sam", 3), ("Ann", 0)]), part("Cy", [("Bo", 1)])],
    ["Sam", "Sam", ""],
  )

  expect choose([trio], 4).plans.map(learners_of) == [["", "Sam", "Bo"]]
}

test "one old absence outweighs any number of others" {
  solo = proposal_of([part("Di", [("Sam", 5)])], ["Sam"])
  trio = proposal_of(
    [part("Ann", [("Sam", 0)]), part("Bo", [("Ann", 1)]), part("Cy", [("Ann", 1)])],
    ["Sam", "", ""],
  )

  expect choose([solo, trio], 5).plans.map(learners_of) == [["Sam"], ["Sam", "", ""]]
}

test "between equal hours, the new plan's lesson is given" {
  solo = proposal_of([part("Di", [("Sam", 3)])], ["Sam"])
  expect choose([duet(), solo], 3).plans.map(learners_of) == [["", ""], ["Sam"]]
  expect choose([solo, duet()], 3).plans.map(learners_of) == [["Sam"], ["", ""]]
}

test "with no pieces, there's nothing to choose" {
  expect choose([], 0) == Schedule { plans: [], tally: Tally {}, better_hours: none }
}

test "the check refuses a broken chain, and a learner from neither plan" {
  proposal = proposal_of(
    [part("Ann", [("Sam", 8), ("Tom", 9)]), part("Bo", [("Sam", 3), ("Ann", 0)])],
    ["Sam", "Sam"],
  )

  (ann, bo) = each(("", "Ann"), ("Tom", ""))
  expect piece_tally(proposal, plan_of(proposal.piece, [ann, bo])) is none
}

// Dancer n usually performs part n, and two more are spare. Few prices make for many ties.
fn random_proposal(edit rng: random.Rng, size: Size) -> Proposal {
  var parts = List<Part>(), old_learners = List<Text>()
  for at in 0..size {
    var others = List<(Text, Price)>()
    for dancer in 0..size + 2 {
      if rng.below(2) == 0 { continue }
      others.push(("{dancer}", Hours.units(rng.below(if dancer < size { 3 } else { 6 }))))
    }

    parts.push(part("{at}", others))
    spares = others.filter(((name, _)) => name >= "{size}")
    old_learners.push(spares.min_by(((_, hours)) => hours)?.0 else "")
  }

  proposal_of(parts, old_learners)
}

// The model tries every choice of lessons. A greater score is better, by the old cover kept, then
// the new cover added, then the fewest hours, and then the fewest lessons outside the new plan.
type Aims = (Int, Int, Int, Int)

fn has_whole_chain(lessons: [Lesson?], absent: Int) -> Bool {
  var vacant = absent
  for _ in lessons {
    lesson = lessons[vacant] else return false
    vacant = lesson.dancer.to_int() else panic("dancers are numbered")
    if vacant >= lessons.size { return true }
  }

  false
}

fn score(proposals: [Proposal], plans: [Plan]) -> Aims? {
  var kept = 0, added = 0, units = 0, departures = 0
  for number, plan in plans {
    for at, lesson in plan.lessons {
      given = lesson else continue
      if not has_whole_chain(plan.lessons, at) { return none }
      if proposals[number].old_plan.lessons[at] is none { added += 1 } else { kept += 1 }
      if lesson != proposals[number].new_plan.lessons[at] { departures += 1 }
      units += given.hours.units
    }
  }

  (kept, added, -units, -departures)
}

fn every_choice(proposals: [Proposal]) -> List<List<Plan>> {
  var choices: List<List<Plan>> = [proposals.map(proposal => proposal.new_plan)]
  for number, proposal in proposals {
    for at, old_lesson in proposal.old_plan.lessons {
      for earlier in copy choices {
        for lesson in [old_lesson, none] {
          var plans = copy earlier
          plans[number].lessons[at] = lesson
          choices.push(plans)
        }
      }
    }
  }

  choices
}

test "the choice agrees with trying everything, for any number of hours" (seed: u64) {
  var rng = random.new(seed)
  size = 1 + rng.below(6)
  proposals = [random_proposal(edit rng, size), random_proposal(edit rng, rng.below(7 - size))]
  choices = every_choice(proposals)
  scores = choices.filter_map(plans => score(proposals, plans))
  core_units = proposals.sum(proposal => proposal.core.hours().units)
  new_units = proposals.sum(proposal => proposal.new_plan.hours().units)
  old_count = proposals.sum(proposal => proposal.old_plan.lessons.count(given => given is not none))

  for units in 0..new_units + 3 {
    schedule = choose(proposals, Hours.units(units))
    best = scores.filter(other => -other.2 <= units).max() else panic("no lessons always fit")
    better = scores.filter(other => (other.0, other.1) > (best.0, best.1))
    tally = schedule.tally
    expect choices.has(schedule.plans) and score(proposals, schedule.plans) == best
    expect (tally.kept, tally.added, -tally.hours.units, -tally.departures) == best
    expect schedule.better_hours?.units == better.map(other => -other.2).min()
    if units >= core_units { expect tally.kept == old_count }
    if units >= new_units {
      expect schedule.plans == proposals.map(proposal => proposal.new_plan)
    }
  }
}
