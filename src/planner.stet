// Chooses who learns what in one piece. This replaces the old module's last stage.
//
// Take each part as a node, and the spare dancers together as a root. A lesson is an edge from
// where the learner stands to the part that they learn. An absence is then covered just when the
// root reaches its part, so the cheapest plan is a minimum arborescence.
import ./arborescence
import ./casting { Lesson, Piece, Plan }
import ./reach { Edge }
import ./recasting { could_be_covered, has_rehearsed_cover, is_covered, recast, relies_on }

part proofs/cover, proofs/hours, proofs/rehearsed, proofs/rounds

// A new plan for a piece, beside the one that it replaces.
pub type Proposal {
  pub readonly piece: Piece,
  pub readonly old_plan: Plan,
  pub readonly new_plan: Plan,
  pub readonly core: Plan,  // the lessons of the new plan that the old plan's absences rely on
}
  claim @old_plan.fits(@piece) and @new_plan.fits(@piece) and @core.fits(@piece)
  claim every at, lesson in @core.lessons { lesson is none or lesson == @new_plan.lessons[at] }

  // No cover is lost, and keeping it takes no more hours than it did.
  claim covers_as_much(@piece, @new_plan, @old_plan)
  claim covers_as_much(@piece, @core, @old_plan) and @core.units() <= @old_plan.units()

  // An absence is left uncovered only if no amount of rehearsal could cover it.
  claim covers_all_it_could(@piece, @new_plan)

  // Cover that's fully rehearsed is never a gap, and never costs hours again.
  claim keeps_rehearsed_cover(@piece, @new_plan)

  // Each lesson beyond the core covers an absence that the old plan missed, and the core misses
  // too.
  claim every at, lesson in @new_plan.lessons {
    if lesson != @core.lessons[at] {
      is_covered(@piece, @new_plan, at)
        and not is_covered(@piece, @old_plan, at)
        and not is_covered(@piece, @core, at)
    }
  }

  // Nor is a lesson counted toward the old cover unless one of the old absences needs it.
  claim every at, lesson in @core.lessons {
    lesson is none or any absent in 0..@piece.parts.size {
      is_covered(@piece, @old_plan, absent) and relies_on(@piece, @new_plan, absent, at)
    }
  }

  // The company never rehearses longer just to cover what it covered before.
  claim if covers_as_much(@piece, @old_plan, @new_plan) { @new_plan.units() <= @old_plan.units() }

pub spec fn covers_as_much(piece: Piece, plan: Plan, other: Plan) -> Bool {
  every absent in 0..piece.parts.size {
    if is_covered(piece, other, absent) { is_covered(piece, plan, absent) }
  }
}

// Each lesson covers the absence of its part's usual dancer, so the plan has its whole chain.
pub spec fn has_no_idle_lesson(piece: Piece, plan: Plan) -> Bool {
  every at, lesson in plan.lessons { lesson is none or is_covered(piece, plan, at) }
}

spec fn covers_all_it_could(piece: Piece, plan: Plan) -> Bool {
  every absent in 0..piece.parts.size {
    if could_be_covered(piece, absent) { is_covered(piece, plan, absent) }
  }
}

spec fn is_cheapest(piece: Piece, plan: Plan) -> Bool {
  plan.fits(piece) and covers_all_it_could(piece, plan) and every other: Plan {
    if other.fits(piece) and covers_as_much(piece, other, plan) { plan.units() <= other.units() }
  }
}

// No plan that has all of `base`'s lessons covers as much in fewer hours.
spec fn is_cheapest_around(piece: Piece, plan: Plan, base: Plan) -> Bool {
  every other: Plan {
    if other.fits(piece) and is_part_of(base, other) and covers_as_much(piece, other, plan) {
      plan.units() <= other.units()
    }
  }
}

pub spec fn is_part_of(part: Plan, whole: Plan) -> Bool {
  part.lessons.size == whole.lessons.size
    and every at, lesson in part.lessons { lesson is none or lesson == whole.lessons[at] }
}

// Some of the plan's lessons keep all of the old cover, within the old hours.
spec fn keeps_old_cover_in_old_hours(piece: Piece, plan: Plan, old_plan: Plan) -> Bool {
  any part: Plan {
    is_part_of(part, plan)
      and covers_as_much(piece, part, old_plan)
      and part.units() <= old_plan.units()
  }
}

// Some of the plan's lessons are known already, take no hours, and cover all that such lessons can.
pub spec fn keeps_rehearsed_cover(piece: Piece, plan: Plan) -> Bool {
  any part: Plan {
    is_part_of(part, plan) and is_all_rehearsed_cover(piece, part)
  }
}

pub spec fn is_all_rehearsed_cover(piece: Piece, plan: Plan) -> Bool {
  plan.fits(piece) and every at, lesson in plan.lessons {
    match lesson {
      some(given) => piece.parts[at].known_by.has(given.dancer)
        and given.hours == 0
        and is_covered(piece, plan, at)
      none => not has_rehearsed_cover(piece, at)
    }
  }
}

// Covers every absence that can be covered.
pub fn propose(piece: Piece, old_plan: Plan) -> Proposal {
  proved require old_plan.fits(piece), old_plan.has_only_spares(piece)
  claim identical(result.piece, piece) and result.old_plan == old_plan
  claim never panics
  claim terminates

  // The cheapest plan is only passed over for the sake of the old cover.
  claim is_cheapest(piece, result.new_plan) or any cheapest: Plan {
    is_cheapest(piece, cheapest) and not keeps_old_cover_in_old_hours(piece, cheapest, old_plan)
  }

  // Even then, the new cover costs no more than it has to, given the lessons for the old.
  claim is_cheapest_around(piece, result.new_plan, result.core)

  // The rehearsed chains come first. They're free and need no other lesson, so that costs nothing.
  rehearsed = rehearsed_cover(piece)

  // The cheapest plan of all may send an old absence through a costly lesson that only a new
  // absence needs, and so make the old one dearer.
  cheapest = cheapest_around(piece, rehearsed, _ => true)
  prove every other: Plan {
    if other.fits(piece) and covers_as_much(piece, other, cheapest) {
      cheapest.units() <= other.units()
    }
  } by {
    rehearsed_chains_cost_nothing(piece, rehearsed, rehearsed, cheapest, other)
  }

  prove is_cheapest(piece, cheapest) by { complete_plan_covers_all(piece, cheapest) }
  Proposal.checked(piece, old_plan, cheapest)
    else Proposal.checked(piece, old_plan, old_absences_first(piece, old_plan, rehearsed))
    else never
}

// Returns none if the new plan would lose any of the old one's cover, or take longer over it.
fn Proposal.checked(piece: Piece, old_plan: Plan, new_plan: Plan) -> Proposal? {
  require old_plan.fits(piece), new_plan.fits(piece)
  proved require is_complete(piece, new_plan), keeps_rehearsed_cover(piece, new_plan)
  claim if keeps_old_cover_in_old_hours(piece, new_plan, old_plan) { result is not none }
  claim if result is some(made) {
    identical(made.piece, piece) and made.old_plan == old_plan and made.new_plan == new_plan
  }

  claim never panics

  proof complete_plan_covers_all(piece, new_plan)
  old_absences = covered_absences(piece, old_plan)
  core = lessons_for(piece, new_plan, old_absences)
  proof needed_lessons_suffice(piece, old_plan, new_plan, core)
  if old_absences.any(absent => recast(piece, core, absent) is none) { return none }
  if core.hours() > old_plan.hours() { return none }
  proof extra_lessons_add_cover(piece, old_plan, new_plan, core)
  Proposal { piece, old_plan, new_plan, core }
}

fn covered_absences(piece: Piece, plan: Plan) -> Set<Size> {
  proved require plan.fits(piece)
  claim every absent: Size { result.has(absent) == is_covered(piece, plan, absent) }

  var covered = Set<Size>()
  for absent in 0..piece.parts.size {
    if recast(piece, plan, absent) is not none { covered.add(absent) }
  }

  covered
}

// Keeps only the lessons that the chains of these absences use.
fn lessons_for(piece: Piece, plan: Plan, absences: Set<Size>) -> Plan {
  proved require plan.fits(piece), every absent in absences { absent < piece.parts.size }
  claim result.lessons.size == plan.lessons.size
  claim every at, lesson in result.lessons { lesson is none or lesson == plan.lessons[at] }
  claim every at, lesson in result.lessons {
    lesson is none or any absent in absences { relies_on(piece, plan, absent, at) }
  }

  claim every absent in absences {
    if is_covered(piece, plan, absent) { is_covered(piece, result, absent) }
  }

  claim never panics

  var used = Set<Size>()
  for absent in absences {
    invariant every at in used {
      any other in absences { relies_on(piece, plan, other, at) }
    }

    invariant every done in absences {
      _rest.has(done)
        or not is_covered(piece, plan, done)
        or moves_only_within(piece, plan, done, used)
    }

    if recast(piece, plan, absent) is some(moves) { used.extend(moves.keys()) }
  }

  lessons =
    List.filled_by(plan.lessons.size, at => if used.has(at) { plan.lessons[at] } else { none })
  Plan { lessons }
}

// Covers all that can be covered by dancers who already know the parts that they'd take.
fn rehearsed_cover(piece: Piece) -> Plan {
  claim is_all_rehearsed_cover(piece, result)

  plan = cheapest_plan(piece, (at, lesson) => {
    lesson.hours == 0 and piece.parts.get(at) is some(part) and part.known_by.has(lesson.dancer)
  })

  proof no_rehearsed_cover_is_missed(piece, plan)
  plan
}

// Covers the old absences as cheaply as their own parts allow, and then adds the rest around them.
// One choice in that first round is the old plan with the rehearsed chains in it, so the round
// can't cost more.
fn old_absences_first(piece: Piece, old_plan: Plan, rehearsed: Plan) -> Plan {
  proved require old_plan.fits(piece), old_plan.has_only_spares(piece)
  proved require is_all_rehearsed_cover(piece, rehearsed)
  claim is_complete(piece, result) and keeps_old_cover_in_old_hours(piece, result, old_plan)
  claim is_part_of(rehearsed, result)
  claim every core: Plan {
    if is_part_of(core, result) and covers_as_much(piece, core, old_plan) {
      is_cheapest_around(piece, result, core)
    }
  }

  old_absences = covered_absences(piece, old_plan)
  prove every at, lesson in old_plan.lessons { lesson is none or old_absences.has(at) } by {
    recasting.chain_extends(piece, old_plan, at)
  }

  first = cheapest_around(piece, rehearsed, at => old_absences.has(at))
  prove covers_as_much(piece, first, old_plan)
  proof first_round_is_no_dearer(piece, old_plan, rehearsed, first)
  plan = cheapest_around(piece, first, _ => true)
  prove is_cheapest_around(piece, plan, first)
  proof second_round_is_cheapest(piece, old_plan, rehearsed, first, plan)
  plan
}

spec fn adds_only(plan: Plan, base: Plan, is_wanted: fn(Size) -> Bool) -> Bool {
  every at, lesson in plan.lessons {
    lesson is none or base.lessons.get(at) is some(some(_)) or is_wanted(at)
  }
}

// Keeps `base`'s lessons, and covers all that it can of the other wanted parts in the fewest hours.
fn cheapest_around(piece: Piece, base: Plan, is_wanted: fn(Size) -> Bool) -> Plan {
  proved require base.fits(piece), has_no_idle_lesson(piece, base)
  claim result.fits(piece) and has_no_idle_lesson(piece, result) and is_part_of(base, result)
  claim adds_only(result, base, is_wanted)
  claim every other: Plan {
    if other.fits(piece)
        and is_part_of(base, other)
        and adds_only(other, base, is_wanted)
        and covers_as_much(piece, other, result) {
      result.units() <= other.units()
    }
  }

  claim every at, part in piece.parts {
    if result.lessons[at] is none and is_wanted(at) {
      every dancer, _ in part.able { is_tied_down(piece, result, dancer) }
    }
  }

  plan = cheapest_plan(piece, (at, lesson) => {
    if base.lessons.get(at) is some(some(given)) { given == lesson } else { is_wanted(at) }
  })

  proof earlier_round_is_kept(piece, base, plan)
  plan
}

spec fn is_within(plan: Plan, is_allowed: fn(Size, Lesson) -> Bool) -> Bool {
  every at, lesson in plan.lessons { lesson is not some(given) or is_allowed(at, given) }
}

// Covers all that the allowed lessons can, in the fewest hours.
fn cheapest_plan(piece: Piece, is_allowed: fn(Size, Lesson) -> Bool) -> Plan {
  claim result.fits(piece) and has_no_idle_lesson(piece, result)
  claim is_within(result, is_allowed)
  claim every other: Plan {
    if other.fits(piece) and is_within(other, is_allowed) and covers_as_much(piece, other, result) {
      result.units() <= other.units()
    }
  }

  claim every at, part in piece.parts {
    every dancer, hours in part.able {
      if result.lessons[at] is none and is_allowed(at, Lesson { dancer, hours }) {
        is_tied_down(piece, result, dancer)
      }
    }
  }

  spares = piece.parts.size
  choices = Choices(piece, is_allowed)
  kept = arborescence.cheapest(spares + 1, spares, choices.edges)
  plan = Plan { lessons: kept[..spares].map(edge => choices.lessons[try edge]) }
  proof spanning_edges_cover(piece, choices, kept, plan)
  prove every other: Plan {
    if other.fits(piece) and is_within(other, is_allowed) and covers_as_much(piece, other, plan) {
      plan.units() <= other.units()
    }
  } by {
    cheapest_edges_take_fewest_hours(piece, choices, kept, plan, other)
  }

  plan
}

// The lessons that a plan may have, each at the same position as its edge.
data Choices { edges: List<Edge>, lessons: List<Lesson> }

fn Choices.new(piece: Piece, is_allowed: fn(Size, Lesson) -> Bool) -> Choices {
  claim result.are_listed(piece) and result.edges.size <= piece.parts.sum(part => part.able.size)
  claim every at, edge in result.edges { is_allowed(edge.to, result.lessons[at]) }
  claim every to, part in piece.parts {
    every dancer, hours in part.able {
      if is_allowed(to, Lesson { dancer, hours }) { result.has(to, dancer) }
    }
  }

  var choices = Choices { edges: [], lessons: [] }
  for to, part in piece.parts {
    invariant choices.edges.size <= piece.parts[..to].sum(done => done.able.size)
    invariant choices.are_listed(piece)
    invariant every done in 0..to {
      every dancer, hours in piece.parts[done].able {
        if is_allowed(done, Lesson { dancer, hours }) { choices.has(done, dancer) }
      }
    }

    for dancer, hours in part.able {
      invariant choices.edges.size + _rest.size()
        <= piece.parts[..to].sum(done => done.able.size) + part.able.size
      invariant every at, edge in choices.edges { is_allowed(edge.to, choices.lessons[at]) }

      lesson = Lesson { dancer, hours }
      if is_allowed(to, lesson) { choices.add(piece, to, lesson) }
    }
  }

  choices
}

fn Choices.add(edit self, piece: Piece, to: Size, take lesson: Lesson) {
  proved require @are_listed(piece),
    to < piece.parts.size,
    piece.parts[to].able.get(lesson.dancer) == lesson.hours
  claim @are_listed(piece) and @lessons == old @lessons + [lesson]
  claim (old @edges).is_prefix_of(@edges) and @edges[old @edges.size].to == to
  claim @has(to, lesson.dancer) and every at: Size {
    every dancer: Text {
      if old @has(at, dancer) { @has(at, dancer) }
    }
  }

  spares = piece.parts.size
  from = piece.part_of(lesson.dancer) else spares

  // Spare dancers win ties. Hours are scaled so that all the tie-breaks together can't outweigh
  // the smallest difference in them.
  tie_break = if from == spares { 0 } else { 1 }
  @edges.push(Edge { from, to, cost: lesson.hours.units * (spares + 1) + tie_break })
  @lessons.push(lesson)
}
