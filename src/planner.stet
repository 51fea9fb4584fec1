// Chooses who learns what in one piece. This replaces the old module's last stage.
//
// Take each part as a node, and the spare dancers together as a root. A lesson is an edge from
// where the learner stands to the part that they learn. An absence is then covered just when the
// root reaches its part, so the cheapest plan is a minimum arborescence.
import ./arborescence
import ./casting { Lesson, Piece, Plan }
import ./reach { Edge }
import ./recasting { is_covered, recast }

// A new plan for a piece, beside the one that it replaces.
pub type Proposal {
  pub readonly piece: Piece,
  pub readonly old_plan: Plan,
  pub readonly new_plan: Plan,
  pub readonly core: Plan,  // the lessons of the new plan that the old plan's absences rely on
}
  claim @old_plan.fits(@piece) and @new_plan.fits(@piece) and @core.fits(@piece)
  claim every at, lesson in @core.lessons { lesson is none or lesson == @new_plan.lessons[at] }

  // No cover is lost, and keeping it takes no more hours than it did.
  claim covers_as_much(@piece, @new_plan, @old_plan)
  claim covers_as_much(@piece, @core, @old_plan) and @core.hours() <= @old_plan.hours()

spec fn covers_as_much(piece: Piece, plan: Plan, other: Plan) -> Bool {
  every absent in 0..piece.parts.size {
    if is_covered(piece, other, absent) { is_covered(piece, plan, absent) }
  }
}

// Covers every absence that can be covered.
pub fn propose(piece: Piece, old_plan: Plan) -> Proposal {
  require old_plan.fits(piece)
  claim identical(result.piece, piece) and result.old_plan == old_plan

  // The cheapest plan of all may send an old absence through a costly lesson that only a new
  // absence needs, and so make the old one dearer.
  Proposal.checked(piece, old_plan, cheapest_plan(piece, (_, _) => true))
    else Proposal.checked(piece, old_plan, old_absences_first(piece, old_plan))
    else panic("planning the old absences first keeps their cover and their hours")
}

// Returns none if the new plan would lose any of the old one's cover, or take longer over it.
fn Proposal.checked(piece: Piece, old_plan: Plan, new_plan: Plan) -> Proposal? {
  require old_plan.fits(piece), new_plan.fits(piece)

  old_absences = covered_absences(piece, old_plan)
  core = lessons_for(piece, new_plan, old_absences)
  if old_absences.any(absent => recast(piece, core, absent) is none) { return none }
  if core.hours() > old_plan.hours() { return none }
  Proposal { piece, old_plan, new_plan, core }
}

fn covered_absences(piece: Piece, plan: Plan) -> Set<Size> {
  proved require plan.fits(piece)
  claim every absent: Size { result.has(absent) == is_covered(piece, plan, absent) }

  var covered = Set<Size>()
  for absent in 0..piece.parts.size {
    if recast(piece, plan, absent) is not none { covered.add(absent) }
  }

  covered
}

// Keeps only the lessons that the chains of these absences use.
fn lessons_for(piece: Piece, plan: Plan, absences: Set<Size>) -> Plan {
  proved require plan.fits(piece), every absent in absences { absent < piece.parts.size }
  claim result.lessons.size == plan.lessons.size
  claim every at, lesson in result.lessons { lesson is none or lesson == plan.lessons[at] }

  var used = Set<Size>()
  for absent in absences {
    if recast(piece, plan, absent) is some(moves) { used.extend(moves.keys()) }
  }

  lessons =
    List.filled_by(plan.lessons.size, at => if used.has(at) { plan.lessons[at] } else { none })
  Plan { lessons }
}

// Covers the old absences as cheaply as their own parts allow, and then adds the rest around them.
// The old plan is one of the choices in that first round, so the round can't cost more.
fn old_absences_first(piece: Piece, old_plan: Plan) -> Plan {
  proved require old_plan.fits(piece)

  old_absences = covered_absences(piece, old_plan)
  first = cheapest_plan(piece, (at, _) => old_absences.has(at))
  cheapest_plan(piece, (at, lesson) => first.lessons[at] is none or first.lessons[at] == lesson)
}

// Covers all that the allowed lessons can, in the fewest hours.
fn cheapest_plan(piece: Piece, is_allowed: fn(Size, Lesson) -> Bool) -> Plan {
  spares = piece.parts.size
  node_count = spares + 1
  var edges = List<Edge>(), lessons = List<Lesson>()
  for to, part in piece.parts {
    for dancer, hours in part.able {
      lesson = Lesson { dancer, hours }
      if not is_allowed(to, lesson) { continue }
      from = piece.part_of(dancer) else spares

      // Spare dancers win ties. Hours are scaled so that all the tie-breaks together can't outweigh
      // the smallest difference in them.
      tie_break = if from == spares { 0 } else { 1 }
      edges.push(Edge { from, to, cost: hours.units * node_count + tie_break })
      lessons.push(lesson)
    }
  }

  kept = arborescence.cheapest(node_count, spares, edges)
  Plan { lessons: kept[..spares].map(edge => lessons[try edge]) }
}
