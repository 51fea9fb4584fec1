// Adds up what the old and the new plans cover and cost.
import ./casting { Hours, Piece, Plan }
import ./planner { Proposal }
import ./recasting { is_covered, recast }

// One side's results over all the pieces.
pub data Totals { hours: Hours = 0, covered: Int = 0, uncovered_dancers: Set<Text> = Set() }

fn Totals.add(edit self, piece: Piece, plan: Plan) {
  proved require plan.fits(piece)
  claim @hours.units == old @hours.units + plan.units()
  claim @covered
    == old @covered + range_list(0, piece.parts.size).count(at => is_covered(piece, plan, at))
  claim every dancer: Text {
    @uncovered_dancers.has(dancer)
      == (old @uncovered_dancers.has(dancer) or any at, part in piece.parts {
        part.dancer == dancer and not is_covered(piece, plan, at)
      })
  }

  @hours += plan.hours()
  for absent, part in piece.parts {
    if recast(piece, plan, absent) is none {
      @uncovered_dancers.add(part.dancer)
    } else {
      @covered += 1
    }
  }
}

pub fn old_and_new_totals(proposals: [Proposal]) -> (Totals, Totals) {
  var before = Totals {}, after = Totals {}
  for proposal in proposals {
    before.add(proposal.piece, proposal.old_plan)
    after.add(proposal.piece, proposal.new_plan)
  }

  (before, after)
}
