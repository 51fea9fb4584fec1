import random
import ./casting { Hours, Price }
import ./samples { learners_of, part, piece_of, plan_of }

test "a chain saves hours" {
  piece = piece_of([part("Ann", [("Sam", 9), ("Bo", 2)]), part("Bo", [("Sam", 3)])])
  proposal = propose(piece, plan_of(piece, ["Sam", "Sam"]))
  expect learners_of(proposal.new_plan) == ["Bo", "Sam"] and proposal.core.hours() == 5
}

test "a chain covers a part that no spare dancer can perform" {
  piece = piece_of([part("Ann", [("Bo", 2)]), part("Bo", [("Sam", 3)])])
  proposal = propose(piece, plan_of(piece, ["", "Sam"]))
  expect learners_of(proposal.new_plan) == ["Bo", "Sam"]
    and learners_of(proposal.core) == ["", "Sam"]
}

test "nobody rehearses a piece that has no spare dancer" {
  piece = piece_of([part("Ann", [("Bo", 2)]), part("Bo", [("Ann", 3)])])
  expect learners_of(propose(piece, plan_of(piece, ["", ""])).new_plan) == ["", ""]
}

test "nobody moves over unless it saves time" {
  tied = piece_of([part("Ann", [("Bo", 2), ("Sam", 2)]), part("Bo", [("Sam", 3)])])
  expect learners_of(propose(tied, plan_of(tied, ["Sam", "Sam"])).new_plan) == ["Sam", "Sam"]

  close = piece_of([part("Ann", [("Sam", 2), ("Bo", 1.99)]), part("Bo", [("Sam", 3)])])
  expect learners_of(propose(close, plan_of(close, ["Sam", "Sam"])).new_plan) == ["Bo", "Sam"]
}

test "dancers who all know each other's parts still need a way out to the spare one" {
  piece = piece_of([
    part("Ann", [("Bo", 0), ("Cy", 0)]),
    part("Bo", [("Ann", 0), ("Cy", 0)]),
    part("Cy", [("Ann", 0), ("Bo", 0), ("Sam", 1_000_000)]),
  ])

  plan = propose(piece, plan_of(piece, ["", "", "Sam"])).new_plan
  expect plan.hours() == 1_000_000 and recast(piece, plan, each(0..3)) is not none
}

// Cy is quick to learn Bo's part, but can only move over once Ann has learned Cy's.
fn detour(ann_hours: Price) -> Proposal {
  piece = piece_of([
    part("Ann", [("Sam", 5)]),
    part("Bo", [("Sam", 5), ("Cy", 1)]),
    part("Cy", [("Ann", ann_hours)]),
  ])

  propose(piece, plan_of(piece, ["Sam", "Sam", ""]))
}

test "an old absence may go through a newly covered part, up to the old hours" {
  proposal = detour(ann_hours: 4)
  expect learners_of(proposal.core) == ["Sam", "Cy", "Ann"] and proposal.core.hours() == 10
}

test "an old absence isn't made dearer, even to save hours overall" {
  proposal = detour(ann_hours: 4.01)
  expect learners_of(proposal.new_plan) == ["Sam", "Sam", "Ann"] and proposal.core.hours() == 10
}

// `propose` is proved never to offer a plan that loses cover. The check refuses one all the same.
test "a plan that loses cover or takes longer is refused" {
  piece = piece_of([part("Ann", [("Sam", 2), ("Tom", 3), ("Bo", 1)]), part("Bo", [])])
  new_plan = plan_of(piece, [each("", "Bo", "Tom"), ""])
  expect Proposal.checked(piece, plan_of(piece, ["Sam", ""]), new_plan) is none
}

// The model knows nothing of chains or trees. It tries every set of lessons, with any number of
// learners for a part, and every way of casting the piece. Dancer n usually performs part n.
data Offer { dancer: Int, part: Int, hours: Price }

fn can_cast(part_count: Int, learned: [Offer], absent: Int, cast: List<Int> = []) -> Bool {
  next = cast.size
  if next == part_count { return true }
  dancers = learned.filter(offer => offer.part == next).map(offer => offer.dancer) + [next]
  dancers.any(dancer => {
    dancer != absent
      and not cast.has(dancer)
      and can_cast(part_count, learned, absent, cast + [dancer])
  })
}

fn covered_by(part_count: Size, learned: [Offer]) -> List<Int> {
  List.filled_by(part_count, at => Int(at)).filter(absent => can_cast(part_count, learned, absent))
}

fn fewest_hours(part_count: Int, offers: [Offer], absences: [Int]) -> Hours {
  var best: Hours = offers.sum(offer => offer.hours)
  for mask in 0..(1 << offers.size) {
    var learned = List<Offer>()
    for at, offer in offers {
      if (mask >> at) & 1 == 1 { learned.push(offer) }
    }

    hours = learned.sum(offer => offer.hours)
    if hours < best and absences.all(absent => can_cast(part_count, learned, absent)) {
      best = hours
    }
  }

  best
}

fn random_offers(edit rng: random.Rng, part_count: Size) -> List<Offer> {
  var offers = List<Offer>()
  for dancer in 0..part_count + 1 + rng.below(2) {
    for at in 0..part_count {
      if at != dancer {
        offers.push(Offer { dancer, part: at, hours: Hours.units(25 * rng.below(9)) })
      }
    }
  }

  rng.shuffle(edit offers)
  offers.truncate(3 + rng.below(8))
  offers
}

test "a proposal agrees with trying everything" (seed: u64) {
  var rng = random.new(seed)
  size = 1 + rng.below(5)
  offers = random_offers(edit rng, size)
  by_part = List.filled_by(size, at => offers.filter(offer => offer.part == at))
  piece = piece_of(List.filled_by(size, at => {
    part("{at}", by_part[at].map(offer => ("{offer.dancer}", offer.hours)))
  }))

  var old_offers = List<Offer>(), old_learners: List<Text> = List.filled(size, "")
  for at, choices in by_part {
    spares = choices.filter(offer => offer.dancer >= size)
    cheapest = spares.min_by(offer => offer.hours) else continue
    old_offers.push(cheapest)
    old_learners[at] = "{cheapest.dancer}"
  }

  proposal = propose(piece, plan_of(piece, old_learners))
  learned = offers.filter(offer => learners_of(proposal.new_plan)[offer.part] == "{offer.dancer}")
  old_absences = covered_by(size, old_offers)
  possible = covered_by(size, offers)

  expect covered_by(size, learned) == possible
  expect proposal.new_plan.hours() == fewest_hours(size, learned, possible)
  expect proposal.core.hours() == fewest_hours(size, learned, old_absences)
  expect proposal.core.hours() <= old_offers.sum(offer => offer.hours)

  least = fewest_hours(size, offers, possible)
  expect cheapest_plan(piece, (_, _) => true).hours() == least
  if old_absences == possible { expect proposal.new_plan.hours() == least }
}
