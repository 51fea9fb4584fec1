import random

// Dancer n usually performs part n.
fn openings_of(candidates: [List<Int>]) -> List<Opening> {
  List.filled_by(candidates.size, at => {
    Opening { usual: "{at}", candidates: Set.of(candidates[at].map(dancer => "{dancer}")) }
  })
}

test "a dancer who was given one part is moved on to another that only they can take" {
  expect fewest_changes(openings_of([[2, 3], [2]])) == ["3", "2"]
}

test "a part that nobody can take, or two that need one dancer, can't be filled" {
  expect fewest_changes(openings_of([[0], []])) is none
  expect fewest_changes(openings_of([[1], [1, 2], [2]])) is none
}

test "a search that gets stuck returns no cast, and fees that rule one out" {
  openings = openings_of([[1], [1, 2], [2]])
  (cast, fees) = search(openings)
  expect cast is none and lower_bound(openings, fees) is none
}

test "the check refuses someone who isn't a candidate, or who has two parts" {
  expect count_changes(openings_of([[0, 2], [1, 2]]), each(["0", "3"], ["2", "2"])) is none
}

// The model tries every cast.
fn all_casts(openings: [Opening]) -> List<List<Text>> {
  var casts: List<List<Text>> = [[]]
  for opening in openings {
    names = opening.candidates.keys()
    casts =
      casts.flat_map(cast => names.filter(name => not cast.has(name)).map(name => cast + [name]))
  }

  casts
}

fn moved(cast: [Text]) -> Int {
  List.filled_by(cast.size, at => Int(cast[at] != "{at}")).sum()
}

test "the cast has as few changes as any, and there's one if any can be made" (seed: u64) {
  var rng = random.new(seed)
  size = rng.below(9)
  dancers = size + 1 + rng.below(5)
  away = List.filled_by(rng.below(5), _ => rng.below(dancers))
  openings = openings_of(List.filled_by(size, at => {
    others = List.filled_by(1 + rng.below(3), _ => Int(rng.below(dancers)))
    (others + [at]).filter(dancer => not away.has(dancer))
  }))

  casts = all_casts(openings)
  found = fewest_changes(openings)
  expect found.map(cast => moved(cast)) == casts.map(moved).min()
  expect found is not some(cast) or casts.has(cast)
}
