import random
import ./samples { piece_of, plan_of, trio, trio_and_spares, usual_trio }

fn trio_cast(learners: [Text], away: [Text]) -> List<Text>? {
  cast_without(trio(), plan_of(trio(), learners), Set.of(away))
}

test "a spare dancer's absence changes nothing" {
  expect trio_cast(["Sam", "Sam", ""], away: ["Sam"]) == usual_trio
}

test "chains that have nobody in common are both made" {
  expect trio_cast(["Bo", "Sam", "Tom"], away: ["Cy", "Ann"]) == ["Bo", "Sam", "Tom"]
}

test "one absence without cover stops the piece" {
  expect trio_cast(["Sam", "Tom", ""], away: ["Ann", "Cy"]) is none
}

test "a spare dancer can't take two parts" {
  expect trio_cast(["Sam", "Tom", "Sam"], away: ["Ann", "Cy"]) is none
}

test "a dancer can't move to two parts" {
  expect trio_cast(["Bo", "Sam", "Bo"], away: ["Ann", "Cy"]) is none
}

test "a chain can't call on anyone who is away" {
  expect trio_cast(["Bo", "Sam", "Tom"], away: ["Ann", each("Bo", "Sam")]) is none
}

// The model follows no chains. It tries each part with its usual dancer, with its learner, and with
// anyone who is given as knowing it.
fn workable_casts(learners: [Text], away: [Text], knowers: [Text] = []) -> List<List<Text>> {
  var casts: List<List<Text>> = [[]]
  for at, learner in learners {
    here = [usual_trio[at], learner, knowers.get(at) else ""].filter(
      name => name != "" and not away.has(name)
    )
    casts =
      casts.flat_map(cast => here.filter(name => not cast.has(name)).map(name => cast + [name]))
  }

  casts
}

fn all_absences() -> List<List<Text>> {
  var absences: List<List<Text>> = [[]]
  for name in trio_and_spares { absences += absences.map(away => away + [name]) }
  absences
}

fn moved(cast: [Text]) -> Int { [0, 1, 2].count(at => cast[at] != usual_trio[at]) }

test "the cast is the workable one with the fewest changes, for every plan and whoever is away" {
  choices = trio_and_spares + [""]
  learners = [each(choices), each(choices), each(choices)]
  for away in all_absences() {
    expect trio_cast(learners, away) == workable_casts(learners, away).min_by(moved)
  }
}

test "those who know a part are called on just when the plan's recastings fail" (seed: u64) {
  var rng = random.new(seed)
  learners = usual_trio.map(_ => (trio_and_spares + [""])[rng.below(6)])
  knowers = usual_trio.map(_ => trio_and_spares[rng.below(5)])
  piece = piece_of(List.filled_by(3, at => {
    Part { ..trio().parts[at], known_by: Set.of([knowers[at]]) }
  }))

  for away in all_absences() {
    found = cast_without(piece, plan_of(piece, learners), Set.of(away))
    if trio_cast(learners, away) is some(planned) {
      expect found == planned
    } else {
      casts = workable_casts(learners, away, knowers)
      expect found.map(cast => moved(cast)) == casts.map(moved).min()
      expect found is not some(cast) or casts.has(cast)
    }
  }
}
