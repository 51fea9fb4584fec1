import ./samples { part, piece_of, plan_of }

const usual: List<Text> = ["Ann", "Bo", "Cy"]
const everyone: List<Text> = ["Ann", "Bo", "Cy", "Sam", "Tom"]

// Sam and Tom are spare, and everyone is able to perform every part.
fn trio() -> Piece {
  piece_of(usual.map(name => part(name, everyone.map(other => (other, 1)))))
}

fn trio_cast(learners: [Text], away: [Text]) -> List<Text>? {
  cast_without(trio(), plan_of(trio(), learners), Set.of(away))
}

test "a spare dancer's absence changes nothing" {
  expect trio_cast(["Sam", "Sam", ""], away: ["Sam"]) == usual
}

test "chains that have nobody in common are both made" {
  expect trio_cast(["Bo", "Sam", "Tom"], away: ["Cy", "Ann"]) == ["Bo", "Sam", "Tom"]
}

test "one absence without cover stops the piece" {
  expect trio_cast(["Sam", "Tom", ""], away: ["Ann", "Cy"]) is none
}

test "a spare dancer can't take two parts" {
  expect trio_cast(["Sam", "Tom", "Sam"], away: ["Ann", "Cy"]) is none
}

test "a dancer can't move to two parts" {
  expect trio_cast(["Bo", "Sam", "Bo"], away: ["Ann", "Cy"]) is none
}

test "a chain can't call on anyone who is away" {
  expect trio_cast(["Bo", "Sam", "Tom"], away: ["Ann", each("Bo", "Sam")]) is none
}

// The model follows no chains. It tries each part with its usual dancer and with its learner.
fn workable_casts(learners: [Text], away: [Text]) -> List<List<Text>> {
  var casts: List<List<Text>> = [[]]
  for at, learner in learners {
    here = [usual[at], learner].filter(name => name != "" and not away.has(name))
    casts =
      casts.flat_map(cast => here.filter(name => not cast.has(name)).map(name => cast + [name]))
  }

  casts
}

test "the cast is the workable one with the fewest changes, for every plan and whoever is away" {
  var absences: List<List<Text>> = [[]]
  for name in everyone { absences += absences.map(away => away + [name]) }

  choices = everyone + [""]
  learners = [each(choices), each(choices), each(choices)]
  for away in absences {
    casts = workable_casts(learners, away)
    best = casts.min_by(cast => [0, 1, 2].count(at => cast[at] != usual[at]))
    expect trio_cast(learners, away) == best
  }
}
