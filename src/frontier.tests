import random

fn lesson(part: Size, tally: Tally) -> Frontier {
  Frontier.one_lesson(Pick { piece: 0, part, lesson: Lesson { dancer: "Sam", hours: 0 } }, tally)
}

fn Frontier.or_not(self) -> Frontier { Frontier.no_lessons().either(self) }

fn Frontier.parts(self) -> List<List<Size>> {
  @choices.map(choice => choice.pick_list().map(pick => pick.part).sorted())
}

test "old cover counts first, then new cover, then hours, then lessons outside the new plan" {
  best_first = [
    Tally { kept: 1, added: 0, hours: 9, departures: 9 },
    Tally { kept: 0, added: 9, hours: 9, departures: 9 },
    Tally { kept: 0, added: 8, hours: 1, departures: 9 },
    Tally { kept: 0, added: 8, hours: 1.01, departures: 0 },
    Tally { kept: 0, added: 8, hours: 1.01, departures: 1 },
  ]

  one = each(0..5)
  other = each(0..5)
  expect best_first[one].beats(best_first[other]) == (one < other)
  expect best_first[one].covers_better(best_first[other]) == (one < other and one < 2)
}

test "a dearer lesson that covers no better is only taken with the cheaper one" {
  cheap = lesson(0, Tally { kept: 1, hours: 2 })
  dear = lesson(1, Tally { kept: 1, hours: 3 })
  expect dear.or_not().both(cheap.or_not()).parts() == [[], [0], [0, 1]]
}

test "between choices that tie, the first frontier's is kept" {
  tally = Tally { kept: 1, hours: 2 }
  expect lesson(0, tally).either(lesson(1, tally)).parts() == [[0]]
}

test "a free lesson is always worth taking" {
  expect lesson(0, Tally { added: 1 }).or_not().parts() == [[0]]
}

test "just the choices that nothing dominates are left, in order of hours" (seed: u64) {
  var rng = random.new(seed)
  var frontier = Frontier.no_lessons(), tallies = List<Tally>(), all: List<Tally> = [Tally {}]
  for part in 0..rng.below(8) {
    kept = rng.below(2)
    hours = Hours.units(rng.below(5))
    tally = Tally { kept, added: 1 - kept, hours, departures: rng.below(2) }
    tallies.push(tally)
    frontier = frontier.both(lesson(part, tally).or_not())
    all += all.map(earlier => earlier.plus(tally))
  }

  var best = all.filter(one => not all.any(other => other.hours <= one.hours and other.beats(one)))
  best.sort_by(tally => tally.hours)
  best.dedup()
  expect frontier.choices.map(choice => choice.tally) == best
  for at, parts in frontier.parts() {
    expect parts.sum(part => tallies[part].hours) == best[at].hours
    expect parts.sum(part => tallies[part].kept) == best[at].kept
  }
}
