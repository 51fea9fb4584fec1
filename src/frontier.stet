// Choices of lessons, without those that another makes pointless.
//
// Tallies add up, and adding the same to two of them never changes which is better. So a choice
// that's no better than another, and takes no fewer hours, can be dropped as soon as it's seen.
import ./casting { Hours, Lesson }

// What a choice of lessons covers and takes.
pub data Tally {
  kept: Int = 0,   // absences that the old plan covered
  added: Int = 0,  // other absences
  hours: Hours = 0,
  departures: Int = 0,  // lessons that aren't in the new plan
}

// A tally as the claims see it, with no limits, and with its hours in hundredths.
pub spec data Score { kept: Int = 0, added: Int = 0, units: Int = 0, departures: Int = 0 }

pub spec fn Score.plus(self, other: Score) -> Score {
  Score {
    kept: @kept + other.kept,
    added: @added + other.added,
    units: @units + other.units,
    departures: @departures + other.departures,
  }
}

pub spec fn Score.covers_better(self, other: Score) -> Bool {
  @kept > other.kept or (@kept == other.kept and @added > other.added)
}

pub spec fn Score.beats(self, other: Score) -> Bool {
  @covers_better(other)
    or (@kept == other.kept
      and @added == other.added
      and (@units < other.units or (@units == other.units and @departures < other.departures)))
}

pub spec fn Score.dominates(self, other: Score) -> Bool {
  @units <= other.units and not other.beats(self)
}

pub spec fn Tally.score(self) -> Score {
  Score { kept: @kept, added: @added, units: @hours.units, departures: @departures }
}

pub fn Tally.plus(self, other: Tally) -> Tally {
  claim result.score() == @score().plus(other.score())

  Tally {
    kept: @kept + other.kept,
    added: @added + other.added,
    hours: @hours + other.hours,
    departures: @departures + other.departures,
  }
}

pub fn Tally.covers_better(self, other: Tally) -> Bool {
  claim result == @score().covers_better(other.score())

  (@kept, @added) > (other.kept, other.added)
}

pub fn Tally.beats(self, other: Tally) -> Bool {
  claim result == @score().beats(other.score())

  if @kept != other.kept { return @kept > other.kept }
  if @added != other.added { return @added > other.added }
  if @hours != other.hours { return @hours < other.hours }
  @departures < other.departures
}

// With any number of hours, this would do as well as `other`.
fn Tally.dominates(self, other: Tally) -> Bool { @hours <= other.hours and not other.beats(self) }

// A lesson, with the positions of its piece and its part.
pub data Pick { piece: Size, part: Size, lesson: Lesson }

// A choice is made of earlier ones, which it shares with many others.
type Picks = nothing | one(Frozen<Pick>) | both(Frozen<Picks>, Frozen<Picks>)

fn joined(first: Frozen<Picks>, second: Frozen<Picks>) -> Frozen<Picks> {
  if first is :nothing { return second }
  if second is :nothing { return first }
  Frozen.of(:both(first, second))
}

pub type Choice { pub readonly tally: Tally, picks: Frozen<Picks> }

pub fn Choice.pick_list(self) -> List<Pick> {
  var found = List<Pick>(), pending: List<Frozen<Picks>> = [@picks]
  while pending.pop() is some(picks) {
    match picks.value {
      :nothing => {}
      :one(pick) => found.push(pick.value)
      :both(first, second) => pending += [second, first]
    }
  }

  found
}

// The choices are in order of their hours, and each covers better than the one before.
pub type Frontier { pub readonly choices: List<Choice> }

// One of the choices does as well as `score`, in no more hours.
pub spec fn Frontier.matches(self, score: Score) -> Bool {
  any choice in @choices { choice.tally.score().dominates(score) }
}

pub fn Frontier.no_lessons() -> Frontier {
  claim result.matches(Score {})

  Frontier { choices: [Choice { tally: Tally {}, picks: Frozen.of(:nothing) }] }
}

pub fn Frontier.one_lesson(take pick: Pick, tally: Tally) -> Frontier {
  claim result.matches(tally.score())

  Frontier { choices: [Choice { tally, picks: Frozen.of(:one(Frozen.of(pick))) }] }
}

// A choice from this frontier, or else one from the other. This one's win any tie.
pub fn Frontier.either(self, other: Frontier) -> Frontier {
  claim every score: Score {
    if @matches(score) or other.matches(score) { result.matches(score) }
  }

  var either = Frontier { choices: [] }, done: Size = 0
  for next in other.choices {
    while done < @choices.size and not next.tally.goes_before(@choices[done].tally) {
      either.offer(@choices[done])
      done += 1
    }

    either.offer(next)
  }

  for choice in @choices[done..] { either.offer(choice) }
  either
}

// Choices are offered in order of their hours, so if any dominates the next, the last one does.
fn Frontier.offer(edit self, next: Choice) {
  claim every score: Score {
    if old @matches(score) or next.tally.score().dominates(score) { @matches(score) }
  }

  if @choices.last() is not some(last) or not last.tally.dominates(next.tally) {
    @choices.push(next)
  }
}

pub spec fn Frontier.matches_sums_of(self, one: Frontier, other: Frontier) -> Bool {
  every first: Score, second: Score {
    if one.matches(first) and other.matches(second) { @matches(first.plus(second)) }
  }
}

// A choice from this frontier, together with one from the other.
pub fn Frontier.both(self, other: Frontier) -> Frontier {
  claim result.matches_sums_of(self, other)

  if @choices.size <= other.choices.size { paired(self, other) } else { paired(other, self) }
}

// A choice that may yet be dropped, as the positions of the two that it's made from. Most are
// dropped, so `paired` only joins the picks of those that are left.
data Sum { tally: Tally, first: Size, second: Size }

spec fn has_match(sums: [Sum], score: Score) -> Bool {
  any sum in sums { sum.tally.score().dominates(score) }
}

// This passes over all that it has found once for each choice in `short`.
fn paired(short: Frontier, long: Frontier) -> Frontier {
  claim result.matches_sums_of(short, long)

  var sums = List<Sum>()
  for first, choice in short.choices {
    invariant every done in short.choices[..first] {
      every other in long.choices {
        has_match(sums, done.tally.score().plus(other.tally.score()))
      }
    }

    sums = long.merged(sums, first, choice.tally)
  }

  choices = sums.map(sum => {
    picks = joined(short.choices[sum.first].picks, long.choices[sum.second].picks)
    Choice { tally: sum.tally, picks }
  })

  Frontier { choices }
}

// Adds `extra` to each choice, and merges those with the earlier sums, which win any tie.
fn Frontier.merged(self, earlier: [Sum], first: Size, extra: Tally) -> List<Sum> {
  claim every score: Score {
    if has_match(earlier, score) { has_match(result, score) }
  }

  claim every choice in @choices { has_match(result, extra.score().plus(choice.tally.score())) }
  claim every sum in result {
    earlier.has(sum)
      or (sum.first == first
        and sum.second < @choices.size
        and sum.tally.score() == extra.score().plus(@choices[sum.second].tally.score()))
  }

  var sums = List<Sum>(), done: Size = 0
  for second, choice in @choices {
    next = Sum { tally: extra.plus(choice.tally), first, second }
    while done < earlier.size and not next.tally.goes_before(earlier[done].tally) {
      offer(edit sums, earlier[done])
      done += 1
    }

    offer(edit sums, next)
  }

  for sum in earlier[done..] { offer(edit sums, sum) }
  sums
}

// Like `Frontier.offer`, for sums.
fn offer(edit sums: List<Sum>, next: Sum) {
  claim has_match(sums, next.tally.score())
  claim sums == old sums or sums == old sums + [next]

  if sums.last() is not some(last) or not last.tally.dominates(next.tally) { sums.push(next) }
}

fn Tally.goes_before(self, other: Tally) -> Bool {
  @hours < other.hours or (@hours == other.hours and @beats(other))
}
