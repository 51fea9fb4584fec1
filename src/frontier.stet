// Choices of lessons, without those that another makes pointless.
//
// Tallies add up, and adding the same to two of them never changes which is better. So a choice
// that's no better than another, and takes no fewer hours, can be dropped as soon as it's seen.
import ./casting { Hours, Lesson }

// What a choice of lessons covers and takes.
pub data Tally {
  kept: Int = 0,   // absences that the old plan covered
  added: Int = 0,  // other absences
  hours: Hours = 0,
  departures: Int = 0,  // lessons that aren't in the new plan
}

pub fn Tally.plus(self, other: Tally) -> Tally {
  Tally {
    kept: @kept + other.kept,
    added: @added + other.added,
    hours: @hours + other.hours,
    departures: @departures + other.departures,
  }
}

pub fn Tally.covers_better(self, other: Tally) -> Bool {
  (@kept, @added) > (other.kept, other.added)
}

pub fn Tally.beats(self, other: Tally) -> Bool {
  if @kept != other.kept { return @kept > other.kept }
  if @added != other.added { return @added > other.added }
  if @hours != other.hours { return @hours < other.hours }
  @departures < other.departures
}

// With any number of hours, this would do as well as `other`.
fn Tally.dominates(self, other: Tally) -> Bool { @hours <= other.hours and not other.beats(self) }

// A lesson, with the positions of its piece and its part.
pub data Pick { piece: Size, part: Size, lesson: Lesson }

// A choice is made of earlier ones, which it shares with many others.
type Picks = nothing | one(Frozen<Pick>) | both(Frozen<Picks>, Frozen<Picks>)

fn joined(first: Frozen<Picks>, second: Frozen<Picks>) -> Frozen<Picks> {
  if first is :nothing { return second }
  if second is :nothing { return first }
  Frozen.of(:both(first, second))
}

pub type Choice { pub readonly tally: Tally, picks: Frozen<Picks> }

pub fn Choice.pick_list(self) -> List<Pick> {
  var found = List<Pick>(), pending: List<Frozen<Picks>> = [@picks]
  while pending.pop() is some(picks) {
    match picks.value {
      :nothing => {}
      :one(pick) => found.push(pick.value)
      :both(first, second) => pending += [second, first]
    }
  }

  found
}

// The choices are in order of their hours, and each covers better than the one before.
pub type Frontier { pub readonly choices: List<Choice> }

pub fn Frontier.no_lessons() -> Frontier {
  Frontier { choices: [Choice { tally: Tally {}, picks: Frozen.of(:nothing) }] }
}

pub fn Frontier.one_lesson(take pick: Pick, tally: Tally) -> Frontier {
  Frontier { choices: [Choice { tally, picks: Frozen.of(:one(Frozen.of(pick))) }] }
}

// A choice from this frontier, or else one from the other.
pub fn Frontier.either(self, other: Frontier) -> Frontier {
  sums = other.merged(@merged([], 0), 1)
  choices = sums.map(sum => {
    if sum.first == 0 { @choices[sum.second] } else { other.choices[sum.second] }
  })

  Frontier { choices }
}

// A choice from this frontier, together with one from the other.
pub fn Frontier.both(self, other: Frontier) -> Frontier {
  if @choices.size <= other.choices.size { paired(self, other) } else { paired(other, self) }
}

// A choice that may yet be dropped, as the positions of what it's made from.
data Sum { tally: Tally, first: Size, second: Size }

// This passes over all that it has found once for each choice in `short`.
fn paired(short: Frontier, long: Frontier) -> Frontier {
  var sums = List<Sum>()
  for first, choice in short.choices { sums = long.merged(sums, first, choice.tally) }

  choices = sums.map(sum => {
    picks = joined(short.choices[sum.first].picks, long.choices[sum.second].picks)
    Choice { tally: sum.tally, picks }
  })

  Frontier { choices }
}

// Adds `extra` to each choice, and merges those with the earlier sums, which win any tie.
fn Frontier.merged(self, earlier: [Sum], first: Size, extra: Tally = Tally {}) -> List<Sum> {
  var sums = List<Sum>(), done: Size = 0
  for second, choice in @choices {
    next = Sum { tally: extra.plus(choice.tally), first, second }
    while done < earlier.size and not next.tally.goes_before(earlier[done].tally) {
      offer(edit sums, earlier[done])
      done += 1
    }

    offer(edit sums, next)
  }

  for sum in earlier[done..] { offer(edit sums, sum) }
  sums
}

// Sums are offered in order of their hours, so if any dominates the next, the last one does.
fn offer(edit sums: List<Sum>, next: Sum) {
  if sums.last() is not some(last) or not last.tally.dominates(next.tally) { sums.push(next) }
}

fn Tally.goes_before(self, other: Tally) -> Bool {
  @hours < other.hours or (@hours == other.hours and @beats(other))
}
