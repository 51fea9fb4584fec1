// Choices of lessons, without those that another makes pointless.
//
// Tallies add up, and adding the same to two of them never changes which is better. So a choice
// that's no better than another, and takes no fewer hours, can be dropped as soon as it's seen.
import ./casting { Hours, Lesson }

// What a choice of lessons covers and takes.
pub data Tally {
  kept: Int = 0,   // absences that the old plan covered
  added: Int = 0,  // other absences
  hours: Hours = 0,
  departures: Int = 0,  // lessons that aren't in the new plan
}

pub fn Tally.plus(self, other: Tally) -> Tally {
  Tally {
    kept: @kept + other.kept,
    added: @added + other.added,
    hours: @hours + other.hours,
    departures: @departures + other.departures,
  }
}

pub fn Tally.covers_better(self, other: Tally) -> Bool {
  (@kept, @added) > (other.kept, other.added)
}

pub fn Tally.beats(self, other: Tally) -> Bool {
  if @kept != other.kept { return @kept > other.kept }
  if @added != other.added { return @added > other.added }
  if @hours != other.hours { return @hours < other.hours }
  @departures < other.departures
}

// With any number of hours, this would do as well as `other`.
fn Tally.dominates(self, other: Tally) -> Bool { @hours <= other.hours and not other.beats(self) }

// A lesson, with the positions of its piece and its part.
pub data Pick { piece: Size, part: Size, lesson: Lesson }

// A choice is made of earlier ones, which it shares with many others.
type Picks = nothing | one(Pick) | both(Frozen<Picks>, Frozen<Picks>)

pub type Choice { pub readonly tally: Tally, picks: Frozen<Picks> }

pub fn Choice.pick_list(self) -> List<Pick> {
  var found = List<Pick>(), pending: List<Frozen<Picks>> = [@picks]
  while pending.pop() is some(picks) {
    match picks.value {
      :nothing => {}
      :one(pick) => found.push(pick)
      :both(first, second) => pending += [second, first]
    }
  }

  found
}

// The choices are in order of their hours, and each covers better than the one before.
pub type Frontier { pub readonly choices: List<Choice> }

pub fn Frontier.no_lessons() -> Frontier {
  Frontier { choices: [Choice { tally: Tally {}, picks: Frozen.of(:nothing) }] }
}

pub fn Frontier.one_lesson(take pick: Pick, tally: Tally) -> Frontier {
  Frontier { choices: [Choice { tally, picks: Frozen.of(:one(pick)) }] }
}

// A choice from this frontier, or else one from the other.
pub fn Frontier.either(self, other: Frontier) -> Frontier {
  sums = merged(@as_sums(0), other.as_sums(1))
  choices = sums.map(sum => {
    if sum.first == 0 { @choices[sum.second] } else { other.choices[sum.second] }
  })

  Frontier { choices }
}

// A choice from this frontier, together with one from the other.
pub fn Frontier.both(self, other: Frontier) -> Frontier {
  if @choices.size <= other.choices.size { paired(self, other) } else { paired(other, self) }
}

// A choice that may yet be dropped, as the positions of what it's made from.
data Sum { tally: Tally, first: Size, second: Size }

fn Frontier.as_sums(self, first: Size, extra: Tally = Tally {}) -> List<Sum> {
  List.filled_by(@choices.size, second => {
    Sum { tally: extra.plus(@choices[second].tally), first, second }
  })
}

// This passes over all that it has found once for each choice in `short`.
fn paired(short: Frontier, long: Frontier) -> Frontier {
  var sums = List<Sum>()
  for first, choice in short.choices { sums = merged(sums, long.as_sums(first, choice.tally)) }

  choices = sums.map(sum => {
    picks = Picks.both(short.choices[sum.first].picks, long.choices[sum.second].picks)
    Choice { tally: sum.tally, picks: Frozen.of(picks) }
  })

  Frontier { choices }
}

// Merges two lists that are in order of hours, and drops what's dominated. A tie goes to `left`.
fn merged(left: [Sum], right: [Sum]) -> List<Sum> {
  var kept = List<Sum>(), on_left = 0, on_right = 0
  while on_left < left.size or on_right < right.size {
    is_right_next = on_left == left.size
      or (on_right < right.size and right[on_right].tally.goes_before(left[on_left].tally))
    next = if is_right_next { right[on_right] } else { left[on_left] }
    if is_right_next { on_right += 1 } else { on_left += 1 }
    if kept.last() is not some(last) or not last.tally.dominates(next.tally) { kept.push(next) }
  }

  kept
}

fn Tally.goes_before(self, other: Tally) -> Bool {
  @hours < other.hours or (@hours == other.hours and @beats(other))
}
