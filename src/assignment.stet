// Gives each part its own dancer, with the fewest changes from the usual cast.
//
// This is the Hungarian algorithm. A change costs 1, and a dancer who is wanted for several parts
// also has a fee, which rises until every part can have its cheapest candidate. The fees then show
// that no cast has fewer changes, so only that last check has to be proved, and not the search.

part proofs/assignment

pub data Opening { usual: Text, candidates: Set<Text> }

type Fees = Map<Text, Size>

// Every part has one of its candidates, and nobody has two parts.
pub spec fn fills(openings: [Opening], cast: [Text]) -> Bool {
  cast.size == openings.size and every at, opening in openings {
    opening.candidates.has(cast[at])
      and every other in 0..cast.size { other == at or cast[other] != cast[at] }
  }
}

pub spec fn changes(openings: [Opening], cast: [Text]) -> Int {
  range_list(0, openings.size).count(at => cast.get(at) != openings.get(at)?.usual)
}

// Returns the dancer of each part, or none if they can't all be filled.
pub fn fewest_changes(openings: [Opening]) -> List<Text>? {
  claim if result is some(cast) { fills(openings, cast) }
  claim every other: List<Text> {
    if fills(openings, other) {
      result is some(cast) and changes(openings, cast) <= changes(openings, other)
    }
  }

  (found, fees) = search(openings)
  least = try lower_bound(openings, fees)
  cast = found else panic("the search got stuck, but its fees allow a cast")
  if count_changes(openings, cast) != least { panic("the cast doesn't match its fees") }
  cast
}

fn Opening.cost(self, dancer: Str, fees: Fees) -> Int {
  Int(dancer != @usual) + (fees.get(dancer) else 0)
}

// Whatever the fees are, a cast costs at least what each part's cheapest candidate does, and pays
// each fee at most once. Returns none if that shows that there's no cast.
fn lower_bound(openings: [Opening], fees: Fees) -> Int? {
  claim every cast: List<Text> {
    if fills(openings, cast) { result is some(least) and least <= changes(openings, cast) }
  }

  var total = 0
  for at, opening in openings {
    invariant every cast: List<Text> {
      if fills(openings, cast) { total <= cost_before(openings, fees, cast, at) }
    }

    costs = opening.candidates.map(dancer => opening.cost(dancer, fees))
    total += try costs.min()
  }

  prove every cast: List<Text> {
    if fills(openings, cast) { total <= changes(openings, cast) + fees.values().sum() }
  } by {
    fees_are_paid_once(openings, fees, cast, cast.size)
    prove fees_paid(fees.entry_list(), cast, cast.size) <= fees.values().sum()
  }

  // No cast has more changes than it has parts.
  least = total - fees.values().sum()
  if least > openings.size { none } else { least }
}

// Returns none if the cast doesn't fill the parts.
fn count_changes(openings: [Opening], cast: [Text]) -> Int? {
  require cast.size == openings.size
  claim if result is some(count) { fills(openings, cast) and count == changes(openings, cast) }

  var count = 0
  for at, dancer in cast {
    if not openings[at].candidates.has(dancer) or cast[..at].has(dancer) { return none }
    if dancer != openings[at].usual { count += 1 }
  }

  count
}

// Starts from the usual dancers who can stay, and fills the other parts one at a time. If it gets
// stuck, it returns no cast, and fees that show that there's none.
fn search(openings: [Opening]) -> (List<Text>?, Fees) {
  var draft = Draft {}, vacancies = List<Size>()
  for at, opening in openings {
    if opening.candidates.has(opening.usual) and not draft.parts.has(opening.usual) {
      draft.parts[opening.usual] = at
    } else {
      vacancies.push(at)
    }
  }

  for at in vacancies {
    if not draft.fill(openings, at) { return (none, draft.fees) }
  }

  var cast = openings.map(opening => opening.usual)
  for dancer, at in draft.parts { cast[at] = dancer }
  (cast, draft.fees)
}

// Each part that's filled so far has one of its cheapest candidates, and a spare dancer has no fee.
type Draft { parts: Map<Text, Size> = Map(), fees: Fees = Map() }

// A dancer could take `part`, which is vacant or else is left by the dancer before them in a chain.
data Offer {
  dancer: Text,
  part: Size,
  replaces: Text?,
  cost: Int,  // what the whole chain would add
  is_spare: Bool,
}

// A spare dancer wins a tie, since that ends the search.
fn is_better(offer: Offer, other: Offer) -> Bool {
  (offer.cost, not offer.is_spare) < (other.cost, not other.is_spare)
}

// Fills a part by the cheapest chain that ends in a spare dancer. Returns false if there's none.
fn Draft.fill(edit self, openings: [Opening], vacant: Size) -> Bool {
  var offers = Heap<Offer>(), reached = Map<Text, Offer>()
  @add_offers(edit offers, openings, vacant, none)
  while offers.pop(is_better) is some(offer) {
    if reached.has(offer.dancer) { continue }
    reached[offer.dancer] = offer
    if @parts.get(offer.dancer) is some(left) {
      @add_offers(edit offers, openings, left, offer)
      continue
    }

    for dancer, earlier in reached { @fees.get_or_insert(dancer, 0) += offer.cost - earlier.cost }
    var link: Text? = offer.dancer
    while link is some(dancer) {
      @parts[dancer] = reached[dancer].part
      link = reached[dancer].replaces
    }

    return true
  }

  // These dancers are one too few for the parts that only they can take, so raising all their fees
  // raises the lower bound by at least as much. This takes it past the number of parts.
  for dancer, _ in reached { @fees.get_or_insert(dancer, 0) += openings.size + 1 }
  false
}

// Offers a part to each of its candidates, once its own dancer has taken the offer `before`.
fn Draft.add_offers(
  self,
  edit offers: Heap<Offer>,
  openings: [Opening],
  part: Size,
  before: Offer?,
) {
  opening = openings[part]
  so_far = before.map(offer => offer.cost - opening.cost(offer.dancer, @fees)) else 0
  for dancer in opening.candidates {
    cost = so_far + opening.cost(dancer, @fees)
    offers.push(
      Offer { dancer, part, replaces: before?.dancer, cost, is_spare: not @parts.has(dancer) },
      is_better,
    )
  }
}
