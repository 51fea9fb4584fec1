// Why no cast has fewer changes than the fees say.
part of assignment

spec fn fee_of(fees: Fees, dancer: Text?) -> Int {
  if dancer is some(name) and fees.get(name) is some(fee) { fee } else { 0 }
}

// What the first `count` parts of a cast cost.
spec fn cost_before(openings: [Opening], fees: Fees, cast: [Text], count: Int) -> Int {
  if count <= 0 { return 0 }
  at = count - 1
  cost_before(openings, fees, cast, at)
    + Int(cast.get(at) != openings.get(at)?.usual)
    + fee_of(fees, cast.get(at))
}

// The fees of some dancers, each counted once.
spec fn fees_paid(entries: [MapEntry<Text, Size>], cast: [Text], count: Int) -> Int {
  entries.sum(entry => if any at in 0..count { cast.get(at) == entry.key } {
    Int(entry.value)
  } else {
    0
  })
}

proof fn fees_are_paid_once(openings: [Opening], fees: Fees, cast: [Text], count: Size) {
  require fills(openings, cast), count <= cast.size
  claim cost_before(openings, fees, cast, count)
    <= range_list(0, count).count(at => cast.get(at) != openings.get(at)?.usual)
      + fees_paid(fees.entry_list(), cast, count)

  if count > 0 { fees_are_paid_once(openings, fees, cast, count - 1) }
}
