import random

fn edges_of(rows: [(Size, Size, Size)]) -> List<Edge> {
  rows.map(((from, to, cost)) => Edge { from, to, cost })
}

test "a cycle is opened where that's cheapest overall, and not at its cheapest entrance" {
  edges = edges_of([(0, 1, 5), (0, 2, 6), (1, 2, 4), (2, 1, 1)])
  expect cheapest(3, 0, edges) == [none, 3, 1]
}

test "nodes that the root can't reach get no edge, and give none" {
  edges = edges_of([(0, 1, 9), (2, 3, 1), (3, 2, 1), (3, 1, 1)])
  expect cheapest(4, 0, edges) == [none, 0, none, none]
}

// Scores one edge or none for each node: first by the nodes that node 0 misses, and then by cost.
fn score(edges: [Edge], picks: [Size?]) -> (Int, Int) {
  picked = picks.filter_map(pick => pick.map(at => edges[at]))
  var reached = Set.of([0])
  for _ in picks {
    for edge in picked {
      if reached.has(edge.from) { reached.add(edge.to) }
    }
  }

  (picks.size - reached.size, picked.sum(edge => edge.cost))
}

fn best_score(node_count: Size, edges: [Edge], picks: List<Size?>) -> (Int, Int) {
  if picks.size == node_count { return score(edges, picks) }
  var best = best_score(node_count, edges, picks + [none])
  for at, edge in edges {
    if edge.to == picks.size {
      best = min(best, best_score(node_count, edges, picks + [at]))
    }
  }

  best
}

test "no other choice of edges reaches more nodes or costs less" (seed: u64) {
  var rng = random.new(seed)
  node_count = 1 + rng.below(6)
  edges = List.filled_by(rng.below(20), _ => {
    Edge { from: rng.below(node_count), to: rng.below(node_count), cost: rng.below(9) }
  })

  kept = cheapest(node_count, 0, edges)
  expect score(edges, kept) == best_score(node_count, edges, [none])
  for node, pick in kept { expect pick is not some(at) or edges[at].to == node }
}
