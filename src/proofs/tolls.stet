// Why no other edges are cheaper. When a group chooses, what it takes off its entrances counts as a
// toll on every edge that enters it. No edge's tolls come to more than its cost, and any edges that
// span the graph pay each toll at least once. The kept edges pay each just once, and cost no more.
part of arborescence

spec data Toll { nodes: SpecSet<Int>, price: Int }

spec fn Toll.on(self, edge: Edge) -> Int {
  if edge.enters(@nodes) { @price } else { 0 }
}

spec fn slack(tolls: [Toll], edge: Edge) -> Int {
  opaque
  edge.cost - tolls.sum(toll => toll.on(edge))
}

spec fn toll_between(before: Group, after: Group) -> Toll {
  price = (before.entrances.get(0)?.extra_cost else 0) - (after.entrances.get(0)?.extra_cost else 0)
  Toll { nodes: before.nodes, price }
}

spec fn Forest.has_charged(self, root: Size, tolls: [Toll]) -> Bool {
  opaque
  tolls.size <= @groups.size
    and (every at, toll in tolls { @groups[at].charges(toll) })
    and (every group in @groups { group.tracks_slack(@edges, tolls) })
    and every at in 0..@edges.size { @bounds_slack(root, tolls, at) }
}

spec fn Group.charges(self, toll: Toll) -> Bool {
  identical(toll.nodes, @nodes) and toll.price >= 0 and (toll.price == 0 or @chosen is not none)
}

spec fn Group.tracks_slack(self, edges: [Edge], tolls: [Toll]) -> Bool {
  (@chosen is not some(at) or (at < edges.size and slack(tolls, edges[at]) <= 0))
    and every entrance in @entrances {
      @parent is none
        and entrance.edge < edges.size
        and entrance.extra_cost == slack(tolls, edges[entrance.edge])
    }
}

// A usable edge isn't overcharged. If it was dropped as an entrance, one with no more slack
// remains.
spec fn Forest.bounds_slack(self, root: Size, tolls: [Toll], at: Int) -> Bool {
  if not is_usable(@edges, root, at) { return true }
  edge = @edges[at]
  outer = @outermost.get(edge.to) else return false
  group = @groups.get(outer) else return false
  slack(tolls, edge) >= 0
    and if @outermost.get(edge.from) != outer {
      any entrance in group.entrances {
        @source_of(entrance) == edge.from and entrance.extra_cost <= slack(tolls, edge)
      }
    }
}

proof fn toll_cuts_slack(tolls: [Toll], toll: Toll) {
  claim every edge: Edge {
    slack(tolls + [toll], edge) == slack(tolls, edge) - toll.on(edge)
  }
}

proof fn choosing_adds_toll(before: Forest, after: Forest, root: Size, tolls: [Toll]) {
  require before.is_valid(), after.is_valid(), before.is_outer(tolls.size)
  require after.is_after_choice(before, tolls.size), before.has_charged(root, tolls)

  spec toll = toll_between(before.groups[tolls.size], after.groups[tolls.size])
  claim after.has_charged(root, tolls + [toll])

  toll_cuts_slack(tolls, toll)
  was = before.groups[tolls.size]
  chooser = after.groups[tolls.size]
  prove chooser.charges(toll)
  prove every at, entrance in was.entrances {
    chooser.entrances[at].edge == entrance.edge
      and 0 <= chooser.entrances[at].extra_cost == entrance.extra_cost - toll.price
  }

  prove chooser.tracks_slack(after.edges, tolls + [toll])
  prove every at, group in after.groups { group.tracks_slack(after.edges, tolls + [toll]) } by {
    prove before.groups[at].tracks_slack(before.edges, tolls)
  }

  prove every at in 0..after.edges.size { after.bounds_slack(root, tolls + [toll], at) } by {
    prove before.bounds_slack(root, tolls, at)
  }
}

proof fn merging_keeps_tolls(
  before: Forest,
  after: Forest,
  cycle: [Size],
  root: Size,
  tolls: [Toll],
) {
  require before.is_valid(), after.is_after_merge(before, cycle), before.has_charged(root, tolls)
  claim after.has_charged(root, tolls)

  prove every at in 0..after.edges.size { after.bounds_slack(root, tolls, at) } by {
    merging_keeps_sources(before, after, cycle, before.edges[at].from, before.edges[at].to)
  }
}

// Only one edge is kept into a group, since its members' own choices all start inside it.
proof fn one_edge_is_kept(forest: Forest, inner: Size, outer: Size, edge: Size) {
  require forest.is_valid(), forest.has_cycles(), inner <= outer < forest.groups.size
  require forest.kept_edge(inner) == edge, forest.groups[outer].is_entered_by(forest.edges, edge)
  claim forest.kept_edge(outer) == edge
  decreases outer - inner

  if inner < outer and forest.groups[inner].parent is some(parent) {
    groups_nest(forest, parent, outer, forest.edges[edge].to)
    one_edge_is_kept(forest, parent, outer, edge)
  }
}

spec fn Toll.on_pick(self, edges: [Edge], root: Size, pick: Size?) -> Int {
  if pick is some(at) and is_usable(edges, root, at) { @on(edges[at]) } else { 0 }
}

spec fn Toll.takings(self, edges: [Edge], root: Size, picks: [Size?]) -> Int {
  picks.sum(pick => @on_pick(edges, root, pick))
}

spec fn paid(edges: [Edge], root: Size, tolls: [Toll], pick: Size?) -> Int {
  claim result
    == if pick is some(at) and is_usable(edges, root, at) {
      edges[at].cost - slack(tolls, edges[at])
    } else {
      0
    }

  tolls.sum(toll => toll.on_pick(edges, root, pick))
}

proof fn payments_are_takings(edges: [Edge], root: Size, tolls: [Toll], picks: [Size?]) {
  claim picks.sum(pick => paid(edges, root, tolls, pick))
    == tolls.sum(toll => toll.takings(edges, root, picks))

  sum_by_rows_or_columns(
    picks,
    tolls,
    (pick, toll) => toll.on_pick(edges, root, pick),
    pick => paid(edges, root, tolls, pick),
    toll => toll.takings(edges, root, picks),
  )
}

proof fn sole_payer(edges: [Edge], root: Size, toll: Toll, picks: [Size?], payer: Size) {
  require toll.price >= 0,
    every node, pick in picks { node == payer or toll.on_pick(edges, root, pick) == 0 }
  claim toll.takings(edges, root, picks) <= if payer < picks.size { toll.price } else { 0 }

  if picks.size > 0 {
    sole_payer(edges, root, toll, picks[..picks.size - 1], payer)
  }
}

proof fn kept_edges_pay_once(forest: Forest, root: Size, kept: [Size?], at: Size, toll: Toll) {
  require forest.is_valid(),
    forest.has_cycles(),
    at < forest.groups.size,
    forest.groups[at].charges(toll)
  require kept.size == forest.outermost.size, are_picks(forest.edges, kept)
  require every node, pick in kept { pick == forest.kept_edge(node) }
  claim toll.takings(forest.edges, root, kept) <= toll.price

  payer = forest.edges.get(forest.kept_edge(at) else 0)?.to else 0
  prove every node, pick in kept {
    if pick is some(edge) and forest.edges[edge].enters(toll.nodes) { node == payer }
  } by {
    if pick is some(picked) { one_edge_is_kept(forest, node, at, picked) }
  }

  sole_payer(forest.edges, root, toll, kept, payer)
}

proof fn spanning_edges_pay(edges: [Edge], root: Size, picks: [Size?], toll: Toll, node: Size) {
  require is_graph(picks.size, root, edges), picks_span(edges, root, picks), toll.price >= 0
  require node < picks.size,
    toll.nodes.has(node),
    not toll.nodes.has(root),
    is_reachable(edges, root, node)
  claim toll.takings(edges, root, picks) >= toll.price

  wider = toll.nodes.union(
    reach.all_nodes(picks.size).filter(other => not is_reachable(edges, root, other))
  )
  prove picks_enter(edges, picks, wider)
}

proof fn toll_is_unavoidable(
  forest: Forest,
  root: Size,
  depths: Depths,
  picks: [Size?],
  at: Size,
  toll: Toll,
) {
  require forest.is_finished(root, depths), at < forest.groups.size, forest.groups[at].charges(toll)
  require picks.size == forest.outermost.size, picks_span(forest.edges, root, picks)
  claim toll.takings(forest.edges, root, picks) >= toll.price

  if forest.groups[at].chosen is some(edge) {
    prove forest.groups[root].chosen is none and forest.is_outer(root)
    spanning_edges_pay(forest.edges, root, picks, toll, forest.edges[edge].to)
  }
}

proof fn kept_edges_are_cheapest(
  forest: Forest,
  root: Size,
  depths: Depths,
  tolls: [Toll],
  kept: [Size?],
) {
  require forest.is_finished(root, depths),
    forest.has_charged(root, tolls),
    kept.size == forest.outermost.size
  require every node, pick in kept { pick == forest.kept_edge(node) }
  claim are_cheapest(forest.edges, root, kept)

  edges = forest.edges
  prove every at, toll in tolls { toll.takings(edges, root, kept) <= toll.price } by {
    kept_edges_pay_once(forest, root, kept, at, toll)
  }

  sum_le(kept, pick => pick_cost(edges, pick), pick => paid(edges, root, tolls, pick))
  payments_are_takings(edges, root, tolls, kept)
  prove every others: List<Size?> {
    if others.size == kept.size and picks_span(edges, root, others) {
      total_cost(edges, others) >= tolls.sum(toll => toll.price)
    }
  } by {
    tolls_are_a_floor(forest, root, depths, tolls, others)
  }
}

proof fn tolls_are_a_floor(
  forest: Forest,
  root: Size,
  depths: Depths,
  tolls: [Toll],
  picks: [Size?],
) {
  require forest.is_finished(root, depths), forest.has_charged(root, tolls)
  require picks.size == forest.outermost.size, picks_span(forest.edges, root, picks)
  claim total_cost(forest.edges, picks) >= tolls.sum(toll => toll.price)

  edges = forest.edges
  prove every at, toll in tolls { toll.takings(edges, root, picks) >= toll.price } by {
    toll_is_unavoidable(forest, root, depths, picks, at, toll)
  }

  payments_are_takings(edges, root, tolls, picks)
}
