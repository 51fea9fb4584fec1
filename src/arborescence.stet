// Finds a minimum arborescence: the cheapest set of directed edges that leads from a root to every
// node that it can reach. This is the Chu-Liu/Edmonds algorithm, in O(nodes² + edges) time.
import ./reach { Edge, is_graph, is_reachable }

part proofs/forest, proofs/spanning, proofs/tolls

// A node, or a cycle of earlier groups that has been merged. A node's group has the node's number.
type Group {
  entrances: List<Entrance> = [],
  chosen: Size? = none,  // the position of its cheapest edge in
  parent: Size? = none,  // the group that it was merged into
  nodes: ProofOnly<SpecSet<Int>>,
  members: ProofOnly<List<Size>> = proof_only([]),  // the cycle that it was made from
}

fn Group.new(node: Size) -> Group { Group { nodes: proof_only(SpecSet<Int>().with_key(node)) } }

// An edge into a group, with what it costs beyond the chosen edges that it would displace.
data Entrance { edge: Size, extra_cost: Int }

type Forest {
  edges: [Edge],
  groups: List<Group>,
  outermost: List<Size>,  // for each node, the largest group that holds it
}

// `picks` has an edge into each node, or none, by its position in `edges`.
pub spec fn are_picks(edges: [Edge], picks: [Size?]) -> Bool {
  every node, pick in picks {
    pick is not some(at) or (at < edges.size and edges[at].to == node)
  }
}

pub spec fn picks_enter(edges: [Edge], picks: [Size?], nodes: SpecSet<Int>) -> Bool {
  any pick in picks {
    pick is some(at) and at < edges.size and edges[at].enters(nodes)
  }
}

// The picked edges alone lead to every node that the root can reach.
pub spec fn picks_span(edges: [Edge], root: Int, picks: [Size?]) -> Bool {
  every nodes: SpecSet<Int> {
    every node in 0..picks.size {
      if nodes.has(node) and not nodes.has(root) and is_reachable(edges, root, node) {
        picks_enter(edges, picks, nodes)
      }
    }
  }
}

pub spec fn pick_cost(edges: [Edge], pick: Size?) -> Int {
  if pick is some(at) and at < edges.size { edges[at].cost } else { 0 }
}

pub spec fn total_cost(edges: [Edge], picks: [Size?]) -> Int {
  picks.sum(pick => pick_cost(edges, pick))
}

pub spec fn are_cheapest(edges: [Edge], root: Int, picks: [Size?]) -> Bool {
  every others: List<Size?> {
    if others.size == picks.size and picks_span(edges, root, others) {
      total_cost(edges, picks) <= total_cost(edges, others)
    }
  }
}

// Returns, for each node, the position in `edges` of the edge that leads to it. That's none for the
// root, and for a node that the root can't reach.
pub fn cheapest(node_count: Size, root: Size, edges: [Edge]) -> List<Size?> {
  proved require is_graph(node_count, root, edges)
  claim result.size == node_count and are_picks(edges, result) and picks_span(edges, root, result)
  claim are_cheapest(edges, root, result)
  claim every node, pick in result {
    pick is none or (node != root and is_reachable(edges, root, node))
  }

  claim never panics
  claim terminates

  var forest = Forest(node_count, root, edges), group: Size = 0
  spec var depths = Depths { of: range_list(0, node_count).map(_ => 0) }
  spec var tolls: List<Toll> = []
  while group < forest.groups.size {
    invariant forest.is_valid() and forest.has_chosen_only_before(group)
    invariant forest.descends(depths, -1)

    // The kept edges will reach every node that they can. See proofs/spanning.stet.
    invariant forest.has_cycles()
      and forest.has_usable_edges(root)
      and forest.misses_no_source(root, group)

    // No other edges will be cheaper. See proofs/tolls.stet.
    invariant tolls.size == group and forest.has_charged(root, tolls)
    decreases (forest.outer_count(), forest.groups.size - group)

    spec unchosen = forest
    forest.choose_entrance(group)
    proof choosing_keeps_edges(unchosen, forest, root, group)
    proof choosing_adds_toll(unchosen, forest, root, tolls)
    spec tolls = tolls + [toll_between(unchosen.groups[group], forest.groups[group])]
    if forest.cycle_through(group, proof_only(depths)) is some(cycle) {
      spec before = forest
      forest.merge(cycle)
      proof merging_keeps_valid(before, forest, cycle)
      proof merging_keeps_depths(before, forest, cycle, depths)
      proof merging_keeps_cycles(before, forest, cycle)
      proof merging_keeps_edges(before, forest, cycle, root, group + 1)
      proof merging_keeps_tolls(before, forest, cycle, root, tolls)
      spec depths = Depths { of: depths.of + [0] }
    } else {
      spec depths = forest.deepened(depths, group)
    }

    group += 1
  }

  kept = forest.expand()
  proof kept_edges_span(forest, root, depths, kept)
  proof kept_edges_are_cheapest(forest, root, depths, tolls, kept)
  kept
}

fn Forest.new(node_count: Size, root: Size, edges: [Edge]) -> Forest {
  proved require is_graph(node_count, root, edges)
  claim result.edges == edges and result.outermost.size == result.groups.size == node_count
  claim result.is_valid() and result.has_chosen_only_before(0)
  claim result.has_cycles() and result.has_usable_edges(root) and result.misses_no_source(root, 0)
  claim result.has_charged(root, [])

  is_reached = reach.reached(node_count, root, edges)
  var groups = List.filled_by(node_count, node => Group(node))
  for at, edge in edges {
    invariant groups.size == node_count and every node, group in groups {
      group.chosen is none
        and group.parent is none
        and group.has_valid_edges(edges)
        and (every entrance in group.entrances {
          is_usable(edges, root, entrance.edge) and entrance.extra_cost == edges[entrance.edge].cost
        })
        and every other: Int { group.nodes.has(other) == (other == node) }
    }

    invariant every done in 0..at {
      if is_usable(edges, root, done) and edges[done].to != edges[done].from {
        any entrance in groups[edges[done].to].entrances { entrance.edge == done }
      }
    }

    if is_reached[edge.from] and edge.to != root and edge.to != edge.from {
      groups[edge.to].entrances.push(Entrance { edge: at, extra_cost: edge.cost })
    }
  }

  Forest { edges, groups, outermost: List.filled_by(node_count, node => node) }
}

fn Forest.choose_entrance(edit self, at: Size) {
  proved require @is_valid(), at < @groups.size, @has_chosen_only_before(at)
  claim @is_after_choice(old self, at)
  claim @is_valid()

  @groups[at].choose_entrance()
}

fn Group.choose_entrance(edit self) {
  proved require @chosen is none, every entrance in @entrances { entrance.extra_cost >= 0 }
  claim @has_chosen_from(old @entrances)
  claim every entrance in @entrances { entrance.extra_cost >= 0 }
  claim never panics

  best = @entrances.min_by(entrance => entrance.extra_cost) else return
  @chosen = best.edge
  for edit entrance in @entrances { entrance.extra_cost -= best.extra_cost }
}

// Follows the chosen edges backward. Any earlier cycle has been merged, so this can't get caught in
// one that `start` isn't on.
fn Forest.cycle_through(self, start: Size, depths: ProofOnly<Depths>) -> List<Size>? {
  proved require @is_valid(), @is_outer(start), @descends(depths, start)
  claim if result is some(cycle) { @is_outer_cycle(cycle) and cycle[0] == start }
  claim if result is none { @descends(@deepened(depths, start), -1) }
  claim never panics
  claim terminates

  var cycle = List<Size>(), group = start
  loop {
    invariant @is_outer(group) and (group == start) == cycle.is_empty()
    invariant every member in cycle { @is_outer(member) }
    invariant every at in 0..cycle.size { @behind(cycle[at]) == (cycle.get(at + 1) else group) }
    invariant cycle.is_empty()
      or (cycle[0] == start
        and @behind(start) is some(next)
        and @leads_to(depths, next, start) == @leads_to(depths, group, start))
    decreases (if cycle.is_empty() { 1 } else { 0 }, depths.of[group])

    cycle.push(group)
    group = @outermost[@edges[try @groups[group].chosen].from]
    if group == start { return cycle }
  }
}

fn Forest.merge(edit self, cycle: [Size]) {
  proved require @is_valid(), @is_outer_cycle(cycle)
  claim @is_after_merge(old self, cycle)
  claim @outer_count() < old @outer_count()
  claim never panics

  entrances = @cheapest_entrances(cycle)
  merged = @groups.size
  for done, member in cycle {
    invariant @groups.size == merged and @has_merged(old self, cycle[..done])
    invariant @outer_count() <= old @outer_count() - min(done, 2)

    edit group = @groups[member]
    group.parent = merged
    group.entrances = []
  }

  for edit group in @outermost {
    if @groups[group].parent == merged { group = merged }
  }

  spec nodes = reach.all_nodes(@outermost.size).filter(node => @outermost.get(node) == merged)
  @groups.push(Group { entrances, nodes: proof_only(nodes), members: proof_only(cycle) })
}

// Keeping only the cheapest entrance from each outside node is what bounds the running time.
fn Forest.cheapest_entrances(self, cycle: [Size]) -> List<Entrance> {
  proved require @is_valid(), @is_outer_cycle(cycle)
  claim every entrance in result { @enters_cycle(entrance, cycle) }
  claim @has_cheapest(result, cycle)
  claim never panics

  var is_member = List.filled(@groups.size, false)
  for member in cycle { is_member[member] = true }
  prove every at in 0..@groups.size { is_member[at] == cycle.has(at) }

  var by_source = Map<Size, Entrance>()
  for done, member in cycle {
    invariant every earlier in cycle[..done] {
      every entrance in @groups[earlier].entrances { @is_matched(by_source, cycle, entrance) }
    }

    invariant every source, best in by_source {
      @enters_cycle(best, cycle) and @source_of(best) == source
    }

    for entrance in @groups[member].entrances {
      invariant every earlier in cycle[..done] {
        every other in @groups[earlier].entrances { @is_matched(by_source, cycle, other) }
      }

      source = @edges[entrance.edge].from
      if is_member[@outermost[source]] { continue }
      edit best = by_source.get_or_insert(source, entrance)
      if entrance.extra_cost < best.extra_cost { best = entrance }
    }
  }

  by_source.values()
}

// Works from the outermost groups inward. An edge that's kept displaces the choice of each smaller
// group that it enters, which opens every cycle at one place.
fn Forest.expand(self) -> List<Size?> {
  proved require @is_valid()
  claim result.size == @outermost.size and every node, pick in result { pick == @kept_edge(node) }
  claim never panics
  claim terminates

  var kept: List<Size?> = List.filled(@outermost.size, none)
  var is_displaced = List.filled(@groups.size, false)
  for at, group in reverse @groups {
    invariant every other, flag in is_displaced {
      flag == (@owner(other) != other and @owner(other) >= at)
    }

    invariant every node, pick in kept {
      pick == if @owner(node) >= at { @kept_edge(node) } else { none }
    }

    proof owned_groups(self, at, 0)
    if is_displaced[at] { continue }
    edge = group.chosen else continue
    var inner = @edges[edge].to
    kept[inner] = edge
    while inner != at {
      invariant inner <= at and @groups[inner].nodes.has(@edges[edge].to)
      invariant every other, flag in is_displaced {
        flag
          == (@owner(other) != other
            and (@owner(other) > at or (@owner(other) == at and other < inner)))
      }

      decreases at - inner

      is_displaced[inner] = true
      inner = @groups[inner].parent else panic("a group's edge ends at a node inside it")
    }
  }

  kept
}
