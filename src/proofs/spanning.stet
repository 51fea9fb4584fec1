// Why the edges that the search keeps lead to every node that the root can reach.
part of arborescence

spec fn is_usable(edges: [Edge], root: Size, at: Int) -> Bool {
  0 <= at < edges.size and edges[at].to != root and is_reachable(edges, root, edges[at].from)
}

spec fn Forest.has_usable_edges(self, root: Size) -> Bool {
  opaque
  every group in @groups {
    (group.chosen is not some(edge) or is_usable(@edges, root, edge))
      and every entrance in group.entrances { is_usable(@edges, root, entrance.edge) }
  }
}

// If this edge is usable and enters an outer group, that group has an entrance from the same node.
// If the group's turn has passed, it has also chosen one.
spec fn Forest.has_source_of(self, root: Size, next: Int, at: Int) -> Bool {
  edge = @edges.get(at) else return false
  outer = @outermost.get(edge.to) else return false
  group = @groups.get(outer) else return false
  if is_usable(@edges, root, at) and @outermost.get(edge.from) != outer {
    (outer >= next or group.chosen is not none)
      and any entrance in group.entrances { @source_of(entrance) == edge.from }
  }
}

spec fn Forest.misses_no_source(self, root: Size, next: Int) -> Bool {
  opaque
  every at in 0..@edges.size { @has_source_of(root, next, at) }
}

spec fn Forest.chose_from(self, at: Size, source: Size) -> Bool {
  at < @groups.size
    and source < @groups.size
    and @groups[at].chosen is some(edge)
    and edge < @edges.size
    and @groups[source].nodes.has(@edges[edge].from)
}

// A merged group is made of members that each chose an edge from the next.
spec fn Forest.is_cycle(self, at: Size) -> Bool {
  group = @groups.get(at) else return false
  members = group.members
  (every position, member in members {
    @chose_from(member, members.get(position + 1) else members[0]) and @groups[member].parent == at
  })
    and every node: Int {
      if group.nodes.has(node) {
        any member in members { @groups[member].nodes.has(node) }
      }
    }
}

spec fn Forest.has_cycles(self) -> Bool {
  opaque
  every at, group in @groups {
    (at < @outermost.size or @is_cycle(at))
      and (group.parent is not some(parent) or @chose_from(at, parent))
  }
}

proof fn choosing_keeps_edges(before: Forest, after: Forest, root: Size, at: Size) {
  require before.is_valid(),
    after.is_valid(),
    before.is_outer(at),
    after.is_after_choice(before, at)
  require before.has_cycles(), before.has_usable_edges(root), before.misses_no_source(root, at)
  claim after.has_cycles()
  claim after.has_usable_edges(root)
  claim after.misses_no_source(root, at + 1)
}

proof fn merging_keeps_sources(before: Forest, after: Forest, cycle: [Size], from: Size, to: Size) {
  require before.is_valid(), after.is_after_merge(before, cycle)
  require from < before.outermost.size, to < before.outermost.size
  claim every entrance in before.groups[before.outermost[to]].entrances {
    if before.source_of(entrance) == from and after.outermost[from] != after.outermost[to] {
      any best in after.groups[after.outermost[to]].entrances {
        after.source_of(best) == from and best.extra_cost <= entrance.extra_cost
      }
    }
  }
}

proof fn merging_keeps_edges(before: Forest, after: Forest, cycle: [Size], root: Size, next: Int) {
  require before.is_valid(),
    after.is_valid(),
    before.is_outer_cycle(cycle),
    after.is_after_merge(before, cycle)
  require before.has_usable_edges(root),
    before.misses_no_source(root, next),
    next <= before.groups.size
  claim after.has_usable_edges(root)
  claim after.misses_no_source(root, next)

  prove every at in 0..after.edges.size { after.has_source_of(root, next, at) } by {
    merging_keeps_sources(before, after, cycle, before.edges[at].from, before.edges[at].to)
  }
}

proof fn merging_keeps_cycles(before: Forest, after: Forest, cycle: [Size]) {
  require before.is_valid(), before.is_outer_cycle(cycle), after.is_after_merge(before, cycle)
  require before.has_cycles()
  claim after.has_cycles()

  merged = before.groups.size
  prove every at: Size {
    every source: Size {
      if before.chose_from(at, source) { after.chose_from(at, source) }
    }
  }

  prove every at in before.outermost.size..merged { after.is_cycle(at) } by {
    prove before.is_cycle(at)
  }

  prove every at, member in cycle {
    after.chose_from(member, cycle.get(at + 1) else cycle[0]) and after.chose_from(member, merged)
  }

  prove after.is_cycle(merged)
}

// The group whose choice is the one edge that's kept into this one. That's the group itself, unless
// its choice is displaced.
spec fn Forest.owner(self, at: Size) -> Size {
  claim at <= result and (result == at or result < @groups.size)
  decreases max(@groups.size - at, 0)

  group = @groups.get(at) else return at
  parent = group.parent else return at
  if not at < parent < @groups.size { return at }
  if @choice_ends_in(@owner(parent), at) { @owner(parent) } else { at }
}

spec fn Forest.choice_ends_in(self, chooser: Size, at: Size) -> Bool {
  chooser < @groups.size
    and at < @groups.size
    and @groups[chooser].chosen is some(edge)
    and edge < @edges.size
    and @groups[at].nodes.has(@edges[edge].to)
}

spec fn Forest.kept_edge(self, at: Size) -> Size? { (try @groups.get(@owner(at))).chosen }

// A choice that's kept displaces those of just the smaller groups that it ends in.
proof fn owned_groups(forest: Forest, owner: Size, from: Size) {
  require forest.is_valid(), owner < forest.groups.size
  claim every at in from..owner {
    (forest.owner(at) == owner)
      == (forest.owner(owner) == owner and forest.choice_ends_in(owner, at))
  }

  decreases max(owner - from, 0)

  if from < owner { owned_groups(forest, owner, from + 1) }
}

// A group lies inside any later one that shares a node with it.
proof fn groups_nest(forest: Forest, inner: Size, outer: Size, common: Size) {
  require forest.is_nested(), inner <= outer < forest.groups.size
  require forest.groups[inner].nodes.has(common), forest.groups[outer].nodes.has(common)
  claim every node: Int {
    if forest.groups[inner].nodes.has(node) { forest.groups[outer].nodes.has(node) }
  }

  decreases outer - inner

  if inner < outer and forest.groups[inner].parent is some(parent) {
    groups_nest(forest, parent, outer, common)
  }
}

proof fn kept_edge_enters(forest: Forest, at: Size) {
  require forest.is_valid(), at < forest.groups.size
  claim if forest.kept_edge(at) is some(edge) {
    forest.groups[at].is_entered_by(forest.edges, edge)
      and forest.kept_edge(forest.edges[edge].to) == edge
  }

  owned_groups(forest, forest.owner(at), 0)
  if forest.kept_edge(at) is some(edge) {
    groups_nest(forest, at, forest.owner(at), forest.edges[edge].to)
  }
}

// No kept edge enters these nodes. The lemmas below show that none of them is reachable.
spec fn Forest.cuts_off(self, nodes: SpecSet<Int>) -> Bool {
  every node in 0..@outermost.size {
    if @kept_edge(node) is some(edge) and edge < @edges.size { not @edges[edge].enters(nodes) }
  }
}

spec fn Forest.avoids(self, at: Size, cut: SpecSet<Int>) -> Bool {
  at < @groups.size and every node: Int { not (@groups[at].nodes.has(node) and cut.has(node)) }
}

// The edge that's kept into a group leads on to all of its nodes.
proof fn group_is_spanned(forest: Forest, cut: SpecSet<Int>, at: Size) {
  require forest.is_valid(), forest.has_cycles(), forest.cuts_off(cut), at < forest.groups.size
  claim if forest.is_entered_outside(at, cut) { forest.avoids(at, cut) }
  decreases at

  kept_edge_enters(forest, at)
  if at >= forest.outermost.size and forest.is_entered_outside(at, cut) {
    members = forest.groups[at].members
    prove forest.is_cycle(at)
    prove every member in members {
      if forest.is_entered_outside(member, cut) { forest.avoids(member, cut) }
    } by {
      group_is_spanned(forest, cut, member)
    }

    prove every member in members {
      forest.kept_edge(member)
        == if forest.choice_ends_in(forest.owner(at), member) {
          forest.kept_edge(at)
        } else {
          forest.groups[member].chosen
        }
    }

    prove any member in members { forest.avoids(member, cut) }
    spreads_around(members.map(member => forest.avoids(member, cut)))
    prove every member in members { forest.avoids(member, cut) }
  }
}

spec fn Forest.is_entered_outside(self, at: Size, cut: SpecSet<Int>) -> Bool {
  @kept_edge(at) is some(edge) and edge < @edges.size and not cut.has(@edges[edge].from)
}

proof fn spreads_around(ring: [Bool]) {
  require any flag in ring { flag }
  require every at in 0..ring.size { ring[at] or not (ring.get(at + 1) else ring[0]) }
  claim every flag in ring { flag }

  spreads_back(ring, ring.size)
}

proof fn spreads_back(flags: [Bool], end: Int) {
  require 0 <= end <= flags.size, every at in 1..flags.size { flags[at - 1] or not flags[at] }
  claim every later in 0..end {
    every at in 0..later { flags[at] or not flags[later] }
  }

  if end > 0 { spreads_back(flags, end - 1) }
}

// A reachable node's outer group has chosen an edge, which comes from a group nearer the root.
proof fn node_is_spanned(
  forest: Forest,
  root: Size,
  depths: Depths,
  cut: SpecSet<Int>,
  node: Size,
) {
  require forest.is_finished(root, depths), forest.cuts_off(cut), not cut.has(root)
  require node < forest.outermost.size, is_reachable(forest.edges, root, node)
  claim not cut.has(node)
  decreases depths.of[forest.outermost[node]]

  if node == root { return }
  outer = forest.outermost[node]
  prove forest.groups[root].chosen is none and forest.is_outer(root)
  reach.reached_edge_enters(
    forest.outermost.size,
    root,
    forest.edges,
    forest.groups[outer].nodes,
    node,
  )
  prove forest.groups[outer].chosen is not none
  if forest.groups[outer].chosen is some(edge) {
    node_is_spanned(forest, root, depths, cut, forest.edges[edge].from)
    group_is_spanned(forest, cut, outer)
  }
}

spec fn Forest.is_finished(self, root: Size, depths: Depths) -> Bool {
  is_graph(@outermost.size, root, @edges)
    and @is_valid()
    and @descends(depths, -1)
    and @has_cycles()
    and @has_usable_edges(root)
    and @misses_no_source(root, @groups.size)
}

proof fn kept_edges_span(forest: Forest, root: Size, depths: Depths, kept: [Size?]) {
  require forest.is_finished(root, depths), kept.size == forest.outermost.size
  require every node, pick in kept { pick == forest.kept_edge(node) }
  claim are_picks(forest.edges, kept) and picks_span(forest.edges, root, kept)
  claim every node, pick in kept {
    pick is none or (node != root and is_reachable(forest.edges, root, node))
  }

  prove every cut: SpecSet<Int> {
    every node in 0..kept.size {
      if not picks_enter(forest.edges, kept, cut)
          and not cut.has(root)
          and is_reachable(forest.edges, root, node) {
        not cut.has(node)
      }
    }
  } by {
    node_is_spanned(forest, root, depths, cut, node)
  }
}
