// Finds a minimum arborescence: the cheapest set of directed edges that leads from a root to every
// node that it can reach. This is the Chu-Liu/Edmonds algorithm, in O(nodes² + edges) time.
import ./reach { Edge }

// A node, or a cycle of earlier groups that has been merged. A node's group has the node's number.
type Group {
  entrances: List<Entrance> = [],
  chosen: Size? = none,  // the position of its cheapest edge in
  parent: Size? = none,  // the group that it was merged into
}

// An edge into a group, with what it costs beyond the chosen edges that it would displace.
data Entrance { edge: Size, extra_cost: Int }

type Forest {
  edges: [Edge],
  groups: List<Group>,
  outermost: List<Size>,  // for each node, the largest group that holds it
}

// Returns, for each node, the position in `edges` of the edge that leads to it. That's none for the
// root, and for a node that the root can't reach.
pub fn cheapest(node_count: Size, root: Size, edges: [Edge]) -> List<Size?> {
  require root < node_count

  var forest = Forest(node_count, root, edges), group: Size = 0
  while group < forest.groups.size {
    forest.choose_entrance(group)
    if forest.cycle_through(group) is some(cycle) { forest.merge(cycle) }
    group += 1
  }

  forest.expand()
}

fn Forest.new(node_count: Size, root: Size, edges: [Edge]) -> Forest {
  is_reached = reach.reached(node_count, root, edges)
  var groups = List.filled(node_count, Group {})
  for at, edge in edges {
    if is_reached[edge.from] and edge.to != root and edge.to != edge.from {
      groups[edge.to].entrances.push(Entrance { edge: at, extra_cost: edge.cost })
    }
  }

  Forest { edges, groups, outermost: List.filled_by(node_count, node => node) }
}

fn Forest.choose_entrance(edit self, at: Size) {
  edit group = @groups[at]
  best = group.entrances.min_by(entrance => entrance.extra_cost) else return
  group.chosen = best.edge
  for edit entrance in group.entrances { entrance.extra_cost -= best.extra_cost }
}

// Follows the chosen edges backward. Any earlier cycle has been merged, so this can't get caught in
// one that `start` isn't on.
fn Forest.cycle_through(self, start: Size) -> List<Size>? {
  var cycle = List<Size>(), group = start
  loop {
    cycle.push(group)
    group = @outermost[@edges[try @groups[group].chosen].from]
    if group == start { return cycle }
  }
}

fn Forest.merge(edit self, cycle: [Size]) {
  merged = @groups.size
  for member in cycle { @groups[member].parent = merged }
  for edit group in @outermost {
    if @groups[group].parent == merged { group = merged }
  }

  // Keeping only the cheapest entrance from each outside node is what bounds the running time.
  var by_source = Map<Size, Entrance>()
  for member in cycle {
    for entrance in replace(edit @groups[member].entrances, []) {
      source = @edges[entrance.edge].from
      if @outermost[source] == merged { continue }
      edit best = by_source.get_or_insert(source, entrance)
      if entrance.extra_cost < best.extra_cost { best = entrance }
    }
  }

  @groups.push(Group { entrances: by_source.values() })
}

// Works from the outermost groups inward. An edge that's kept displaces the choice of each smaller
// group that it enters, which opens every cycle at one place.
fn Forest.expand(self) -> List<Size?> {
  var kept: List<Size?> = List.filled(@outermost.size, none)
  var is_displaced = List.filled(@groups.size, false)
  for at, group in reverse @groups {
    if is_displaced[at] { continue }
    edge = group.chosen else continue
    var inner = @edges[edge].to
    kept[inner] = edge
    while inner != at {
      is_displaced[inner] = true
      inner = @groups[inner].parent else panic("a group's edge ends at a node inside it")
    }
  }

  kept
}
