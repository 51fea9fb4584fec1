// Directed edges between numbered nodes, and which nodes they lead to from a root.
import graph { Graph }

part proofs/reach

// The most nodes, and the most edges, that the graph library takes.
pub const max_count = 1 << 30

pub data Edge { from: Size, to: Size, cost: Size }

pub fn is_graph(node_count: Int, root: Int, edges: [Edge]) -> Bool {
  0 <= root < node_count <= max_count
    and edges.size <= max_count
    and edges.all(edge => edge.from < node_count and edge.to < node_count)
}

pub spec fn Edge.enters(self, nodes: SpecSet<Int>) -> Bool {
  nodes.has(@to) and not nodes.has(@from)
}

// There's a path from the root to `node`. That is, no set of nodes cuts it off from the root.
pub spec fn is_reachable(edges: [Edge], root: Int, node: Int) -> Bool {
  every nodes: SpecSet<Int> {
    if nodes.has(node) and not nodes.has(root) {
      any edge in edges { edge.enters(nodes) }
    }
  }
}

pub spec fn marks_reachable(is_reached: [Bool], edges: [Edge], root: Int) -> Bool {
  is_graph(is_reached.size, root, edges)
    and is_reached[root]
    and (every edge in edges {
      if is_reached[edge.from] { is_reached[edge.to] }
    })
    and every node in 0..is_reached.size {
      if is_reached[node] { is_reachable(edges, root, node) }
    }
}

// Says for each node whether there's a path to it from the root.
pub fn reached(node_count: Size, root: Size, edges: [Edge]) -> List<Bool> {
  require is_graph(node_count, root, edges)
  claim result.size == node_count and marks_reachable(result, edges, root)
  claim never panics
  claim terminates

  ends = edges.map(edge => (Int(edge.from), Int(edge.to)))
  links = Graph.from_edges(node_count, ends) else never
  var is_reached = List.filled(node_count, false)

  // allow(slow-guard): the list has one item
  order = links.mark_reached(edit is_reached, [root], (_, _) => true)
  proof search_order_is_reachable(edges, root, order)
  is_reached
}
