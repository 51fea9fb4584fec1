// Directed edges between numbered nodes, and which nodes they lead to from a root.
import graph { Graph }

part proofs/reach

// The most nodes, and the most edges, that the graph library takes.
pub const max_count = 1 << 30

pub data Edge { from: Size, to: Size, cost: Size }

pub spec fn is_graph(node_count: Int, root: Int, edges: [Edge]) -> Bool {
  0 <= root < node_count <= max_count
    and edges.size <= max_count
    and edges.all(edge => edge.from < node_count and edge.to < node_count)
}

pub spec fn all_nodes(count: Int) -> SpecSet<Int> {
  opaque

  claim every node: Int { result.has(node) == (0 <= node < count) }

  if count <= 0 { SpecSet<Int>() } else { all_nodes(count - 1).with_key(count - 1) }
}

pub spec fn Edge.enters(self, nodes: SpecSet<Int>) -> Bool {
  nodes.has(@to) and not nodes.has(@from)
}

// There's a path from the root to `node`. That is, no set of nodes cuts it off from the root.
pub spec fn is_reachable(edges: [Edge], root: Int, node: Int) -> Bool {
  opaque
  every nodes: SpecSet<Int> {
    if nodes.has(node) and not nodes.has(root) {
      any edge in edges { edge.enters(nodes) }
    }
  }
}

// Says for each node whether there's a path to it from the root.
pub fn reached(node_count: Size, root: Size, edges: [Edge]) -> List<Bool> {
  proved require is_graph(node_count, root, edges)
  claim result.size == node_count
  claim every node, is_reached in result { is_reached == is_reachable(edges, root, node) }
  claim never panics
  claim terminates

  ends = edges.map(edge => (Int(edge.from), Int(edge.to)))
  links = Graph.from_edges(node_count, ends) else never
  var is_reached = List.filled(node_count, false)

  // allow(slow-guard): the list has one item
  order = links.mark_reached(edit is_reached, [root], (_, _) => true)
  proof search_order_is_reachable(edges, root, order)
  proof unmarked_is_cut_off(edges, root, is_reached)
  is_reached
}
