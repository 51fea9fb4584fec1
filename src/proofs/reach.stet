part of reach

proof fn search_order_is_reachable(edges: [Edge], root: Int, order: [u32]) {
  require every at in 0..order.size {
    order[at] == root or any earlier in 0..at {
      any edge in edges { edge.from == order[earlier] and edge.to == order[at] }
    }
  }

  claim every node in order { is_reachable(edges, root, Int(node)) }

  if order.size > 0 {
    search_order_is_reachable(edges, root, order[..order.size - 1])
  }
}

proof fn unmarked_is_cut_off(edges: [Edge], root: Int, is_marked: [Bool]) {
  require is_graph(is_marked.size, root, edges), is_marked[root]
  require every edge in edges { is_marked[edge.to] or not is_marked[edge.from] }
  claim every node in 0..is_marked.size { is_marked[node] or not is_reachable(edges, root, node) }

  unmarked = all_nodes(is_marked.size).filter(node => is_marked.get(node) == false)
  prove not unmarked.has(root) and every edge in edges { not edge.enters(unmarked) }
}

// Of the edges into a set with a reachable node, one starts at a reachable node itself.
pub proof fn reached_edge_enters(
  node_count: Size,
  root: Size,
  edges: [Edge],
  nodes: SpecSet<Int>,
  node: Int,
) {
  require is_graph(node_count, root, edges)
  require nodes.has(node), not nodes.has(root), is_reachable(edges, root, node)
  claim any edge in edges { edge.enters(nodes) and is_reachable(edges, root, edge.from) }

  wider = nodes.union(all_nodes(node_count).filter(other => not is_reachable(edges, root, other)))
  prove is_reachable(edges, root, root)
  prove any edge in edges { edge.enters(wider) }
  edges_extend_paths(edges, root)
}

pub proof fn edges_extend_paths(edges: [Edge], root: Int) {
  claim every edge in edges {
    if is_reachable(edges, root, edge.from) { is_reachable(edges, root, edge.to) }
  }
}
