part of reach

proof fn search_order_is_reachable(edges: [Edge], root: Int, order: [u32]) {
  require every at in 0..order.size {
    order[at] == root or any earlier in 0..at {
      any edge in edges { edge.from == order[earlier] and edge.to == order[at] }
    }
  }

  claim every node in order { is_reachable(edges, root, Int(node)) }

  if order.size > 0 {
    search_order_is_reachable(edges, root, order[..order.size - 1])
  }
}
