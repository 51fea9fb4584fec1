test "edges are followed forward, in any order, and a cycle doesn't reach itself" {
  ends: List<(Size, Size)> = [(0, 2), (1, 0), (3, 1), (3, 4), (4, 3)]
  edges = ends.map(((from, to)) => Edge { from, to, cost: 0 })
  expect reached(5, 1, edges) == [true, true, true, false, false]
}
