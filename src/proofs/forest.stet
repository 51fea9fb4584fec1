// What's true of a Forest between the steps of the search, and why the search ends.
part of arborescence

spec fn Forest.is_valid(self) -> Bool {
  (every edge in @edges { edge.from < @outermost.size and edge.to < @outermost.size })
    and @is_nested()
    and every group in @groups { group.has_valid_edges(@edges) }
}

// Groups overlap only by one being inside another.
spec fn Forest.is_nested(self) -> Bool {
  @outermost.size <= @groups.size
    and (every node, outer in @outermost {
      @groups[node].nodes.has(node) and @is_outer(outer) and @groups[outer].nodes.has(node)
    })
    and (every at, group in @groups {
      every node: Int {
        if group.nodes.has(node) {
          0 <= node < @outermost.size and (node == at or at >= @outermost.size)
        }
      }
    })
    and (every at, group in @groups {
      if group.parent is some(parent) {
        at < parent and @outermost.size <= parent < @groups.size and every node: Int {
          if group.nodes.has(node) { @groups[parent].nodes.has(node) }
        }
      }
    })
    and every later in 0..@groups.size {
      every at in 0..later {
        every node: Int {
          if @groups[at].nodes.has(node) and @groups[later].nodes.has(node) {
            @groups[at].parent is some(parent) and parent <= later
          }
        }
      }
    }
}

spec fn Group.is_entered_by(self, edges: [Edge], edge: Int) -> Bool {
  0 <= edge < edges.size and edges[edge].enters(@nodes)
}

spec fn Group.has_valid_edges(self, edges: [Edge]) -> Bool {
  (@chosen is not some(edge) or @is_entered_by(edges, edge)) and every entrance in @entrances {
    @is_entered_by(edges, entrance.edge) and entrance.extra_cost >= 0
  }
}

spec fn Forest.is_outer(self, at: Int) -> Bool {
  0 <= at < @groups.size and @groups[at].parent is none
}

spec fn Forest.outer_count(self) -> Int { @groups.count(group => group.parent is none) }

spec fn Forest.has_chosen_only_before(self, next: Size) -> Bool {
  next <= @groups.size
    and every at in next..@groups.size { @groups[at].chosen is none and @groups[at].parent is none }
}

// The outermost group that a group's chosen edge comes from.
spec fn Forest.behind(self, at: Int) -> Size? {
  edge = try (try @groups.get(at)).chosen
  @outermost.get((try @edges.get(edge)).from)
}

spec fn Forest.is_outer_cycle(self, cycle: [Size]) -> Bool {
  cycle.size >= 2 and cycle[0] != cycle[1] and every at, member in cycle {
    @is_outer(member) and @behind(member) == (cycle.get(at + 1) else cycle[0])
  }
}

spec fn Group.has_chosen_from(self, before: [Entrance]) -> Bool {
  @entrances.size == before.size
    and if before.is_empty() {
      @chosen is none
    } else {
      any best in before {
        @chosen == best.edge and every at, entrance in @entrances {
          entrance.edge == before[at].edge
            and entrance.extra_cost == before[at].extra_cost - best.extra_cost
        }
      }
    }
}

// All that `choose_entrance` does. The lemmas go by this, and not by its code.
spec fn Forest.is_after_choice(self, before: Forest, chooser: Size) -> Bool {
  @edges == before.edges
    and @outermost == before.outermost
    and @groups.size == before.groups.size
    and every at, group in @groups {
      was = before.groups[at]
      if at == chooser {
        identical(group.nodes, was.nodes)
          and group.parent == was.parent
          and group.members == was.members
          and group.has_chosen_from(was.entrances)
      } else {
        identical(group, was)
      }
    }
}

spec fn Forest.has_merged(self, before: Forest, members: [Size]) -> Bool {
  before.groups.size <= @groups.size and every at, was in before.groups {
    group = @groups[at]
    if members.has(at) {
      identical(group.nodes, was.nodes)
        and group.members == was.members
        and group.entrances.is_empty()
        and group.chosen == was.chosen
        and group.parent == before.groups.size
    } else {
      identical(group, was)
    }
  }
}

// All that `merge` does.
spec fn Forest.is_after_merge(self, before: Forest, cycle: [Size]) -> Bool {
  merged = before.groups.size
  @edges == before.edges
    and @outermost.size == before.outermost.size
    and @groups.size == merged + 1
    and (every node, outer in before.outermost {
      @outermost[node] == if cycle.has(outer) { merged } else { outer }
    })
    and @has_merged(before, cycle)
    and (every entrance in @groups[merged].entrances { before.enters_cycle(entrance, cycle) })
    and before.has_cheapest(@groups[merged].entrances, cycle)
    and @groups[merged].members == cycle
    and @groups[merged].chosen is none
    and @groups[merged].parent is none
    and every node: Int {
      @groups[merged].nodes.has(node) == (@outermost.get(node) == merged)
    }
}

spec fn Forest.source_of(self, entrance: Entrance) -> Size {
  @edges.get(entrance.edge)?.from else 0
}

spec fn Forest.is_outside(self, cycle: [Size], node: Size) -> Bool {
  node < @outermost.size and not cycle.has(@outermost[node])
}

spec fn Forest.enters_cycle(self, entrance: Entrance, cycle: [Size]) -> Bool {
  @is_outside(cycle, @source_of(entrance)) and any member in cycle {
    member < @groups.size and @groups[member].entrances.has(entrance)
  }
}

// Each way into the cycle has one among `kept` that's from the same node, and costs no more.
spec fn Forest.has_cheapest(self, kept: [Entrance], cycle: [Size]) -> Bool {
  every member in cycle {
    member < @groups.size and every entrance in @groups[member].entrances {
      if @is_outside(cycle, @source_of(entrance)) {
        any best in kept {
          @source_of(best) == @source_of(entrance) and best.extra_cost <= entrance.extra_cost
        }
      }
    }
  }
}

spec fn Forest.is_matched(
  self,
  by_source: Map<Size, Entrance>,
  cycle: [Size],
  entrance: Entrance,
) -> Bool {
  if @is_outside(cycle, @source_of(entrance)) {
    by_source.get(@source_of(entrance)) is some(best) and best.extra_cost <= entrance.extra_cost
  }
}

proof fn merging_keeps_valid(before: Forest, after: Forest, cycle: [Size]) {
  require before.is_valid(), before.is_outer_cycle(cycle), after.is_after_merge(before, cycle)
  claim after.is_valid()

  merged = after.groups[before.groups.size]
  prove after.is_nested()
  prove every member in cycle {
    every entrance in before.groups[member].entrances {
      entrance.extra_cost >= 0
        and entrance.edge < before.edges.size
        and before.outermost[before.edges[entrance.edge].to] == member
    }
  }

  prove merged.has_valid_edges(after.edges)
}

// A number for each group that falls along the chosen edges, which shows that they have no cycle.
spec data Depths { of: List<Int> }

// `except_from` is a group whose new choice may have closed a cycle, or -1 for none.
spec fn Forest.descends(self, depths: Depths, except_from: Int) -> Bool {
  depths.of.size == @groups.size and every at in 0..@groups.size {
    depths.of[at] >= 0
      and if at != except_from and @is_outer(at) and @behind(at) is some(next) {
        next < @groups.size and depths.of[next] < depths.of[at]
      }
  }
}

spec fn Forest.leads_to(self, depths: Depths, at: Size, goal: Size) -> Bool {
  decreases max(depths.of.get(at) else 0, 0)

  if at == goal { return true }
  next = @behind(at) else return false
  0 <= (depths.of.get(next) else 0) < (depths.of.get(at) else 0) and @leads_to(depths, next, goal)
}

// Once `start` has chosen an edge, it hangs below that edge's source with all that leads to it.
spec fn Forest.deepened(self, depths: Depths, start: Size) -> Depths {
  next = @behind(start) else return depths
  drop = 1 + (depths.of.get(next) else 0)
  Depths {
    of: range_list(0, @groups.size)
      .map(at => (depths.of.get(at) else 0) + if @leads_to(depths, at, start) { drop } else { 0 }),
  }
}

proof fn merging_keeps_depths(before: Forest, after: Forest, cycle: [Size], depths: Depths) {
  require before.is_valid(), before.is_outer_cycle(cycle), after.is_after_merge(before, cycle)
  require before.descends(depths, cycle[0])
  claim after.descends(Depths { of: depths.of + [0] }, -1)
}
