// Words for claims about a graph. It has a list of edges for each node.
import ./ids { Rotation }

pub type Graph = [List<Rotation>]

// Whether every edge leads to a lower number.
pub spec fn descends(graph: Graph) -> Bool {
  every node, edges in graph {
    every next in edges { Int(next) < node }
  }
}

// Whether a path goes down from `node` to `goal`. It may have no edges.
pub spec fn leads_to(graph: Graph, node: Int, goal: Int) -> Bool {
  opaque

  decreases max(node, 0)
  claim if result { 0 <= goal <= node < graph.size }
  claim if goal == node and 0 <= node < graph.size { result }

  if not (0 <= node < graph.size) { return false }
  node == goal or any next in graph[node] { Int(next) < node and leads_to(graph, Int(next), goal) }
}

pub proof fn edge_is_path(graph: Graph, node: Int, next: Rotation) {
  require Int(next) < node < graph.size, graph[node].has(next)
  claim leads_to(graph, node, Int(next))
}

pub proof fn paths_join(graph: Graph, node: Int, middle: Int, goal: Int) {
  require leads_to(graph, node, middle), leads_to(graph, middle, goal)
  decreases max(node, 0)

  about leads_to(graph, node, middle), leads_to(graph, middle, goal)
  claim leads_to(graph, node, goal)

  step = graph[node].first_where(next => Int(next) < node and leads_to(graph, Int(next), middle))
  if step is some(next) { paths_join(graph, Int(next), middle, goal) }
}

// Whether these edges lead to just what a node's own do.
pub spec fn can_stand_in(graph: Graph, node: Int, edges: [Rotation]) -> Bool {
  (every next in edges { Int(next) < node and leads_to(graph, node, Int(next)) })
    and every goal in 0..node {
      not leads_to(graph, node, goal) or any next in edges { leads_to(graph, Int(next), goal) }
    }
}

pub proof fn own_edges_stand_in(graph: Graph, node: Int) {
  require descends(graph), 0 <= node < graph.size
  claim can_stand_in(graph, node, graph[node])
}

// Whether each edge of `mirror`, which is numbered from the other end, goes back along a path.
pub spec fn only_reverses(mirror: Graph, graph: Graph) -> Bool {
  last = graph.size - 1
  mirror.size == graph.size and every node, edges in mirror {
    every next in edges {
      Int(next) < node and leads_to(graph, last - Int(next), last - node)
    }
  }
}

// Whether `mirror` has each of a node's edges, reversed.
pub spec fn reverses_all(mirror: Graph, node: Int, edges: [Rotation]) -> Bool {
  last = mirror.size - 1
  every next in edges {
    Int(next) <= last and any back in mirror[last - Int(next)] { Int(back) == last - node }
  }
}

pub spec fn is_mirror(mirror: Graph, graph: Graph) -> Bool {
  last = graph.size - 1
  mirror.size == graph.size and descends(mirror) and every node in 0..graph.size {
    every goal in 0..graph.size {
      leads_to(mirror, node, goal) == leads_to(graph, last - goal, last - node)
    }
  }
}

pub proof fn reversal_is_mirror(mirror: Graph, graph: Graph, thin: Graph) {
  require only_reverses(mirror, graph), thin.size == graph.size
  require every at, edges in thin {
    can_stand_in(graph, at, edges) and reverses_all(mirror, at, edges)
  }

  claim is_mirror(mirror, graph)

  last = graph.size - 1
  prove every node in 0..graph.size {
    every goal in 0..graph.size {
      leads_to(mirror, node, goal) == leads_to(graph, last - goal, last - node)
    }
  } by {
    if leads_to(mirror, node, goal) {
      mirror_adds_no_path(mirror, graph, node, goal)
    } else {
      mirror_loses_no_path(mirror, graph, thin, last - goal, last - node)
    }
  }
}

proof fn mirror_adds_no_path(mirror: Graph, graph: Graph, node: Int, goal: Int) {
  require only_reverses(mirror, graph), leads_to(mirror, node, goal)
  decreases max(node, 0)
  claim leads_to(graph, graph.size - 1 - goal, graph.size - 1 - node)

  step = mirror[node].first_where(next => Int(next) < node and leads_to(mirror, Int(next), goal))
  if step is some(next) { mirror_adds_no_path(mirror, graph, Int(next), goal) }
}

proof fn mirror_loses_no_path(mirror: Graph, graph: Graph, thin: Graph, node: Int, goal: Int) {
  require mirror.size == graph.size == thin.size, leads_to(graph, node, goal)
  require every at, edges in thin {
    can_stand_in(graph, at, edges) and reverses_all(mirror, at, edges)
  }

  decreases max(node, 0)
  claim leads_to(mirror, graph.size - 1 - goal, graph.size - 1 - node)

  last = graph.size - 1
  if thin[node].first_where(next => leads_to(graph, Int(next), goal)) is some(next) {
    mirror_loses_no_path(mirror, graph, thin, Int(next), goal)
    unfold leads_to(mirror, last - Int(next), last - node)
  }
}
