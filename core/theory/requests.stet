// What the rotations say about which placements a stable plan can have, and which go together.
part of course

pub spec fn Course.ever_has_rank(self, opening: Int, rank: Int) -> Bool {
  opaque
  any made in 0..@size() + 1 { @bar(made, opening) == rank }
}

// Whether this is the rotation that `raises`, or `no_rotation` if there's none.
pub spec fn Course.is_handover(self, handover: Rotation, opening: Int, rank: Int) -> Bool {
  if handover == no_rotation {
    not (@bar(@size(), opening) <= rank < @bar(0, opening))
  } else {
    @raises(Int(handover), opening, rank)
  }
}

pub proof fn raiser_brings_rank(course: Course, opening: Int, rank: Int) {
  spec number = course.raiser(opening, rank, course.size())

  require course.is_sound(), course.ever_has_rank(opening, rank), rank < course.bar(0, opening)

  claim course.raises(number, opening, rank) and course.bar(number + 1, opening) == rank

  unfold course.ever_has_rank(opening, rank)
  prove every made in 0..course.size() + 1 {
    if course.bar(made, opening) == rank {
      course.raises(number, opening, rank) and course.bar(number + 1, opening) == rank
    }
  } by {
    bars_only_rise(course, made, course.size(), opening)
    raised_from_then_on(course, number, opening, rank, made)
    bars_only_rise(course, number + 1, made, opening)
  }
}

pub spec fn Course.has_graph(self, edges: Graph) -> Bool {
  opaque

  claim if result { @is_whole() and edges.size == @size() < unranked }

  @is_whole() and edges.size == @size() < unranked and @has_edges(edges, 0)
}

pub proof fn needs_are_paths(course: Course, edges: Graph) {
  require course.has_graph(edges)
  claim descends(edges)
  claim every number in 0..edges.size {
    every earlier in 0..edges.size {
      not course.needs(number, earlier) or leads_to(edges, number, earlier)
    }
  }

  unfold course.has_graph(edges)
  prove every number, row in edges {
    every earlier: Rotation { row.has(earlier) == course.needs(number, Int(earlier)) }
  } by {
    unfold course.needs_just(number, row)
  }

  prove every number in 0..edges.size {
    every earlier in 0..edges.size {
      not course.needs(number, earlier) or leads_to(edges, number, earlier)
    }
  } by {
    graph.edge_is_path(edges, number, Rotation(earlier))
  }
}
