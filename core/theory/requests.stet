// What the rotations say about which placements a stable plan can have, and which go together.
part of course

pub spec fn Course.ever_has_rank(self, opening: Int, rank: Int) -> Bool {
  opaque
  any made in 0..@size() + 1 { @bar(made, opening) == rank }
}

// Whether this is the rotation that `raises`, or `no_rotation` if there's none.
pub spec fn Course.is_handover(self, handover: Rotation, opening: Int, rank: Int) -> Bool {
  if handover == no_rotation {
    not (@bar(@size(), opening) <= rank < @bar(0, opening))
  } else {
    @raises(Int(handover), opening, rank)
  }
}

pub proof fn raiser_brings_rank(course: Course, opening: Int, rank: Int) {
  spec number = course.raiser(opening, rank, course.size())

  require course.is_sound(), course.ever_has_rank(opening, rank), rank < course.bar(0, opening)

  claim course.raises(number, opening, rank) and course.bar(number + 1, opening) == rank

  unfold course.ever_has_rank(opening, rank)
  prove every made in 0..course.size() + 1 {
    if course.bar(made, opening) == rank {
      course.raises(number, opening, rank) and course.bar(number + 1, opening) == rank
    }
  } by {
    bars_only_rise(course, made, course.size(), opening)
    raised_from_then_on(course, number, opening, rank, made)
    bars_only_rise(course, number + 1, made, opening)
  }
}

pub spec fn Course.has_graph(self, edges: Graph) -> Bool {
  opaque

  claim if result { @is_whole() and edges.size == @size() < unranked }

  @is_whole() and edges.size == @size() < unranked and @has_edges(edges, 0)
}

pub proof fn needs_are_paths(course: Course, edges: Graph) {
  require course.has_graph(edges)
  claim descends(edges)
  claim every number in 0..edges.size {
    every earlier in 0..edges.size {
      not course.needs(number, earlier) or leads_to(edges, number, earlier)
    }
  }

  unfold course.has_graph(edges)
  prove every number, row in edges {
    every earlier: Rotation { row.has(earlier) == course.needs(number, Int(earlier)) }
  } by {
    unfold course.needs_just(number, row)
  }

  prove every number in 0..edges.size {
    every earlier in 0..edges.size {
      not course.needs(number, earlier) or leads_to(edges, number, earlier)
    }
  } by {
    graph.edge_is_path(edges, number, Rotation(earlier))
  }
}

// The first stage at which the applicant has the opening, or -1.
pub spec fn Course.stage_with(self, opening: Int, applicant: Applicant) -> Int {
  @stages.find_where(stage => stage.get(opening) == applicant) else -1
}

pub spec fn Course.ever_holds(self, opening: Int, applicant: Applicant) -> Bool {
  opaque

  claim if result { applicant != nobody and opening >= 0 }
  claim if applicant != nobody and @stage(0).get(opening) == applicant { result }

  applicant != nobody and any stage in @stages { stage.get(opening) == applicant }
}

// Whether the opening never changes hands.
pub spec fn Course.is_fixed(self, opening: Int) -> Bool {
  every applicant: Applicant {
    not @ever_holds(opening, applicant) or @stage(0).get(opening) == applicant
  }
}

pub proof fn holder_has_rank(course: Course, opening: Int, applicant: Applicant) {
  spec made = course.stage_with(opening, applicant)
  spec rank = course.rankings.rank(opening, applicant)

  require course.is_sound(), course.ever_holds(opening, applicant)

  claim 0 <= made <= course.size() and course.stage(made).get(opening) == applicant
  claim course.rankings.list_each_other(applicant, opening)
  claim course.ever_has_rank(opening, rank)
    and course.bar(course.size(), opening) <= rank <= course.bar(0, opening) < unranked

  unfold course.ever_holds(opening, applicant)
  stage_is_stable(course, made)
  bars_only_rise(course, 0, made, opening)
  bars_only_rise(course, made, course.size(), opening)
  unfold course.ever_has_rank(opening, rank)
}

// The course meets every placement of every stable plan.
proof fn stable_holder_is_met(course: Course, pairing: Pairing, opening: Int) {
  require course.is_whole(), course.rankings.is_stable(pairing), 0 <= opening < pairing.size
  claim pairing[opening] == nobody or course.ever_holds(opening, pairing[opening])

  rank = course.rank_in(pairing, opening)
  plan_is_between(course, pairing, opening)
  if rank < course.bar(0, opening) {
    number = course.raiser(opening, rank, course.size())
    any_opening_tells(course, pairing, number, opening, rank)
    any_opening_tells(course, pairing, number, opening, course.bar(number + 1, opening))
    unfold course.ever_holds(opening, pairing[opening])
  }
}

pub proof fn holders_are_candidates(course: Course, placement: Placement) {
  spec opening = Int(placement.opening)

  require course.is_whole()

  claim course.ever_holds(opening, placement.applicant) == course.rankings.allow([placement])

  if course.ever_holds(opening, placement.applicant) {
    holder_has_rank(course, opening, placement.applicant)
    stage_is_stable(course, course.stage_with(opening, placement.applicant))
    prove course.rankings.managers.size < unranked by { unfold course.is_sound() }
    prove course.rankings.honors(course.stage(course.stage_with(opening, placement.applicant)), [
      placement,
    ])
  } else {
    prove every pairing: List<Applicant> { not course.rankings.honors(pairing, [placement]) } by {
      stable_holder_is_met(course, pairing, opening)
    }
  }
}
