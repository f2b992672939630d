// What the rotations say about which placements a stable plan can have, and which go together.
part of course

pub spec fn Course.ever_has_rank(self, opening: Int, rank: Int) -> Bool {
  opaque
  any made in 0..@size() + 1 { @bar(made, opening) == rank }
}

// Whether this is the rotation that `raises`, or `no_rotation` if there's none.
pub spec fn Course.is_handover(self, handover: Rotation, opening: Int, rank: Int) -> Bool {
  if handover == no_rotation {
    not (@bar(@size(), opening) <= rank < @bar(0, opening))
  } else {
    @raises(Int(handover), opening, rank)
  }
}

pub proof fn raiser_brings_rank(course: Course, opening: Int, rank: Int) {
  spec number = course.raiser(opening, rank, course.size())

  require course.is_sound(), course.ever_has_rank(opening, rank), rank < course.bar(0, opening)

  claim course.raises(number, opening, rank) and course.bar(number + 1, opening) == rank

  prove every made in 0..course.size() + 1 {
    if course.bar(made, opening) == rank {
      course.raises(number, opening, rank) and course.bar(number + 1, opening) == rank
    }
  } by {
    bars_only_rise(course, made, course.size(), opening)
    raised_from_then_on(course, number, opening, rank, made)
    bars_only_rise(course, number + 1, made, opening)
  }
}

pub spec fn Course.has_graph(self, edges: Graph) -> Bool {
  opaque

  claim if result { @is_whole() and edges.size == @size() < unranked }

  @is_whole() and edges.size == @size() < unranked and @has_edges(edges, 0)
}

pub proof fn needs_are_paths(course: Course, edges: Graph) {
  require course.has_graph(edges)
  claim descends(edges)
  claim every number in 0..edges.size {
    every earlier in 0..edges.size {
      not course.needs(number, earlier) or leads_to(edges, number, earlier)
    }
  }

  unfold course.has_graph(edges)
}

// The first stage at which the applicant has the opening, or -1.
pub spec fn Course.stage_with(self, opening: Int, applicant: Applicant) -> Int {
  @stages.find_where(stage => stage.get(opening) == applicant) else -1
}

pub spec fn Course.ever_holds(self, opening: Int, applicant: Applicant) -> Bool {
  opaque

  claim if result { applicant != nobody and opening >= 0 }
  claim if applicant != nobody and @stage(0).get(opening) == applicant { result }

  applicant != nobody and any stage in @stages { stage.get(opening) == applicant }
}

// Whether the opening never changes hands.
pub spec fn Course.is_fixed(self, opening: Int) -> Bool {
  every applicant: Applicant {
    not @ever_holds(opening, applicant) or @stage(0).get(opening) == applicant
  }
}

pub proof fn holder_has_rank(course: Course, opening: Int, applicant: Applicant) {
  spec made = course.stage_with(opening, applicant)
  spec rank = course.rankings.rank(opening, applicant)

  require course.is_sound(), course.ever_holds(opening, applicant)

  claim 0 <= made <= course.size() and course.stage(made).get(opening) == applicant
  claim course.rankings.list_each_other(applicant, opening)
  claim course.ever_has_rank(opening, rank)
    and course.bar(course.size(), opening) <= rank <= course.bar(0, opening) < unranked

  stage_is_stable(course, made)
  bars_only_rise(course, 0, made, opening)
  bars_only_rise(course, made, course.size(), opening)
}

pub proof fn rank_has_holder(course: Course, opening: Int, rank: Int) {
  require course.ever_has_rank(opening, rank), rank < unranked
  claim any applicant: Applicant {
    course.ever_holds(opening, applicant) and course.rankings.rank(opening, applicant) == rank
  }
}

// The course meets every placement of every stable plan.
pub proof fn placement_is_met(course: Course, pairing: Pairing, opening: Int) {
  require course.is_whole(), course.rankings.is_stable(pairing), 0 <= opening < pairing.size
  claim pairing[opening] == nobody or course.ever_holds(opening, pairing[opening])

  rank = course.rank_in(pairing, opening)
  plan_is_between(course, pairing, opening)
  if rank < course.bar(0, opening) {
    number = course.raiser(opening, rank, course.size())
    any_opening_tells(course, pairing, number, opening, course.bar(number + 1, opening))
  }
}

pub proof fn candidates_are_allowed(course: Course, placement: Placement) {
  spec opening = Int(placement.opening)

  require course.is_whole()

  claim course.ever_holds(opening, placement.applicant) == course.rankings.allow([placement])

  if course.ever_holds(opening, placement.applicant) {
    stage_is_stable(course, course.stage_with(opening, placement.applicant))
  } else {
    prove every pairing: List<Applicant> { not course.rankings.honors(pairing, [placement]) } by {
      placement_is_met(course, pairing, opening)
    }
  }
}

pub proof fn paths_are_needed(
  course: Course,
  edges: Graph,
  pairing: Pairing,
  number: Int,
  goal: Int,
) {
  require course.has_graph(edges),
    course.rankings.is_stable(pairing),
    course.makes(pairing, number),
    leads_to(edges, number, goal)
  decreases max(number, 0)
  claim course.makes(pairing, goal)

  step = edges[number].first_where(next => Int(next) < number and leads_to(edges, Int(next), goal))
  if step is some(next) {
    needs_are_real(course, pairing, number, Int(next))
    paths_are_needed(course, edges, pairing, Int(next), goal)
  }
}

// Whether these rotations are a placement's stay, which means that they begin and end it. Either
// may be `no_rotation`.
pub spec fn Course.is_stay(self, placement: Placement, begin: Rotation, end: Rotation) -> Bool {
  opaque

  claim if result {
    (begin == no_rotation or Int(begin) < @size()) and (end == no_rotation or Int(end) < @size())
  }

  opening = Int(placement.opening)
  rank = @rankings.rank(opening, placement.applicant)
  @ever_holds(opening, placement.applicant)
    and @is_handover(begin, opening, rank)
    and @is_handover(end, opening, rank - 1)
}

pub spec fn Course.is_during(self, pairing: Pairing, begin: Rotation, end: Rotation) -> Bool {
  (begin == no_rotation or @makes(pairing, Int(begin)))
    and (end == no_rotation or not @makes(pairing, Int(end)))
}

pub proof fn stay_decides(
  course: Course,
  pairing: Pairing,
  placement: Placement,
  begin: Rotation,
  end: Rotation,
) {
  require course.is_whole(),
    course.rankings.is_stable(pairing),
    course.is_stay(placement, begin, end)
  claim has_placement(pairing, placement) == course.is_during(pairing, begin, end)

  opening = Int(placement.opening)
  rank = course.rankings.rank(opening, placement.applicant)
  holder_has_rank(course, opening, placement.applicant)
  plan_is_between(course, pairing, opening)
  if begin != no_rotation {
    any_opening_tells(course, pairing, Int(begin), opening, rank)
  }
}

pub proof fn fixed_holder_has_stay(course: Course, placement: Placement) {
  spec opening = Int(placement.opening)

  require course.is_sound(),
    course.is_fixed(opening),
    course.ever_holds(opening, placement.applicant)

  claim course.is_stay(placement, no_rotation, no_rotation)

  extremes_are_held(course, opening, placement.applicant)
}

// An opening that's ever filled is filled at the start, and at the end.
pub proof fn extremes_are_held(course: Course, opening: Int, applicant: Applicant) {
  require course.is_sound(), course.ever_holds(opening, applicant)
  claim course.ever_holds(opening, course.stage(0).get(opening) else nobody)
  claim course.ever_holds(opening, course.last().get(opening) else nobody)

  holder_has_rank(course, opening, applicant)
}

// Only an opening's first holder has no beginning, and only its last has no end.
pub proof fn stay_has_neighbors(
  course: Course,
  placement: Placement,
  begin: Rotation,
  end: Rotation,
) {
  spec opening = Int(placement.opening)
  spec rank = course.rankings.rank(opening, placement.applicant)

  require course.is_sound(), course.is_stay(placement, begin, end)

  claim (begin != no_rotation) == any other: Applicant {
    course.ever_holds(opening, other) and course.rankings.rank(opening, other) > rank
  }

  claim (end != no_rotation) == any other: Applicant {
    course.ever_holds(opening, other) and course.rankings.rank(opening, other) < rank
  }

  unfold course.is_stay(placement, begin, end)
  extremes_are_held(course, opening, placement.applicant)
  prove every other: Applicant {
    if course.ever_holds(opening, other) {
      course.bar(course.size(), opening)
        <= course.rankings.rank(opening, other)
        <= course.bar(0, opening)
    }
  } by {
    holder_has_rank(course, opening, other)
  }
}

// Makes all that `least` does, and those of the first `count` that `most` does.
spec fn Course.made_between(self, least: Pairing, most: Pairing, count: Int) -> [Bool] {
  range_list(0, @size())
    .map(number => @makes(least, number) or (number < count and @makes(most, number)))
}

pub spec fn Course.plan_between(self, least: Pairing, most: Pairing, count: Int) -> Pairing {
  @plan_for(@made_between(least, most, count), @size())
}

pub proof fn placement_fits_between(
  course: Course,
  least: Pairing,
  most: Pairing,
  placement: Placement,
) {
  spec opening = Int(placement.opening)
  spec rank = course.rankings.rank(opening, placement.applicant)
  spec made = course.stage_with(opening, placement.applicant)
  spec pairing = course.plan_between(least, most, made)

  require course.is_whole(), course.rankings.is_stable(least), course.rankings.is_stable(most)
  require course.ever_holds(opening, placement.applicant),
    course.rank_in(most, opening) <= rank <= course.rank_in(least, opening)

  claim course.rankings.is_stable(pairing) and has_placement(pairing, placement)
  claim every number in 0..course.size() {
    course.makes(pairing, number)
      == (course.makes(least, number) or (number < made and course.makes(most, number)))
  }

  plan_is_closed(course, least)
  plan_is_closed(course, most)
  closed_set_has_plan(course, course.made_between(least, most, made), course.size())
  holder_has_rank(course, opening, placement.applicant)
  plan_is_between(course, pairing, opening)
  if rank < course.bar(0, opening) {
    begin = course.raiser(opening, rank, course.size())
    raised_from_then_on(course, begin, opening, rank, made)
    any_opening_tells(course, most, begin, opening, rank)
    any_opening_tells(course, pairing, begin, opening, rank)
  }

  if rank > course.bar(course.size(), opening) {
    end = course.raiser(opening, rank - 1, course.size())
    raised_from_then_on(course, end, opening, rank - 1, made)
    any_opening_tells(course, least, end, opening, rank - 1)
    any_opening_tells(course, pairing, end, opening, rank - 1)
  }
}
