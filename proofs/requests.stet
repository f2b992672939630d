// Why a request comes down to two cuts of the graph, with seats or without.
part of hiring

spec fn makes_all(course: Course, pairing: Pairing, rotations: [Rotation]) -> Bool {
  opaque
  every rotation in rotations {
    rotation == no_rotation or course.makes(pairing, Int(rotation))
  }
}

spec fn makes_none(course: Course, pairing: Pairing, rotations: [Rotation]) -> Bool {
  opaque
  every rotation in rotations {
    rotation == no_rotation or not course.makes(pairing, Int(rotation))
  }
}

spec fn makes_at_least(course: Course, pairing: Pairing, cut: Cut) -> Bool {
  every rotation in 0..course.size() { course.makes(pairing, rotation) or not cut.holds(rotation) }
}

spec fn makes_at_most(course: Course, pairing: Pairing, cut: Cut) -> Bool {
  every rotation in 0..course.size() { cut.holds(rotation) or not course.makes(pairing, rotation) }
}

spec fn are_known(course: Course, rotations: [Rotation]) -> Bool {
  every rotation in rotations { rotation == no_rotation or Int(rotation) < course.size() }
}

// Whether it stands for the plans that make all of `begins` and none of `ends`, and there are some.
spec fn Request.is_for(self, course: Course, begins: [Rotation], ends: [Rotation]) -> Bool {
  @course == course
    and @needed.is_closed(course)
    and @undoing == ends
    and course.rankings.is_stable(plan_of_cut(course, @needed))
    and plan_of_cut(course, @needed).size < unranked
    and makes_all(course, plan_of_cut(course, @needed), begins)
    and makes_none(course, plan_of_cut(course, @needed), @undoing)
    and every pairing: List<Applicant> {
      if course.rankings.is_stable(pairing) {
        makes_at_least(course, pairing, @needed) == makes_all(course, pairing, begins)
      }
    }
}

// Whether the cut has just the rotations that a stable plan can make, if it undoes no placement.
spec fn Request.allows(self, course: Course, allowed: Cut) -> Bool {
  allowed.is_closed(course) and every pairing: List<Applicant> {
    if course.rankings.is_stable(pairing) {
      makes_at_most(course, pairing, allowed) == makes_none(course, pairing, @undoing)
    }
  }
}

spec fn plan_of_cut(course: Course, cut: Cut) -> Pairing {
  opaque
  course.plan_for(cut.chosen(), course.size())
}

proof fn cut_has_plan(course: Course, cut: Cut) {
  spec pairing = plan_of_cut(course, cut)

  require course.is_whole(), cut.is_closed(course)

  claim course.rankings.is_stable(pairing) and pairing.size < unranked
  claim every rotation in 0..course.size() {
    course.makes(pairing, rotation) == cut.holds(rotation)
  }

  theory.closed_set_has_plan(course, cut.chosen(), course.size())
}

// Whether no stable plan makes `begin` without also making `end`.
spec fn rules_out(course: Course, end: Rotation, begin: Rotation) -> Bool {
  opaque
  every pairing: List<Applicant> {
    not (course.rankings.is_stable(pairing) and course.is_during(pairing, begin, end))
  }
}

proof fn conflict_is_real(course: Course, end: Rotation, begin: Rotation, allowed: Cut) {
  require Int(begin) < course.size(), begin != no_rotation, not allowed.holds(Int(begin))
  require every pairing: List<Applicant> {
    if course.rankings.is_stable(pairing) {
      makes_at_most(course, pairing, allowed) == makes_none(course, pairing, [end])
    }
  }

  claim rules_out(course, end, begin)
}

proof fn plan_follows_paths(course: Course, edges: Graph, pairing: Pairing) {
  require course.has_graph(edges), course.rankings.is_stable(pairing)

  claim every later in 0..edges.size {
    every earlier in 0..edges.size {
      if course.makes(pairing, later) and leads_to(edges, later, earlier) {
        course.makes(pairing, earlier)
      }
    }
  } by {
    theory.paths_are_needed(course, edges, pairing, later, earlier)
  }
}
