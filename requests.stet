// Turns placements into the two cuts of the graph that their plans lie between. Both kinds of plans
// do that in the same way, once they've found the rotations that begin and end each placement.
part of hiring

// Placements that some stable plan has together. The plans that have them are those that make every
// rotation in `needed` and none in `undoing`.
type Request { needed: Cut, undoing: List<Rotation>, order: read Order, course: ProofOnly<Course> }
  claim @course.has_graph(@order.earlier.lists()) and are_known(@course, @undoing)

// Each placement lasts from its rotation in `begins` until its rotation in `ends`. This fails if
// one of them has to end before another can begin.
fn Request.new(
  order: read Order,
  placements: [Placement],
  begins: [Rotation],
  take ends: List<Rotation>,
  course: ProofOnly<Course>,
) -> Request fails Refusal {
  proved require course.has_graph(order.earlier.lists())
    and begins.size == ends.size == placements.size
  proved require are_known(course, begins) and are_known(course, ends)
  claim if succeeds { result.is_for(course, begins, old ends) }
  claim if fails refusal {
    any undone in 0..placements.size {
      any culprit in 0..placements.size {
        refusal == :conflict(placements[min(undone, culprit)], placements[max(undone, culprit)])
          and rules_out(course, (old ends)[undone], begins[culprit])
      }
    }
  }

  needed = needed_by(order, begins, course)
  if ends.find_where(end => end != no_rotation and needed.has(end)) is some(undone) {
    allowed = allowed_by(order, [ends[undone]], course)
    culprit = begins.find_where(start => start != no_rotation and not allowed.has(start))
      else panic("a rotation is only needed because some placement needs it")
    proof conflict_is_real(course, ends[undone], begins[culprit], allowed)
    fail :conflict(placements[min(undone, culprit)], placements[max(undone, culprit)])
  }

  proof cut_has_plan(course, needed)
  prove makes_none(course, plan_of_cut(course, needed), ends)
  Request { needed, undoing: ends, order, course }
}

// Returns the rotations that a plan with the placements may make. That takes a walk of the graph,
// which many questions can do without, so it isn't kept beside `needed`.
fn Request.allowed(self) -> Cut {
  claim @allows(@course, result)

  allowed_by(@order, @undoing, @course)
}

// Each rotation is better for managers and worse for applicants, so their favorites are the ends.
inline fn Request.favorite_cut(take self, favor: Side) -> Cut {
  match favor {
    :applicants => take @needed
    :managers => @allowed()
  }
}

// Returns the rotations that a stable plan has to make, if it makes these.
fn needed_by(order: Order, made: [Rotation], course: ProofOnly<Course>) -> Cut {
  proved require course.has_graph(order.earlier.lists()) and are_known(course, made)
  claim result.is_closed(course)
  claim every pairing: List<Applicant> {
    if course.rankings.is_stable(pairing) {
      makes_at_least(course, pairing, result) == makes_all(course, pairing, made)
    }
  } by {
    plan_follows_paths(course, order.earlier.lists(), pairing)
  }

  proof theory.needs_are_paths(course, order.earlier.lists())
  order.least_with(made)
}

// Returns the rotations that a stable plan can make, if it makes none of these.
fn allowed_by(order: Order, unmade: [Rotation], course: ProofOnly<Course>) -> Cut {
  proved require course.has_graph(order.earlier.lists()) and are_known(course, unmade)
  claim result.is_closed(course)
  claim every pairing: List<Applicant> {
    if course.rankings.is_stable(pairing) {
      makes_at_most(course, pairing, result) == makes_none(course, pairing, unmade)
    }
  } by {
    plan_follows_paths(course, order.earlier.lists(), pairing)
  }

  proof theory.needs_are_paths(course, order.earlier.lists())
  order.most_without(unmade)
}
