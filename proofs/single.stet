// Why `StablePlans`' answers follow from a request's two cuts. If `x` has a twin for seats, it's
// `seated_x`, in proofs/seated.stet.
part of hiring

// Whether each placement lasts from its rotation in `begins` to its rotation in `ends`.
spec fn stays_match(
  course: Course,
  placements: [Placement],
  begins: [Rotation],
  ends: [Rotation],
  count: Int,
) -> Bool {
  begins.size == ends.size == placements.size and every at, placement in placements {
    if at < count {
      course.is_stay(placement, begins[at], ends[at])
    } else {
      begins[at] == no_rotation and ends[at] == no_rotation
    }
  }
}

spec fn Request.stands_for(self, course: Course, placements: [Placement]) -> Bool {
  @course == course
    and @needed.is_closed(course)
    and makes_none(course, plan_of_cut(course, @needed), @undoing)
    and every pairing: List<Applicant> {
      if course.rankings.is_stable(pairing) {
        course.rankings.honors(pairing, placements)
          == (makes_at_least(course, pairing, @needed) and makes_none(course, pairing, @undoing))
      }
    }
}

// Whether the plans that have the placements are just those between the two cuts.
spec fn is_range(course: Course, needed: Cut, allowed: Cut, placements: [Placement]) -> Bool {
  needed.is_closed(course)
    and allowed.is_closed(course)
    and makes_at_most(course, plan_of_cut(course, needed), allowed)
    and every pairing: List<Applicant> {
      if course.rankings.is_stable(pairing) {
        course.rankings.honors(pairing, placements)
          == (makes_at_least(course, pairing, needed) and makes_at_most(course, pairing, allowed))
      }
    }
}

proof fn stays_decide(
  course: Course,
  placements: [Placement],
  begins: [Rotation],
  ends: [Rotation],
) {
  require course.is_whole(), stays_match(course, placements, begins, ends, placements.size)
  claim are_known(course, begins) and are_known(course, ends)
  claim every pairing: List<Applicant> {
    if course.rankings.is_stable(pairing) {
      course.rankings.honors(pairing, placements)
        == (makes_all(course, pairing, begins) and makes_none(course, pairing, ends))
    }
  } by {
    prove every at, placement in placements {
      has_placement(pairing, placement) == course.is_during(pairing, begins[at], ends[at])
    } by {
      theory.stay_decides(course, pairing, placement, begins[at], ends[at])
    }
  }
}

proof fn conflicts_are_true(
  course: Course,
  placements: [Placement],
  begins: [Rotation],
  ends: [Rotation],
) {
  require course.is_whole(), stays_match(course, placements, begins, ends, placements.size)
  claim every undone, one in placements {
    every culprit, other in placements {
      if rules_out(course, ends[undone], begins[culprit]) {
        every pairing: List<Applicant> {
          not (course.rankings.is_stable(pairing)
            and has_placement(pairing, one)
            and has_placement(pairing, other))
        }
      }
    }
  } by {
    prove every pairing: List<Applicant> {
      not (course.rankings.is_stable(pairing)
        and has_placement(pairing, one)
        and has_placement(pairing, other))
    } by {
      theory.stay_decides(course, pairing, one, begins[undone], ends[undone])
      theory.stay_decides(course, pairing, other, begins[culprit], ends[culprit])
    }
  }
}

proof fn cuts_give_extremes(course: Course, cut: Cut, pairing: Pairing) {
  require course.is_whole(), course.rankings.is_stable(pairing)
  require every rotation in 0..course.size() {
    course.makes(pairing, rotation) == cut.holds(rotation)
  }

  claim every other: List<Applicant> {
    if course.rankings.is_stable(other) and makes_at_least(course, other, cut) {
      course.rankings.suits_applicants(pairing, other)
        and course.rankings.suits_managers(other, pairing)
    }
  } by {
    theory.more_suits_managers(course, pairing, other)
  }

  claim every other: List<Applicant> {
    if course.rankings.is_stable(other) and makes_at_most(course, other, cut) {
      course.rankings.suits_managers(pairing, other)
    }
  }
}

// A candidate between the two cuts' holders has the opening in some plan between those cuts.
proof fn candidates_lie_between(
  course: Course,
  needed: Cut,
  allowed: Cut,
  placements: [Placement],
  extra: Placement,
) {
  spec opening = Int(extra.opening)
  spec rank = course.rankings.rank(opening, extra.applicant)
  spec least = plan_of_cut(course, needed)
  spec most = plan_of_cut(course, allowed)
  spec is_between = course.ever_holds(opening, extra.applicant)
    and course.rank_in(most, opening) <= rank <= course.rank_in(least, opening)

  require course.is_whole(), is_range(course, needed, allowed, placements)

  claim course.rankings.allow(placements + [extra]) == is_between

  cut_has_plan(course, needed)
  cut_has_plan(course, allowed)
  if is_between {
    theory.placement_fits_between(course, least, most, extra)
  } else {
    prove every pairing: List<Applicant> {
      not course.rankings.honors(pairing, placements + [extra])
    } by {
      theory.placement_is_met(course, pairing, opening)
      theory.more_suits_managers(course, least, pairing)
      theory.more_suits_managers(course, pairing, most)
    }
  }
}

spec fn are_candidates(course: Course, opening: Int, candidates: [Applicant]) -> Bool {
  course.rankings.are_best_first(opening, candidates) and every applicant: Applicant {
    candidates.has(applicant) == course.ever_holds(opening, applicant)
  }
}

proof fn slice_is_exact(
  course: Course,
  needed: Cut,
  allowed: Cut,
  placements: [Placement],
  opening: Opening,
  candidates: [Applicant],
  best: Int,
  worst: Int,
) {
  require course.is_whole(),
    is_range(course, needed, allowed, placements),
    are_candidates(course, Int(opening), candidates)
  require 0 <= best < candidates.size,
    plan_of_cut(course, allowed).get(Int(opening)) == candidates[best]
  require 0 <= worst < candidates.size,
    plan_of_cut(course, needed).get(Int(opening)) == candidates[worst]
  claim if best <= worst + 1 {
    every applicant: Applicant {
      candidates[best..worst + 1].has(applicant)
        == course.rankings.allow(placements + [Placement { applicant, opening }])
    }
  }

  prove every applicant: Applicant {
    course.rankings.allow(placements + [Placement { applicant, opening }])
      == any at in best..worst + 1 { candidates[at] == applicant }
  } by {
    candidates_lie_between(course, needed, allowed, placements, Placement { applicant, opening })
  }
}

proof fn sole_holder_fits(
  course: Course,
  placements: [Placement],
  opening: Opening,
  candidates: [Applicant],
) {
  require course.is_whole(),
    course.rankings.allow(placements),
    are_candidates(course, Int(opening), candidates),
    candidates.size <= 1
  claim every applicant: Applicant {
    candidates.has(applicant)
      == course.rankings.allow(placements + [Placement { applicant, opening }])
  }

  prove every pairing: List<Applicant> {
    if course.rankings.is_stable(pairing) {
      (pairing.get(Int(opening)) else nobody) == (candidates.first() else nobody)
    }
  } by {
    if Int(opening) < pairing.size { theory.placement_is_met(course, pairing, Int(opening)) }
    if candidates.size == 1 { theory.holder_has_rank(course, Int(opening), candidates[0]) }
  }
}

proof fn only_candidate_is_sure(
  course: Course,
  placements: [Placement],
  opening: Opening,
  candidates: [Applicant],
) {
  spec rankings = course.rankings

  require rankings.allow(placements), rankings.are_best_first(Int(opening), candidates)
  require every applicant: Applicant {
    candidates.has(applicant) == rankings.allow(placements + [Placement { applicant, opening }])
  }

  claim every applicant: Applicant {
    rankings.ensure(placements, Placement { applicant, opening }) == (candidates == [applicant])
  } by {
    placement = Placement { applicant, opening }
    if candidates == [applicant] {
      prove rankings.allow(placements + [placement])
      prove every pairing: List<Applicant> {
        if rankings.honors(pairing, placements) { has_placement(pairing, placement) }
      } by {
        prove every other: List<Applicant> {
          if rankings.honors(other, placements + [placement]) { pairing[Int(opening)] != nobody }
        } by {
          opposition.headcounts_stay(rankings, pairing, other, Int(opening))
        }

        held = Placement { applicant: pairing[Int(opening)], opening }
        prove candidates.has(held.applicant)
      }
    }
  }
}

// If a plan between them parted such a pair, those two would both rather have each other.
proof fn extremes_share_sure_hires(
  rankings: Rankings,
  placements: [Placement],
  for_applicants: Pairing,
  for_managers: Pairing,
) {
  // The limit on the size keeps callers releasable (RELEASABLE.md, rule 4).
  require rankings.has_single_seats(), for_applicants.size < unranked
  require rankings.honors(for_applicants, placements), rankings.honors(for_managers, placements)
  require every other: List<Applicant> {
    if rankings.honors(other, placements) {
      rankings.suits_applicants(for_applicants, other)
        and rankings.suits_managers(for_managers, other)
    }
  }

  claim every offer: Placement {
    rankings.ensure(placements, offer)
      == (has_placement(for_applicants, offer) and has_placement(for_managers, offer))
  }
}

// Whether `wanted` has just the placements, and the pairing's hires in these openings.
spec fn adds_hires(
  wanted: [Placement],
  placements: [Placement],
  pairing: Pairing,
  openings: [Opening],
) -> Bool {
  every held: Placement {
    wanted.has(held)
      == (placements.has(held) or (openings.has(held.opening) and has_placement(pairing, held)))
  }
}

// A vacant opening adds no placement, but it's vacant in every stable plan.
proof fn hires_fix_openings(
  rankings: Rankings,
  wanted: [Placement],
  placements: [Placement],
  pairing: Pairing,
  openings: [Opening],
) {
  require rankings.honors(pairing, placements), adds_hires(wanted, placements, pairing, openings)
  claim rankings.honors(pairing, wanted)

  claim every other: List<Applicant> {
    rankings.honors(other, wanted)
      == (rankings.honors(other, placements) and agree_on(other, pairing, openings))
  } by {
    if rankings.honors(other, wanted) {
      prove every opening in openings { other.get(Int(opening)) == pairing.get(Int(opening)) } by {
        if pairing.get(Int(opening)) is some(applicant) {
          opposition.headcounts_stay(rankings, pairing, other, Int(opening))
          prove applicant == nobody or wanted.has(Placement { applicant, opening })
        }
      }
    }
  }
}

// Someone who has the same opening in a better plan and in a worse one has it in between.
proof fn middle_spares(rankings: Rankings, middle: Pairing) {
  require rankings.has_single_seats(), rankings.is_stable(middle)
  claim every base: List<Applicant> {
    every other: List<Applicant> {
      if rankings.is_stable(base)
          and rankings.is_stable(other)
          and rankings.suits_applicants(base, middle)
          and rankings.suits_applicants(middle, other) {
        spares_as_many(middle, other, base)
      }
    }
  }
}

proof fn graph_is_course(plans: StablePlans, chosen: [Bool]) {
  claim plans.can_make(chosen) == plans.course.is_closed(chosen)
}

proof fn moves_follow_course(plans: StablePlans, chosen: [Bool], count: Int) {
  require 0 <= count <= chosen.size, chosen.size == plans.course.size()
  decreases count
  claim plans.after(chosen[..count]) == plans.course.plan_for(chosen, count)

  if count > 0 {
    moves_follow_course(plans, chosen, count - 1)
    before = plans.course.plan_for(chosen, count - 1)
    theory.movers_become_holders(plans.rankings(), before, plans.course.rotations[count - 1])
  }
}

proof fn choice_has_plan(plans: StablePlans, chosen: [Bool]) {
  require plans.can_make(chosen)
  claim plans.rankings().is_stable(plans.after(chosen))
  claim every rotation, is_chosen in chosen {
    plans.course.makes(plans.after(chosen), rotation) == is_chosen
  }

  graph_is_course(plans, chosen)
  moves_follow_course(plans, chosen, chosen.size)
  theory.closed_set_has_plan(plans.course, chosen, chosen.size)
}

proof fn plan_has_choice(plans: StablePlans, pairing: Pairing) {
  spec chosen =
    range_list(0, plans.course.size()).map(rotation => plans.course.makes(pairing, rotation))

  require plans.rankings().is_stable(pairing)

  claim plans.can_make(chosen) and plans.after(chosen) == pairing

  theory.plan_is_closed(plans.course, pairing)
  graph_is_course(plans, chosen)
  choice_has_plan(plans, chosen)
  theory.more_suits_managers(plans.course, pairing, plans.after(chosen))
  theory.more_suits_managers(plans.course, plans.after(chosen), pairing)
}
