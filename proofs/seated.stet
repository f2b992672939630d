// Why `SeatedPlans`' answers follow from a request's two cuts.
//
// `seated_x` is the twin of `x`, which is in proofs/single.stet or core/theory. Twins say the same
// thing, but without seats a plan is a `Pairing`, of each opening's holder, and here it's `Jobs`,
// of each applicant's opening. So `has_seat` and `hire_alike` stand for `has_placement` and
// `agree_on`.
//
// What has no twin comes from two real differences. The graph is still about holders, so a proof
// here has to go from a plan's jobs to its pairing and back. And several candidates can have seats
// at once, so an answer is found by testing their stays, where without seats it's a slice of them.
part of hiring

spec fn seated_in(course: Course) -> SeatedRankings { SeatedRankings { given: course.rankings } }

spec fn is_checked(course: Course) -> Bool { course.is_whole() and seated_in(course).are_checked() }

// Whether each row has those who have a stay at its opening, in its manager's order.
spec fn are_tables(course: Course, stays: Map<Placement, Stay>, rows: [List<Applicant>]) -> Bool {
  is_checked(course)
    and are_stays(stays, course)
    and rows.size == course.rankings.managers.size
    and every index, row in rows {
      course.rankings.are_best_first(index, row) and every applicant: Applicant {
        row.has(applicant) == stays.has(Placement { applicant, opening: Opening(index) })
      }
    }
}

proof fn numbers_are_ids(
  found: Found<u32>,
  source: Origin,
  shortlists: [List<market.Choice<u32>>],
) {
  require source.is_sound(), source.has_everyone(), found.is_from(source, shortlists)
  claim found.moves.lists() == found.course.rotations
}

proof fn seated_candidates_are_allowed(
  course: Course,
  stays: Map<Placement, Stay>,
  placement: Placement,
) {
  spec seated = seated_in(course)

  require is_checked(course), are_stays(stays, course)

  claim stays.has(placement) == seated.allow([placement])
  claim if stays.get(placement) is some(stay) {
    stay.is_of(course, placement)
      and course.rankings.list_each_other(placement.applicant, Int(placement.opening))
  }

  if stays.get(placement) is some(stay) {
    first = course.stage(theory.stage_after(stay.begin))
    theory.stage_is_stable(course, theory.stage_after(stay.begin))
    seated_stability.pairing_has_plan(seated, first)
  } else {
    prove every jobs: List<Int> { not seated.honors(jobs, [placement]) } by {
      seated_stability.plan_has_pairing(seated, jobs)
      theory.seated_placement_is_met(course, seated.holders_in(jobs), placement)
    }
  }
}

proof fn rows_are_candidates(course: Course, stays: Map<Placement, Stay>, rows: [List<Applicant>]) {
  spec given = course.rankings

  require is_checked(course), are_stays(stays, course), rows.size == given.managers.size
  require every index, row in rows {
    row == staying_at(stays, Opening(index), given.managers[index])
  }

  claim are_tables(course, stays, rows)

  prove every index, row in rows {
    given.are_best_first(index, row) and every applicant: Applicant {
      row.has(applicant) == stays.has(Placement { applicant, opening: Opening(index) })
    }
  } by {
    (opening, ranking) = (Opening(index), given.managers[index])
    prove every applicant: Applicant {
      not stays.has(Placement { applicant, opening }) or given.rank(index, applicant) < unranked
    } by {
      seated_candidates_are_allowed(course, stays, Placement { applicant, opening })
    }

    filter_is(ranking, applicant => stays.has(Placement { applicant, opening }))
  }
}

proof fn seated_start_suits_applicants(course: Course) {
  spec seated = seated_in(course)
  spec start = course.rankings.jobs(course.stage(0))

  require is_checked(course)

  claim course.rankings.is_stable(course.stage(0)) and seated.is_stable(start)
  claim every other: List<Int> {
    if seated.is_stable(other) { seated.suits_applicants(start, other) }
  } by {
    pairing = seated.holders_in(other)
    seated_stability.plan_has_pairing(seated, other)
    theory.stage_makes_the_first(course, 0)
    theory.more_suits_managers(course, course.stage(0), pairing)
  }

  seated_stability.pairing_has_plan(seated, course.stage(0))
}

proof fn plan_is_drawable(
  course: Course,
  stays: Map<Placement, Stay>,
  rows: [List<Applicant>],
  pairing: Pairing,
) {
  spec jobs = course.rankings.jobs(pairing)

  require are_tables(course, stays, rows), course.rankings.is_stable(pairing)

  claim seated_plan.have_all_hires(rows, jobs)

  prove every index, job in jobs {
    if job != -1 { rows[job].has(Applicant(index)) }
  } by {
    placement = Placement { applicant: Applicant(index), opening: Opening(job) }
    theory.seated_placement_is_met(course, pairing, placement)
  }
}

proof fn teams_are_in_order(
  course: Course,
  stays: Map<Placement, Stay>,
  rows: [List<Applicant>],
  chosen: SeatedPlan,
) {
  require are_tables(course, stays, rows), chosen.is_drawn_from(rows)
  claim chosen.is_in_order_of(course.rankings)

  prove every opening, team in chosen.teams() { course.rankings.are_best_first(opening, team) } by {
    seated_stability.filter_keeps_order(
      course.rankings,
      opening,
      rows[opening],
      applicant => job_in(chosen.jobs(), applicant) == opening,
    )
  }
}

// Whether each placement lasts from its rotation in `begins` to its rotation in `ends`.
spec fn seated_stays_match(
  course: Course,
  placements: [Placement],
  begins: [Rotation],
  ends: [Rotation],
) -> Bool {
  begins.size == ends.size == placements.size and every at, placement in placements {
    course.begins(placement, begins[at]) and course.ends(placement, ends[at])
  }
}

// Whether the pairing's plan has all the placements.
spec fn seats_all(course: Course, pairing: Pairing, placements: [Placement]) -> Bool {
  opaque
  every placement in placements { course.is_seated(pairing, placement) }
}

proof fn pairing_honors(course: Course, pairing: Pairing, placements: [Placement]) {
  spec seated = seated_in(course)

  require is_checked(course),
    course.rankings.is_stable(pairing),
    seats_all(course, pairing, placements)

  claim seated.honors(course.rankings.jobs(pairing), placements) and seated.allow(placements)

  seated_stability.pairing_has_plan(seated, pairing)
}

proof fn jobs_have_pairing(course: Course, jobs: Jobs, placements: [Placement]) {
  spec pairing = seated_in(course).holders_in(jobs)

  require is_checked(course), seated_in(course).honors(jobs, placements)

  claim course.rankings.is_stable(pairing) and pairing.size < unranked
  claim course.rankings.jobs(pairing) == jobs and seats_all(course, pairing, placements)
  claim every applicant: Applicant {
    job_in(jobs, applicant) == course.rankings.job(pairing, applicant)
  }

  seated_stability.plan_has_pairing(seated_in(course), jobs)
}

proof fn seated_stays_decide(
  course: Course,
  placements: [Placement],
  begins: [Rotation],
  ends: [Rotation],
) {
  require course.is_whole(), seated_stays_match(course, placements, begins, ends)
  claim are_known(course, begins) and are_known(course, ends)
  claim every pairing: List<Applicant> {
    if course.rankings.is_stable(pairing) {
      seats_all(course, pairing, placements)
        == (makes_all(course, pairing, begins) and makes_none(course, pairing, ends))
    }
  } by {
    prove every at, placement in placements {
      course.is_seated(pairing, placement) == course.is_during(pairing, begins[at], ends[at])
    } by {
      theory.seated_stay_decides(course, pairing, placement, begins[at], ends[at])
    }
  }
}

proof fn seated_conflicts_are_true(
  course: Course,
  placements: [Placement],
  begins: [Rotation],
  ends: [Rotation],
) {
  spec seated = seated_in(course)

  require is_checked(course), seated_stays_match(course, placements, begins, ends)

  claim every undone, one in placements {
    every culprit, other in placements {
      if rules_out(course, ends[undone], begins[culprit]) {
        every jobs: List<Int> {
          not (seated.is_stable(jobs) and has_seat(jobs, one) and has_seat(jobs, other))
        }
      }
    }
  } by {
    prove every jobs: List<Int> {
      not (seated.is_stable(jobs) and has_seat(jobs, one) and has_seat(jobs, other))
    } by {
      pairing = seated.holders_in(jobs)
      seated_stability.plan_has_pairing(seated, jobs)
      theory.seated_stay_decides(course, pairing, one, begins[undone], ends[undone])
      theory.seated_stay_decides(course, pairing, other, begins[culprit], ends[culprit])
    }
  }
}

spec fn Request.seated_stands_for(self, course: Course, placements: [Placement]) -> Bool {
  @course == course
    and @needed.is_closed(course)
    and makes_none(course, plan_of_cut(course, @needed), @undoing)
    and every pairing: List<Applicant> {
      if course.rankings.is_stable(pairing) {
        seats_all(course, pairing, placements)
          == (makes_at_least(course, pairing, @needed) and makes_none(course, pairing, @undoing))
      }
    }
}

proof fn request_has_plan(
  course: Course,
  request: Request,
  placements: [Placement],
  begins: [Rotation],
  ends: [Rotation],
) {
  require is_checked(course), seated_stays_match(course, placements, begins, ends)
  require request.is_for(course, begins, ends)
  claim request.seated_stands_for(course, placements) and seated_in(course).allow(placements)

  seated_stays_decide(course, placements, begins, ends)
  pairing_honors(course, plan_of_cut(course, request.needed), placements)
}

proof fn extremes_seat_all(
  course: Course,
  request: Request,
  allowed: Cut,
  placements: [Placement],
) {
  spec least = plan_of_cut(course, request.needed)
  spec most = plan_of_cut(course, allowed)

  require is_checked(course),
    request.seated_stands_for(course, placements),
    request.allows(course, allowed)

  claim makes_at_most(course, least, allowed)
  claim seats_all(course, least, placements) and seats_all(course, most, placements)

  cut_has_plan(course, request.needed)
  cut_has_plan(course, allowed)
}

proof fn least_suits_applicants(course: Course, request: Request, placements: [Placement]) {
  spec seated = seated_in(course)
  spec least = plan_of_cut(course, request.needed)

  require is_checked(course), request.seated_stands_for(course, placements)

  claim seated.honors(course.rankings.jobs(least), placements)
  claim every other: List<Int> {
    if seated.honors(other, placements) {
      seated.suits_applicants(course.rankings.jobs(least), other)
    }
  } by {
    pairing = seated.holders_in(other)
    jobs_have_pairing(course, other, placements)
    theory.more_suits_managers(course, least, pairing)
  }

  cut_has_plan(course, request.needed)
  pairing_honors(course, least, placements)
}

proof fn most_suits_managers(
  course: Course,
  request: Request,
  allowed: Cut,
  placements: [Placement],
) {
  spec seated = seated_in(course)
  spec most = plan_of_cut(course, allowed)

  require is_checked(course),
    request.seated_stands_for(course, placements),
    request.allows(course, allowed)

  claim seated.honors(course.rankings.jobs(most), placements)
  claim every other: List<Int> {
    if seated.honors(other, placements) { seated.suits_managers(course.rankings.jobs(most), other) }
  } by {
    pairing = seated.holders_in(other)
    jobs_have_pairing(course, other, placements)
    theory.more_suits_managers(course, pairing, most)
    seated_stability.holders_decide_favor(seated, pairing, most)
  }

  cut_has_plan(course, allowed)
  extremes_seat_all(course, request, allowed, placements)
  pairing_honors(course, most, placements)
}

// Whether `wanted` has just the placements, and the plan's hires in these openings.
spec fn seated_adds_hires(
  wanted: [Placement],
  placements: [Placement],
  jobs: Jobs,
  openings: [Opening],
) -> Bool {
  every held: Placement {
    wanted.has(held)
      == (placements.has(held) or (openings.has(held.opening) and has_seat(jobs, held)))
  }
}

proof fn seated_hires_fix_openings(
  seated: SeatedRankings,
  wanted: [Placement],
  placements: [Placement],
  jobs: Jobs,
  openings: [Opening],
) {
  require seated.are_checked(), seated.honors(jobs, placements)
  require seated_adds_hires(wanted, placements, jobs, openings)
  require every opening in openings { Int(opening) < seated.given.managers.size }
  claim seated.honors(jobs, wanted)

  claim every other: List<Int> {
    seated.honors(other, wanted)
      == (seated.honors(other, placements) and hire_alike(other, jobs, openings))
  } by {
    if seated.honors(other, wanted) {
      prove every opening in openings { have_same_team(other, jobs, Int(opening)) } by {
        prove every applicant: Applicant {
          job_in(jobs, applicant) != Int(opening) or wanted.has(Placement { applicant, opening })
        }

        seated_stability.team_is_whole(seated, jobs, other, Int(opening))
      }
    }
  }
}

// Someone who has the same opening in a better plan and in a worse one has it in between.
proof fn seated_middle_spares(seated: SeatedRankings, middle: Jobs) {
  spec given = seated.given

  require seated.are_checked(), seated.is_stable(middle)

  claim every base: List<Int> {
    every other: List<Int> {
      if seated.is_stable(base)
          and seated.suits_applicants(base, middle)
          and seated.suits_applicants(middle, other) {
        seated.spares_as_many(middle, other, base)
      }
    }
  } by {
    prove every opening in 0..given.managers.size {
      if have_same_team(other, base, opening) { have_same_team(middle, base, opening) }
    } by {
      seated_stability.team_is_whole(seated, base, middle, opening)
    }
  }
}

spec fn spans(
  stays: Map<Placement, Stay>,
  placement: Placement,
  begun_in: Cut,
  unended_in: Cut,
) -> Bool {
  stays.get(placement) is some(stay) and stay.is_between(begun_in, unended_in)
}

proof fn seated_candidates_lie_between(
  course: Course,
  stays: Map<Placement, Stay>,
  request: Request,
  allowed: Cut,
  placements: [Placement],
  extra: Placement,
) {
  spec seated = seated_in(course)

  require is_checked(course), are_stays(stays, course)
  require request.seated_stands_for(course, placements), request.allows(course, allowed)

  claim seated.allow(placements + [extra]) == spans(stays, extra, allowed, request.needed)

  seated_candidates_are_allowed(course, stays, extra)
  if stays.get(extra) is some(stay) {
    if stay.is_between(allowed, request.needed) {
      (least, most) = (plan_of_cut(course, request.needed), plan_of_cut(course, allowed))
      cut_has_plan(course, request.needed)
      cut_has_plan(course, allowed)
      theory.seated_placement_fits_between(course, least, most, extra, stay.begin, stay.end)
      pairing = course.plan_between(least, most, theory.stage_after(stay.begin))
      prove seats_all(course, pairing, placements)
      pairing_honors(course, pairing, placements + [extra])
    } else {
      prove every jobs: List<Int> { not seated.honors(jobs, placements + [extra]) } by {
        pairing = seated.holders_in(jobs)
        jobs_have_pairing(course, jobs, placements)
        theory.seated_stay_decides(course, pairing, extra, stay.begin, stay.end)
      }
    }
  }
}

proof fn stay_shows_sure_hire(
  course: Course,
  stays: Map<Placement, Stay>,
  request: Request,
  allowed: Cut,
  placements: [Placement],
  extra: Placement,
) {
  spec seated = seated_in(course)

  require is_checked(course), are_stays(stays, course)
  require request.seated_stands_for(course, placements), request.allows(course, allowed)

  claim seated.ensure(placements, extra) == spans(stays, extra, request.needed, allowed)

  seated_candidates_are_allowed(course, stays, extra)
  if stays.get(extra) is some(stay) and stay.is_between(request.needed, allowed) {
    prove every jobs: List<Int> {
      if seated.honors(jobs, placements) { has_seat(jobs, extra) }
    } by {
      pairing = seated.holders_in(jobs)
      jobs_have_pairing(course, jobs, placements)
      theory.seated_stay_decides(course, pairing, extra, stay.begin, stay.end)
    }
  } else {
    // One of the two extreme plans doesn't have it.
    (least, most) = (plan_of_cut(course, request.needed), plan_of_cut(course, allowed))
    cut_has_plan(course, request.needed)
    cut_has_plan(course, allowed)
    extremes_seat_all(course, request, allowed, placements)
    pairing_honors(course, least, placements)
    seated_stability.pairing_has_plan(seated, least)
    seated_stability.pairing_has_plan(seated, most)
    if stays.get(extra) is some(stay) {
      theory.seated_stay_decides(course, least, extra, stay.begin, stay.end)
      theory.seated_stay_decides(course, most, extra, stay.begin, stay.end)
    }
  }
}

proof fn seated_graph_is_course(plans: SeatedPlans, chosen: [Bool]) {
  claim plans.can_make(chosen) == plans.course.is_closed(chosen)

  edges = plans.order.earlier.lists()
  unfold plans.course.has_graph(edges)
  prove every number, row in edges {
    every earlier: Rotation { row.has(earlier) == plans.course.needs(number, Int(earlier)) }
  } by {
    unfold plans.course.needs_just(number, row)
  }
}

proof fn seated_moves_follow_course(plans: SeatedPlans, chosen: [Bool], count: Int) {
  require 0 <= count <= chosen.size, plans.course.is_closed(chosen)
  decreases count
  claim plans.after(chosen[..count])
    == plans.course.rankings.jobs(plans.course.plan_for(chosen, count))

  if count > 0 {
    seated_moves_follow_course(plans, chosen, count - 1)
    theory.jobs_follow_choice(plans.course, chosen, count - 1)
  }
}

proof fn seated_choice_has_plan(plans: SeatedPlans, chosen: [Bool]) {
  spec course = plans.course
  spec pairing = course.plan_for(chosen, chosen.size)

  require plans.can_make(chosen)

  claim course.rankings.is_stable(pairing) and plans.after(chosen) == course.rankings.jobs(pairing)
  claim plans.rankings().is_stable(plans.after(chosen))
  claim every applicant: Applicant {
    job_in(plans.after(chosen), applicant) == course.rankings.job(pairing, applicant)
  }

  claim every rotation, is_chosen in chosen { course.makes(pairing, rotation) == is_chosen }

  seated_graph_is_course(plans, chosen)
  seated_moves_follow_course(plans, chosen, chosen.size)
  theory.closed_set_has_plan(course, chosen, chosen.size)
  seated_stability.pairing_has_plan(plans.rankings(), pairing)
}

proof fn jobs_decide_holders(course: Course, one: Pairing, other: Pairing) {
  spec given = course.rankings

  require is_checked(course), given.is_stable(one), given.is_stable(other)

  claim given.jobs(one) != given.jobs(other) or one == other

  if given.jobs(one) == given.jobs(other) {
    prove every opening, holder in one { holder == other[opening] } by {
      stability.job_is_best_offer(given, other, holder)
      stability.job_is_best_offer(given, one, other[opening])
    }
  }
}

proof fn seated_plan_has_choice(plans: SeatedPlans, jobs: Jobs) {
  spec course = plans.course
  spec pairing = plans.rankings().holders_in(jobs)
  spec chosen = range_list(0, course.size()).map(rotation => course.makes(pairing, rotation))

  require plans.rankings().is_stable(jobs)

  claim plans.can_make(chosen) and plans.after(chosen) == jobs

  seated_stability.plan_has_pairing(plans.rankings(), jobs)
  theory.plan_is_closed(course, pairing)
  seated_graph_is_course(plans, chosen)
  seated_choice_has_plan(plans, chosen)
  again = course.plan_for(chosen, chosen.size)
  theory.more_suits_managers(course, pairing, again)
  theory.more_suits_managers(course, again, pairing)
}
