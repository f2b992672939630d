// One hiring plan for openings that have seats, which can be read from either side.
import ../ids { Applicant, Opening, Placement, Rotation, nowhere, unranked }
import ../order { Cut }
import ../plan as single { is_in_order }
import ../rows { Rows }
import ../stability { Jobs, Rankings, job_in }
import ../theory/course as theory { Course }
import ./stability as seated { has_seat, working_at }
import ./staffing { as_jobs, make_moves }

pub type SeatedPlan {
  // Each applicant's opening, or `nowhere`.
  openings: List<Opening>,
  hires_by_opening: Rows<Applicant>,
}
  claim @openings.size < unranked and @hires_by_opening.lists().size < unranked
  // Both sides tell of the same hires.
  claim every job in as_jobs(@openings) { job < @hires_by_opening.lists().size }
  claim every opening, row in @hires_by_opening.lists() {
    every applicant: Applicant {
      row.has(applicant) == (job_in(as_jobs(@openings), applicant) == opening)
    }
  }

// The plan as claims see it. Each way to read a plan claims to agree with this.
pub spec fn SeatedPlan.jobs(self) -> Jobs { as_jobs(@openings) }

// What `hires` returns for each opening.
pub spec fn SeatedPlan.teams(self) -> [List<Applicant>] { @hires_by_opening.lists() }

pub spec fn SeatedPlan.is_in_order_of(self, given: Rankings) -> Bool {
  @teams().size == given.managers.size
    and every opening, team in @teams() { given.are_best_first(opening, team) }
}

pub spec fn SeatedPlan.is_drawn_from(self, candidates: [List<Applicant>]) -> Bool {
  @teams().size == candidates.size and every opening, team in @teams() {
    team == working_at(@jobs(), opening, candidates[opening])
  }
}

// Whether everyone who is hired is among their opening's candidates.
pub spec fn have_all_hires(candidates: [List<Applicant>], jobs: Jobs) -> Bool {
  jobs.size < unranked and candidates.size < unranked and every index, job in jobs {
    job == -1 or (candidates.get(job) else []).has(Applicant(index))
  }
}

// The order of the hires comes from the rankings, so it doesn't count. This test is why a
// SeatedPlan can't be a key, as a Plan can.
pub SeatedPlan is Equal {
  fn equals(self, other: Self) -> Bool {
    claim result == (@jobs() == other.jobs() and @teams().size == other.teams().size)

    @openings == other.openings and @hires_by_opening.count() == other.hires_by_opening.count()
  }
}

// Each row of `candidates` has at least an opening's hires, in its manager's order. These two
// aren't methods, so that the package's users can't make a plan.
pub fn plan_of(take openings: List<Opening>, candidates: Rows<Applicant>) -> SeatedPlan {
  spec jobs = as_jobs(old openings)
  proved require have_all_hires(candidates.lists(), as_jobs(openings))
  claim result.jobs() == jobs and result.is_drawn_from(candidates.lists())

  var hires_by_opening = Rows<Applicant>.with_room(openings.size)
  for index in 0..candidates.count() {
    invariant hires_by_opening.lists().size == index and hires_by_opening.open_row().is_empty()
    invariant every opening, team in hires_by_opening.lists() {
      team == working_at(jobs, opening, candidates.lists()[opening])
    }

    for at, applicant in candidates.row(index) {
      invariant hires_by_opening.open_row()
        == working_at(jobs, index, candidates.lists()[index][..at])

      if openings[Int(applicant)] == Opening(index) { hires_by_opening.push(applicant) }
    }

    hires_by_opening.end_row()
  }

  SeatedPlan { openings, hires_by_opening }
}

// Returns the stable plan that makes just the cut's rotations.
pub fn plan_at(
  start: SeatedPlan,
  moves: Rows<Placement>,
  cut: Cut,
  candidates: Rows<Applicant>,
  course: ProofOnly<Course>,
) -> SeatedPlan {
  spec chosen = cut.chosen()
  spec jobs = course.rankings.jobs(course.plan_for(chosen, course.size()))
  proved require course.is_whole() and cut.is_closed(course) and moves.lists() == course.rotations
  proved require start.jobs() == course.rankings.jobs(course.stage(0))
  proved require have_all_hires(candidates.lists(), jobs)
  claim result.jobs() == jobs and result.is_drawn_from(candidates.lists())

  var openings = copy start.openings
  for rotation in 0..moves.count() {
    invariant as_jobs(openings) == course.rankings.jobs(course.plan_for(chosen, rotation))

    proof theory.jobs_follow_choice(course, chosen, rotation)
    if cut.has(Rotation(rotation)) { make_moves(edit openings, moves.row(rotation)) }
  }

  plan_of(openings, candidates)
}

// Returns none if the applicant isn't hired.
pub fn SeatedPlan.opening_of(self, applicant: Applicant) -> Opening? {
  require Int(applicant) < @openings.size
  claim every opening: Opening {
    (result == opening) == has_seat(@jobs(), Placement { applicant, opening })
  }

  opening = @openings[Int(applicant)]
  if opening == nowhere { none } else { opening }
}

// Returns everyone who has a seat in the opening, with the manager's favorite first.
pub fn SeatedPlan.hires(self, opening: Opening) -> [Applicant] {
  require Int(opening) < @hires_by_opening.count()
  claim result == @teams()[Int(opening)]
  claim every applicant: Applicant {
    result.has(applicant) == has_seat(@jobs(), Placement { applicant, opening })
  }

  @hires_by_opening.row(Int(opening))
}

// Returns the first of the opening's hires, or none if it has none.
pub fn SeatedPlan.applicant_in(self, opening: Opening) -> Applicant? {
  claim @teams().get(Int(opening)) is some(team) and result == team.first()

  @hires(opening).first()
}

// Lists everyone who is hired, in order of applicant.
pub fn SeatedPlan.placements(self) -> List<Placement> {
  claim is_in_order(result)
  claim every placement: Placement { result.has(placement) == has_seat(@jobs(), placement) }

  var placements = List<Placement>()
  placements.reserve(@hires_by_opening.items.size)
  for index, opening in @openings {
    if opening != nowhere {
      placements.push(Placement { applicant: Applicant(index), opening })
    }
  }

  placements
}
