// The package's interface for openings that have any number of seats.
part of hiring

pub type SeatedPlan = seated_plan.SeatedPlan

// There wasn't exactly one count of seats for each opening.
pub data SeatCountError { counts: Size, openings: Size }

SeatCountError is Shown {
  fn text(self) -> Text {
    counts = @counts.with_noun("count", "counts")
    "{counts} of seats for {@openings.with_noun("opening", "openings")}"
  }
}

// Every stable plan for one set of rankings and seats.
pub type SeatedPlans {
  pub readonly applicant_count: Size,
  pub readonly opening_count: Size,

  // The stable plan that is best for every applicant.
  pub readonly starting_plan: SeatedPlan,
}

// The lists are as for `StablePlans.new`, and `seats[o]` is how many people opening o may hire.
pub fn SeatedPlans.new(
  applicants: [List<Opening>],
  managers: [List<Applicant>],
  seats: [Size],
) -> SeatedPlans fails RankingError | SeatCountError {
  if not fits(applicants, max_count) or not fits(managers, max_count) {
    fail RankingError.too_large
  }

  if seats.size != managers.size {
    fail SeatCountError { counts: seats.size, openings: managers.size }
  }

  rankings.check_managers(managers, applicants.size)
  rankings.check_applicants(applicants, managers.size)
  ranks = Ranks.new(managers)
  start = propose_all(Preferences { applicants, ranks, seats })
  var listed = Rows<Applicant>.new()
  for ranking in managers { listed.add_row(ranking) }

  SeatedPlans {
    applicant_count: applicants.size,
    opening_count: managers.size,
    starting_plan: seated_plan.plan_of(start.staffing.jobs, listed),
  }
}
