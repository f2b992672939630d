// One hiring plan, which can be read from either side.
import /core/ids { Applicant, Opening, Placement }

pub type Plan { holders: List<Applicant?>, openings: List<Opening?> }

pub Plan is Equal

// Returns a plan in which nobody is hired.
pub fn empty_plan(applicant_count: Size, opening_count: Size) -> Plan {
  Plan { holders: List.filled(opening_count, none), openings: List.filled(applicant_count, none) }
}

// This isn't a method, so that the package's users can't change a plan.
pub fn hire(edit plan: Plan, applicant: Applicant, opening: Opening) {
  require plan.opening_of(applicant) is none and plan.applicant_in(opening) is none

  plan.holders[Int(opening)] = applicant
  plan.openings[Int(applicant)] = opening
}

// Returns none if the applicant isn't hired.
pub fn Plan.opening_of(self, applicant: Applicant) -> Opening? {
  require Int(applicant) < @openings.size

  @openings[Int(applicant)]
}

// Returns none if the opening stays vacant.
pub fn Plan.applicant_in(self, opening: Opening) -> Applicant? {
  require Int(opening) < @holders.size

  @holders[Int(opening)]
}

// Lists everyone who is hired, in order of applicant.
pub fn Plan.placements(self) -> List<Placement> {
  var placements = List<Placement>()
  for index, hired_for in @openings {
    if hired_for is some(opening) {
      placements.push(Placement { applicant: Applicant(index), opening })
    }
  }

  placements
}
