// One hiring plan, which can be read from either side.
import ./ids { Applicant, Opening, Placement }

pub type Plan { holders: List<Applicant?>, openings: List<Opening?> }
  // The two sides agree, so nobody holds two openings and no opening has two holders.
  claim every index, holder in @holders {
    if holder is some(applicant) {
      Int(applicant) < @openings.size
        and @openings[Int(applicant)] is some(opening)
        and Int(opening) == index
    }
  }
  claim every index, hired_for in @openings {
    if hired_for is some(opening) {
      Int(opening) < @holders.size
        and @holders[Int(opening)] is some(applicant)
        and Int(applicant) == index
    }
  }

pub Plan is Equal

// Returns a plan in which nobody is hired.
pub fn empty_plan(applicant_count: Size, opening_count: Size) -> Plan {
  Plan { holders: List.filled(opening_count, none), openings: List.filled(applicant_count, none) }
}

// This isn't a method, so that the package's users can't change a plan.
pub fn hire(edit plan: Plan, applicant: Applicant, opening: Opening) {
  require plan.opening_of(applicant) is none and plan.applicant_in(opening) is none

  plan.holders[Int(opening)] = applicant
  plan.openings[Int(applicant)] = opening
}

// Returns none if the applicant isn't hired.
pub fn Plan.opening_of(self, applicant: Applicant) -> Opening? {
  require Int(applicant) < @openings.size
  claim if result is some(opening) { @applicant_in(opening) == applicant }

  @openings[Int(applicant)]
}

// Returns none if the opening stays vacant.
pub fn Plan.applicant_in(self, opening: Opening) -> Applicant? {
  require Int(opening) < @holders.size
  claim if result is some(applicant) { @openings[Int(applicant)] == opening }

  @holders[Int(opening)]
}

// Lists everyone who is hired, in order of applicant.
pub fn Plan.placements(self) -> List<Placement> {
  claim every placement in result { @has(placement) }
  claim is_in_order(result)
  claim result.size == @openings.count(hired_for => hired_for is not none)

  var placements = List<Placement>()
  for index, hired_for in @openings {
    if hired_for is some(opening) {
      placements.push(Placement { applicant: Applicant(index), opening })
    }
  }

  placements
}

spec fn Plan.has(self, placement: Placement) -> Bool {
  Int(placement.applicant) < @openings.size
    and @openings[Int(placement.applicant)] == placement.opening
}

// Whether the applicants ascend, so that none appears twice.
spec fn is_in_order(placements: [Placement]) -> Bool {
  every j in 0..placements.size {
    every i in 0..j { placements[i].applicant < placements[j].applicant }
  }
}
