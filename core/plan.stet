// One hiring plan, which can be read from either side.
import ./ids { Applicant, Opening, Placement, nobody, nowhere }
import ./pages { Pages }

pub type Plan { holders: Pages, openings: Pages }

pub Plan is Equal

// These three aren't methods, so that the package's users can't make or change a plan.
pub fn plan_of(holders: [Applicant], applicant_count: Size) -> Plan {
  var openings = List.filled(applicant_count, nowhere)
  for index, holder in holders {
    if holder != nobody { openings[Int(holder)] = Opening(index) }
  }

  Plan {
    holders: Pages.filled_by(holders.size, u32(applicant_count), at => {
      if holders[at] == nobody { none } else { u32(holders[at]) }
    }),
    openings: Pages.filled_by(applicant_count, u32(holders.size), at => {
      if openings[at] == nowhere { none } else { u32(openings[at]) }
    }),
  }
}

pub fn copy_of(plan: Plan) -> Plan {
  Plan { holders: plan.holders.copied(), openings: plan.openings.copied() }
}

// The plan's sides only agree again once all of a rotation's moves have been made.
pub inline fn hire(edit plan: Plan, placement: Placement) {
  require Int(placement.opening) < plan.holders.size, Int(placement.applicant) < plan.openings.size

  plan.holders.set(Int(placement.opening), u32(placement.applicant))
  plan.openings.set(Int(placement.applicant), u32(placement.opening))
}

// Returns none if the applicant isn't hired.
pub fn Plan.opening_of(self, applicant: Applicant) -> Opening? {
  require Int(applicant) < @openings.size

  Opening(try @openings.at(Int(applicant)))
}

// Returns none if the opening stays vacant.
pub fn Plan.applicant_in(self, opening: Opening) -> Applicant? {
  require Int(opening) < @holders.size

  Applicant(try @holders.at(Int(opening)))
}

// Lists everyone who is hired, in order of applicant.
pub fn Plan.placements(self) -> List<Placement> {
  claim every placement in result { @opening_of(placement.applicant) == placement.opening }
  claim is_in_order(result)
  claim result.size == @hired_count()

  var placements = List<Placement>()
  placements.reserve(min(@openings.size, @holders.size))
  for index in 0..@openings.size {
    opening = Opening(@openings.at(index) else continue)
    placements.push(Placement { applicant: Applicant(index), opening })
  }

  placements
}

spec fn Plan.hired_count(self) -> Int {
  openings = List.filled_by(@openings.size, index => @openings.at(index))
  openings.count(opening => opening is not none)
}

// Whether the applicants ascend, so that none appears twice.
spec fn is_in_order(placements: [Placement]) -> Bool {
  every j in 0..placements.size {
    every i in 0..j { placements[i].applicant < placements[j].applicant }
  }
}
