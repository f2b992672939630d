// One hiring plan, which can be read from either side.
import ./ids { Applicant, Opening, Placement, nobody, nowhere }
import ./pages { Draft, Pages }

pub type Plan { holders: Pages<Applicant>, openings: Pages<Opening> }

pub Plan is Equal

// These two aren't methods, so that the package's users can't make or change a plan.
pub fn plan_of(holders: [Applicant], applicant_count: Size) -> Plan {
  var openings = List.filled(applicant_count, nowhere)
  for index, holder in holders {
    if holder != nobody { openings[Int(holder)] = Opening(index) }
  }

  Plan { holders: Pages.of(holders), openings: Pages.of(openings) }
}

pub fn revise(plan: Plan) -> Revision {
  Revision { holders: plan.holders.draft(), openings: plan.openings.draft() }
}

// A plan that's being changed. Its sides only agree after whole rotations.
pub type Revision { holders: Draft<Applicant>, openings: Draft<Opening> }

pub inline fn Revision.hire(edit self, placement: Placement) {
  @holders.set(Int(placement.opening), placement.applicant)
  @openings.set(Int(placement.applicant), placement.opening)
}

pub fn Revision.into_plan(take self) -> Plan {
  Revision { holders, openings } = take self
  Plan { holders: holders.into_pages(), openings: openings.into_pages() }
}

// Returns none if the applicant isn't hired.
pub fn Plan.opening_of(self, applicant: Applicant) -> Opening? {
  require Int(applicant) < @openings.size

  opening = @openings.at(Int(applicant))
  if opening == nowhere { none } else { opening }
}

// Returns none if the opening stays vacant.
pub fn Plan.applicant_in(self, opening: Opening) -> Applicant? {
  require Int(opening) < @holders.size

  holder = @holders.at(Int(opening))
  if holder == nobody { none } else { holder }
}

// Lists everyone who is hired, in order of applicant.
pub fn Plan.placements(self) -> List<Placement> {
  claim every placement in result { @opening_of(placement.applicant) == placement.opening }
  claim is_in_order(result)
  tested claim result.size == @hired_count()

  var placements = List<Placement>()
  placements.reserve(min(@openings.size, @holders.size))
  @openings.visit_each((index, opening) => {
    if opening != nowhere {
      placements.push(Placement { applicant: Applicant(index), opening })
    }
  })

  placements
}

spec fn Plan.hired_count(self) -> Int {
  openings = List.filled_by(@openings.size, index => @openings.at(index))
  openings.count(opening => opening != nowhere)
}

// Whether the applicants ascend, so that none appears twice.
spec fn is_in_order(placements: [Placement]) -> Bool {
  every j in 0..placements.size {
    every i in 0..j { placements[i].applicant < placements[j].applicant }
  }
}
