// Either kind of plans, answering in plain lists, so that one check serves for both.
import hiring {
  Applicant, Opening, Placement, Plan, Rotation, SeatedPlan, SeatedPlans, Side, StablePlans,
}
import ./model
import ./samples { Rankings }

type Inner = single(StablePlans) | seated(SeatedPlans)

pub type Plans { pub readonly rankings: Rankings, inner: Inner }

pub fn Plans.single(rankings: Rankings) -> Plans {
  Plans { rankings, inner: :single(StablePlans.new(rankings.applicants, rankings.managers)) }
}

pub fn Plans.seated(rankings: Rankings) -> Plans {
  plans = SeatedPlans.new(rankings.applicants, rankings.managers, rankings.seats())
  Plans { rankings, inner: :seated(plans) }
}

// These two return a plan's placements, once it's clear that each way to read it agrees with them.
fn Plans.read(self, plan: Plan) -> List<Placement> {
  hired = plan.placements()
  for applicant in model.all_applicants(@rankings) {
    expect plan.opening_of(applicant) == model.opening_of(hired, applicant)
  }

  for opening in model.all_openings(@rankings) {
    expect plan.applicant_in(opening) == model.applicant_in(hired, opening)
  }

  hired
}

fn Plans.read_seated(self, plan: SeatedPlan) -> List<Placement> {
  hired = plan.placements()
  for applicant in model.all_applicants(@rankings) {
    expect plan.opening_of(applicant) == model.opening_of(hired, applicant)
  }

  for opening in model.all_openings(@rankings) {
    expect plan.hires(opening) == model.hires(@rankings, hired, opening)
    expect plan.applicant_in(opening) == plan.hires(opening).first()
  }

  hired
}

pub fn Plans.starting_plan(self) -> List<Placement> {
  match @inner {
    :single(plans) => @read(plans.starting_plan)
    :seated(plans) => @read_seated(plans.starting_plan)
  }
}

pub fn Plans.plan_with(self, request: [Placement], favor: Side = :applicants) -> List<Placement> {
  match @inner {
    :single(plans) => @read(plans.plan_with(request, favor))
    :seated(plans) => @read_seated(plans.plan_with(request, favor))
  }
}

pub fn Plans.plan_favoring(self, named: [Opening], request: [Placement]) -> List<Placement> {
  match @inner {
    :single(plans) => @read(plans.plan_favoring(named, request))
    :seated(plans) => @read_seated(plans.plan_favoring(named, request))
  }
}

pub fn Plans.candidates(self, opening: Opening) -> [Applicant] {
  match @inner {
    :single(plans) => plans.candidates(opening)
    :seated(plans) => plans.candidates(opening)
  }
}

pub fn Plans.could_fill(self, applicant: Applicant, opening: Opening) -> Bool {
  match @inner {
    :single(plans) => plans.could_fill(applicant, opening)
    :seated(plans) => plans.could_fill(applicant, opening)
  }
}

pub fn Plans.candidates_with(self, opening: Opening, request: [Placement]) -> List<Applicant> {
  match @inner {
    :single(plans) => copy plans.candidates_with(opening, request)
    :seated(plans) => plans.candidates_with(opening, request)
  }
}

pub fn Plans.sure_hires(self, opening: Opening, request: [Placement]) -> List<Applicant> {
  match @inner {
    :single(plans) => copy plans.sure_hires(opening, request)
    :seated(plans) => plans.sure_hires(opening, request)
  }
}

pub fn Plans.early_offers(self, request: [Placement]) -> List<Placement> {
  match @inner {
    :single(plans) => plans.early_offers(request)
    :seated(plans) => plans.early_offers(request)
  }
}

pub fn Plans.rotation_count(self) -> Size {
  match @inner {
    :single(plans) => plans.rotation_count()
    :seated(plans) => plans.rotation_count()
  }
}

pub fn Plans.moves(self, rotation: Rotation) -> [Placement] {
  match @inner {
    :single(plans) => plans.moves(rotation)
    :seated(plans) => plans.moves(rotation)
  }
}

pub fn Plans.prerequisites(self, rotation: Rotation) -> [Rotation] {
  match @inner {
    :single(plans) => plans.prerequisites(rotation)
    :seated(plans) => plans.prerequisites(rotation)
  }
}
