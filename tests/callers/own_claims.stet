// A caller whose claims rest on the package's, which its release then has to prove as well.
import hiring { Placement, Plan, SeatedPlans, StablePlans }

fn main() {
  placement = Placement { applicant: 0, opening: 0 }
  plans = StablePlans.new([[0]], [[0]])
  seated = SeatedPlans.new([[0]], [[0]], [1])
  Console.print("{favor_all(plans, [placement]).placements()}")  // [applicant 0 in opening 0]
  Console.print("{is_sure(seated, placement)}")                  // true
  Console.print("{is_offered(plans, seated, placement)}")        // true
}

fn favor_all(plans: StablePlans, request: [Placement]) -> Plan {
  claim succeeds == plans.rankings().allow(request)
  claim if succeeds { plans.rankings().honors(result.pairing(), request) }

  plans.plan_favoring(List.filled_by(plans.opening_count, index => hiring.Opening(index)), request)
}

fn is_sure(plans: SeatedPlans, placement: Placement) -> Bool {
  claim if succeeds { result == plans.rankings().ensure([], placement) }

  plans.sure_hires(placement.opening, []).has(placement.applicant)
}

fn is_offered(plans: StablePlans, seated: SeatedPlans, placement: Placement) -> Bool {
  claim if succeeds {
    result == (plans.rankings().ensure([], placement) and seated.rankings().ensure([], placement))
  }

  plans.early_offers([]).has(placement) and seated.early_offers([]).has(placement)
}
