// A caller that keeps each kind of plans, and one plan of each kind, in a constant.
import hiring { Plan, SeatedPlan, SeatedPlans, StablePlans }

const plans: StablePlans = StablePlans.new([[0]], [[0]]) catch _ { panic("it's valid") }
const plan: Plan = plans.plan_favoring([0], []) catch _ { panic("it asks for nothing") }

const seated: SeatedPlans = SeatedPlans.new([[0]], [[0]], [2]) catch _ { panic("it's valid") }
const teams: SeatedPlan = seated.plan_favoring([0], []) catch _ { panic("it asks for nothing") }

fn main() {
  Console.print("{plans.candidates(0)} {plans.plan_with(plan.placements()) == plan}")  // [0] true
  Console.print("{teams.hires(0)} {seated.plan_with(teams.placements()) == teams}")    // [0] true
}
