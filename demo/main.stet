// A store has four seasonal openings and five applicants, and its managers try out some placements.
import hiring { Applicant, Opening, Placement, Plan, StablePlans }

const names: List<Text> = ["Ana", "Ben", "Cleo", "Dev", "Eli"]
const titles: List<Text> = ["register", "stockroom", "gift wrap", "bakery"]

const ana: Applicant = 0
const ben: Applicant = 1
const cleo: Applicant = 2
const dev: Applicant = 3
const eli: Applicant = 4

const register: Opening = 0
const stockroom: Opening = 1
const gift_wrap: Opening = 2
const bakery: Opening = 3

fn main() {
  plans = StablePlans.new(
    applicants: [
      [register, stockroom, gift_wrap, bakery],  // Ana
      [stockroom, register, bakery, gift_wrap],  // Ben
      [gift_wrap, bakery, register],             // Cleo
      [bakery, gift_wrap, stockroom],            // Dev
      [bakery],                                  // Eli
    ],
    managers: [
      [cleo, ben, ana],            // register
      [dev, ana, ben],             // stockroom
      [ben, ana, dev, cleo],       // gift wrap
      [ana, ben, cleo, dev, eli],  // bakery
    ],
  )

  for opening, title in titles {
    Console.print("The {title} job could go to {name_list(plans.candidates(Opening(opening)))}")
  }

  Console.print("Best for applicants: {describe_plan(plans.starting_plan)}")
  Console.print("Best for managers: {describe_plan(plans.plan_with([], favor: :managers))}")

  first = Placement { applicant: ben, opening: register }
  left = plans.candidates_with(bakery, [first])
  Console.print("With {describe(first)}, the bakery job could go to {name_list(left)}")
  for baker in [cleo, ana, eli] {
    second = Placement { applicant: baker, opening: bakery }
    Console.print("  If {names[Int(baker)]} gets it: {answer(plans, [first, second])}")
  }
}

fn answer(plans: StablePlans, request: [Placement]) -> Text {
  describe_plan(plans.plan_with(request)) catch refusal {
    match refusal {
      :never_stable(placement) => "no stable plan has {describe(placement)}"
      :conflict(one, other) => "{describe(one)} rules out {describe(other)}"
    }
  }
}

fn name_list(applicants: [Applicant]) -> Text {
  applicants.map(applicant => names[Int(applicant)]).join(" or ")
}

fn describe(placement: Placement) -> Text {
  "{names[Int(placement.applicant)]} ({titles[Int(placement.opening)]})"
}

fn describe_plan(plan: Plan) -> Text { plan.placements().map(describe).join(", ") }
