// Checks and times the search for a whole season's early offers, with many placements fixed.
// An argument multiplies the number of people.
import hiring { Applicant, Opening, Placement, SeatedPlans, StablePlans }
import ../tests/samples

// Each search takes a small part of this, and would take many seconds if it went through the
// placements once for each opening.
const time_limit = 1s

fn main() {
  scale = match Env.args() {
    [arg] => arg.to_int() else panic("the scale has to be a number")
    else => 1
  }

  fix_even_towns(100_000 * scale)
}

// Each town has two openings, whose applicants may swap. Fixing one of them settles the other.
fn fix_even_towns(count: Size) {
  rankings = samples.circles(count, 2)
  swapped =
    List.filled_by(2 * count, a => Placement { applicant: Applicant(a), opening: Opening(a ^ 1) })
  fixed = swapped.filter(held => Int(held.applicant) % 4 == 0)
  expected = swapped.filter(held => Int(held.applicant) % 4 < 2)

  single = StablePlans.new(rankings.applicants, rankings.managers)
  seated = SeatedPlans.new(rankings.applicants, rankings.managers, rankings.seats())
  if timed("even towns", () => offers_of(single, fixed)) != expected
      or timed("even towns, with seats", () => seated_offers_of(seated, fixed)) != expected {
    panic("those aren't the even towns' swaps")
  }
}

// These two do as README.md says.
fn offers_of(plans: StablePlans, fixed: [Placement]) -> List<Placement> {
  var offers = List<Placement>()
  for index in 0..plans.opening_count {
    opening = Opening(index)
    for applicant in plans.sure_hires(opening, fixed) {
      offers.push(Placement { applicant, opening })
    }
  }

  offers.sorted_by(offer => offer.applicant)
}

fn seated_offers_of(plans: SeatedPlans, fixed: [Placement]) -> List<Placement> {
  var offers = List<Placement>()
  for index in 0..plans.opening_count {
    opening = Opening(index)
    for applicant in plans.sure_hires(opening, fixed) {
      offers.push(Placement { applicant, opening })
    }
  }

  offers.sorted_by(offer => offer.applicant)
}

fn timed<T: Owned, E>(name: Str, request: fn() -> T fails E) -> T fails E {
  start = Clock.monotonic()
  offers = request()
  took = Clock.monotonic() - start
  Console.print("{name}: {took}")
  if took > time_limit { panic("it took too long") }
  offers
}
