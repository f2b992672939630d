// Checks and times the search for a whole season's early offers, with many placements fixed.
// An argument multiplies the number of people.
import hiring { Applicant, Opening, Placement, SeatedPlans, StablePlans }
import random
import ../tests/samples { Rankings }
import ../tests/scripts { scale_from_args, timed }

// Each search takes a small part of this, and would take many seconds if it went through the
// placements once for each opening.
const time_limit = 1s

fn main() {
  size = 100_000 * scale_from_args()
  var rng = random.new(1)
  fill_season("a chain", samples.chain(edit rng, size), edit rng)
  fill_season("a ladder", samples.ladder(size), edit rng)
  fill_season("circles", samples.circles(size / 10, 10), edit rng)
  fill_season("warehouses", samples.warehouses(edit rng, size, size / 100, 8), edit rng)
  fix_even_towns(size)
}

// Fixes more and more of one stable plan's placements, in no order.
fn fill_season(name: Str, rankings: Rankings, edit rng: random.Rng) {
  seated = SeatedPlans.new(rankings.applicants, rankings.managers, rankings.seats())
  single = StablePlans.new(rankings.applicants, rankings.managers)
  var hires = seated.plan_favoring([draw_opening(edit rng, rankings)], []).placements()
  rng.shuffle(edit hires)
  for count in [0, 50, hires.size / 2, hires.size] {
    fixed = hires[..count]
    offers =
      timed("{name}, {count} fixed, with seats", time_limit, () => seated.early_offers(fixed))
    if not Set.of(offers).has_all(Set.of(fixed)) { panic("a fixed placement isn't offered") }
    for _ in 0..20 {
      opening = draw_opening(edit rng, rankings)
      offered = offers.filter(offer => offer.opening == opening).map(offer => offer.applicant)
      if offered != seated.sure_hires(opening, fixed).sorted() {
        panic("opening {opening}'s offers aren't its sure hires")
      }
    }

    if rankings.given_seats is none
        and timed("{name}, {count} fixed", time_limit, () => single.early_offers(fixed)) != offers {
      panic("one seat each isn't the same as none")
    }
  }
}

fn draw_opening(edit rng: random.Rng, rankings: Rankings) -> Opening {
  Opening(rng.below(rankings.managers.size))
}

// Each town has two openings, whose applicants may swap. Fixing one of them settles the other.
fn fix_even_towns(count: Size) {
  rankings = samples.circles(count, 2)
  swapped =
    List.filled_by(2 * count, a => Placement { applicant: Applicant(a), opening: Opening(a ^ 1) })
  fixed = swapped.filter(held => Int(held.applicant) % 4 == 0)
  expected = swapped.filter(held => Int(held.applicant) % 4 < 2)

  single = StablePlans.new(rankings.applicants, rankings.managers)
  seated = SeatedPlans.new(rankings.applicants, rankings.managers, rankings.seats())
  if timed("even towns", time_limit, () => single.early_offers(fixed)) != expected
      or timed("even towns, with seats", time_limit, () => seated.early_offers(fixed)) != expected {
    panic("those aren't the even towns' swaps")
  }
}
