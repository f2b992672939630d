// The spec's words as slow, plain code. It lists every stable plan, and calls none of the package.
import hiring { Applicant, Opening, Placement }
import random
import ./samples { Rankings }

// Whether the owner of a ranking would rather have `other` than what they have.
pub fn prefers<T: Plain + Equal>(ranking: [T], other: T, current: T?) -> Bool {
  position = ranking.find(other) else return false
  held = current else return true
  ranking[position + 1..].has(held)
}

pub fn opening_of(plan: [Placement], applicant: Applicant) -> Opening? {
  plan.first_where(placement => placement.applicant == applicant)?.opening
}

pub fn applicant_in(plan: [Placement], opening: Opening) -> Applicant? {
  plan.first_where(placement => placement.opening == opening)?.applicant
}

// In the manager's order.
pub fn hires(rankings: Rankings, plan: [Placement], opening: Opening) -> List<Applicant> {
  rankings.managers[Int(opening)].filter(applicant => plan.has(Placement { applicant, opening }))
}

fn empty_seats(rankings: Rankings, plan: [Placement], opening: Opening) -> Int {
  rankings.seats_in(opening) - plan.count(placement => placement.opening == opening)
}

pub fn all_applicants(rankings: Rankings) -> List<Applicant> {
  List.filled_by(rankings.applicants.size, index => Applicant(index))
}

pub fn all_openings(rankings: Rankings) -> List<Opening> {
  List.filled_by(rankings.managers.size, index => Opening(index))
}

pub fn all_placements(rankings: Rankings) -> List<Placement> {
  var placements = List<Placement>()
  for a in 0..rankings.applicants.size {
    for o in 0..rankings.managers.size {
      placements.push(Placement { applicant: Applicant(a), opening: Opening(o) })
    }
  }

  placements
}

fn both_would_rather(rankings: Rankings, plan: [Placement], a: Applicant, o: Opening) -> Bool {
  plan.any(held => held.opening == o and would_displace(rankings, plan, a, held))
    or (empty_seats(rankings, plan, o) > 0
      and rankings.managers[Int(o)].has(a)
      and prefers(rankings.applicants[Int(a)], o, opening_of(plan, a)))
}

// Whether the applicant would rather have this seat, and its manager ranks them above its holder.
fn would_displace(rankings: Rankings, plan: [Placement], a: Applicant, held: Placement) -> Bool {
  prefers(rankings.applicants[Int(a)], held.opening, opening_of(plan, a))
    and prefers(rankings.managers[Int(held.opening)], a, held.applicant)
}

fn is_on_both_lists(rankings: Rankings, placement: Placement) -> Bool {
  rankings.applicants[Int(placement.applicant)].has(placement.opening)
    and rankings.managers[Int(placement.opening)].has(placement.applicant)
}

pub fn is_stable(rankings: Rankings, plan: [Placement]) -> Bool {
  for placement in plan {
    if not is_on_both_lists(rankings, placement) { return false }
    if plan.count(other => other.applicant == placement.applicant) > 1 { return false }
    if empty_seats(rankings, plan, placement.opening) < 0 { return false }
  }

  for a, ranking in rankings.applicants {
    if ranking.any(o => both_would_rather(rankings, plan, Applicant(a), o)) { return false }
  }

  true
}

pub fn no_applicant_prefers(rankings: Rankings, other: [Placement], chosen: [Placement]) -> Bool {
  not other.any(
    offer => prefers(
      rankings.applicants[Int(offer.applicant)],
      offer.opening,
      opening_of(chosen, offer.applicant),
    )
  )
}

// Whether each opening's first hire, its second, and so on, rank at least as high as in `other`.
pub fn no_manager_prefers(rankings: Rankings, other: [Placement], chosen: [Placement]) -> Bool {
  for opening in all_openings(rankings) {
    hired = hires(rankings, chosen, opening)
    for at, rival in hires(rankings, other, opening) {
      if prefers(rankings.managers[Int(opening)], rival, hired.get(at)) { return false }
    }
  }

  true
}

pub fn plans_with(plans: [List<Placement>], request: [Placement]) -> List<List<Placement>> {
  plans.filter(plan => request.all(placement => plan.has(placement)))
}

// Who fills the opening in any of these plans, in its manager's order.
pub fn candidates(
  rankings: Rankings,
  plans: [List<Placement>],
  opening: Opening,
) -> List<Applicant> {
  ranking = rankings.managers[Int(opening)]
  ranking.filter(applicant => plans.any(plan => plan.has(Placement { applicant, opening })))
}

// Who fills the opening in all of these plans, in its manager's order.
pub fn sure_hires(
  rankings: Rankings,
  plans: [List<Placement>],
  opening: Opening,
) -> List<Applicant> {
  ranking = rankings.managers[Int(opening)]
  ranking.filter(applicant => plans.all(plan => plan.has(Placement { applicant, opening })))
}

// The sure hires of all the openings, in order of applicant.
pub fn early_offers(rankings: Rankings, plans: [List<Placement>]) -> List<Placement> {
  all_placements(rankings)
    .filter(offer => sure_hires(rankings, plans, offer.opening).has(offer.applicant))
}

// Expects `chosen` to be the plan for a request that names openings. `fitting` has the stable plans
// with its placements, of which the other two are the sides' favorites.
pub fn expect_favors(
  rankings: Rankings,
  named: [Opening],
  chosen: List<Placement>,
  fitting: [List<Placement>],
  for_applicants: [Placement],
  for_managers: [Placement],
) {
  favoring = fitting.filter(
    plan => named.all(o => hires(rankings, plan, o) == hires(rankings, for_managers, o))
  )
  expect favoring.has(chosen)
  expect favoring.all(other => no_applicant_prefers(rankings, other, chosen))
  for index in 0..rankings.managers.size {
    opening = Opening(index)
    kept = hires(rankings, for_applicants, opening)
    can_keep = favoring.any(plan => hires(rankings, plan, opening) == kept)
    expect (hires(rankings, chosen, opening) == kept) == can_keep
  }

  // If it's stable to give the named openings the managers' plan, and the rest the applicants',
  // then that has to be the answer.
  mixed = for_managers.filter(held => named.has(held.opening))
    + for_applicants.filter(held => not named.has(held.opening))
  if is_stable(rankings, mixed) { expect Set.of(chosen) == Set.of(mixed) }
}

// These come in any order, and may repeat.
pub fn draw_openings(edit rng: random.Rng, rankings: Rankings) -> List<Opening> {
  count = rankings.managers.size
  List.filled_by(
    rng.below(min(count, [2, count][rng.below(2)]) + 1),
    _ => Opening(rng.below(count)),
  )
}

// Each plan's placements are in order of applicant.
pub fn stable_plans(rankings: Rankings) -> List<List<Placement>> {
  var plan = List<Placement>(), found = List<List<Placement>>()
  complete(rankings, edit plan, 0, edit found)
  found
}

// Tries each way to place the applicants from `next` on.
fn complete(
  rankings: Rankings,
  edit plan: List<Placement>,
  next: Int,
  edit found: List<List<Placement>>,
) {
  // Later placements can't mend a pair whose fates are both decided.
  for a in 0..next {
    if plan.any(made => would_displace(rankings, plan, Applicant(a), made)) { return }
  }

  if next == rankings.applicants.size {
    if is_stable(rankings, plan) { found.push(plan) }
    return
  }

  complete(rankings, edit plan, next + 1, edit found)
  for opening in rankings.applicants[next] {
    placement = Placement { applicant: Applicant(next), opening }
    if empty_seats(rankings, plan, opening) > 0 and is_on_both_lists(rankings, placement) {
      plan.push(placement)
      complete(rankings, edit plan, next + 1, edit found)
      _ = plan.pop()
    }
  }
}

// Most placements are drawn from stable plans, so that only their combination is in question.
pub fn draw_request(
  edit rng: random.Rng,
  rankings: Rankings,
  listed: [List<Placement>],
) -> List<Placement> {
  var request = List<Placement>()
  for _ in 0..rng.below(5) {
    pool = if rng.chance(0.1) { all_placements(rankings) } else { listed[rng.below(listed.size)] }

    if rng.choice(pool) is some(placement) { request.push(placement) }
  }

  request
}

test "the model finds as many plans as Irving and Leather did" {
  expect [1, 2, 4, 8].map(n => stable_plans(samples.tangled(n)).size) == [1, 2, 10, 268]
}

test "two openings that want each other's hires have a plan for each number of swaps" {
  rankings = Rankings {
    applicants: [[0, 1], [0, 1], [0, 1], [1, 0], [1, 0], [1, 0]],
    managers: [[3, 4, 5, 0, 1, 2], [0, 1, 2, 3, 4, 5]],
    given_seats: [3, 3],
  }

  expect Set.of(stable_plans(rankings).map(plan => hires(rankings, plan, 0)))
    == Set<List<Applicant>>.of([[0, 1, 2], [5, 0, 1], [4, 5, 0], [3, 4, 5]])
}

test "many small samples with seats have several plans" {
  expect List
      .filled_by(60, seed => stable_plans(samples.small_with_seats(seed)).size)
      .count(count => count >= 3)
    >= 20
}
