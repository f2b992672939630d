// Answers a request straight from the rankings, with no rotations, and fast enough for large ones.
//
// A placement only lasts if each manager whom its applicant likes better has someone they prefer.
// So cut those managers' lists, and let the applicants propose. If any stable plan has the
// placements, this finds the applicants' favorite (Gusfield and Irving, 1989).
import hiring { Applicant, Opening, Placement, StablePlans }
import ./samples { Rankings }

// Returns the applicants' favorite stable plan with these placements, in order of applicant.
pub fn plan_with(rankings: Rankings, request: [Placement]) -> List<Placement>? {
  var lengths = rankings.managers.map(ranking => ranking.size)
  for Placement { applicant, opening } in request {
    choices = try rankings.applicants.get(Int(applicant))
    for choice in choices[..(try choices.find(opening)) + 1] {
      rank = rankings.managers[Int(choice)].find(applicant) else continue
      lengths[Int(choice)] = min(lengths[Int(choice)], rank + Int(choice == opening))
    }
  }

  holders = propose(rankings, lengths)
  if request.any(asked => holders[Int(asked.opening)] != asked.applicant) { return none }
  var plan = List<Placement>()
  for index, holder in holders {
    plan.push(Placement { applicant: holder else continue, opening: Opening(index) })
  }

  plan.sort_by_int(held => Int(held.applicant))
  if is_stable(rankings, plan) { plan } else { none }
}

// Returns each opening's holder. `lengths` has how much of each manager's list may still be hired.
fn propose(rankings: Rankings, take lengths: List<Int>) -> List<Applicant?> {
  var holders = List<Applicant?>.filled(lengths.size, none)
  var tried = List.filled(rankings.applicants.size, 0)
  var free = List.filled_by(tried.size, index => Applicant(index))
  while free.pop() is some(seeker) {
    opening = Int(rankings.applicants[Int(seeker)].get(tried[Int(seeker)]) else continue)
    tried[Int(seeker)] += 1
    if rankings.managers[opening][..lengths[opening]].find(seeker) is some(rank) {
      lengths[opening] = rank
      if replace(edit holders[opening], seeker) is some(displaced) { free.push(displaced) }
    } else {
      free.push(seeker)
    }
  }

  holders
}

// This takes linear time, where the model's check would take hours.
pub fn is_stable(rankings: Rankings, plan: [Placement]) -> Bool {
  openings = Map.of(plan, held => (held.applicant, held.opening))
  holders = Map.of(plan, held => (held.opening, held.applicant))
  if openings.size != plan.size or holders.size != plan.size { return false }

  var admirers = List.filled(rankings.managers.size, List<Applicant>())
  for index, ranking in rankings.applicants {
    wanted = better_than(ranking, openings.get(Applicant(index))) else return false
    for opening in wanted { admirers[Int(opening)].push(Applicant(index)) }
  }

  for index, ranking in rankings.managers {
    wanted = better_than(ranking, holders.get(Opening(index))) else return false
    willing = Set.of(admirers[index])
    if wanted.any(applicant => willing.has(applicant)) { return false }
  }

  true
}

// Returns none if the current choice isn't on the ranking.
fn better_than<T: Plain + Equal>(ranking: [T], current: T?) -> [T]? {
  held = current else return ranking
  ranking[..try ranking.find(held)]
}

pub type Outcome = honored | never_stable | conflict

// Panics unless the package gives the same plan, or refuses for a true reason.
pub fn check_request(rankings: Rankings, plans: StablePlans, request: [Placement]) -> Outcome {
  plan = plans.plan_with(request) catch refusal {
    match refusal {
      :never_stable(one) => {
        check_blame(rankings, request, [one])
        return :never_stable
      }
      :conflict(one, other) => {
        check_blame(rankings, request, [one, other])
        if [one, other].any(alone => plan_with(rankings, [alone]) is none) {
          panic("a placement that's never stable was called a conflict")
        }

        return :conflict
      }
    }
  }

  if plan_with(rankings, request) != plan.placements() { panic("a direct search disagrees") }
  :honored
}

fn check_blame(rankings: Rankings, request: [Placement], blamed: [Placement]) {
  if not blamed.all(one => request.has(one)) { panic("a refusal names what wasn't asked for") }
  if plan_with(rankings, blamed) is not none { panic("a stable plan has what was refused") }
}

// Draws from the rankings, so that it can ask for a stable placement that the package has missed.
// Each applicant is ranked between their opening's holders in the two extreme plans.
pub fn doubtful_placements(rankings: Rankings) -> List<Placement> {
  turned = Rankings {
    applicants: rankings.managers.map(ranking => ranking.map(id => Opening(u32(id)))),
    managers: rankings.applicants.map(ranking => ranking.map(id => Applicant(u32(id)))),
  }

  worst = plan_with(rankings, []) else panic("some plan is stable")
  best = plan_with(turned, []) else panic("some plan is stable")
  favorites = Map.of(best, held => (u32(held.applicant), Applicant(u32(held.opening))))
  var placements = List<Placement>()
  for Placement { applicant: last, opening } in worst {
    ranking = rankings.managers[Int(opening)]
    start = ranking.find(favorites[u32(opening)]) else panic("a holder is ranked")
    end = ranking.find(last) else panic("a holder is ranked")
    if start == end { continue }
    for applicant in ranking[start..end + 1] { placements.push(Placement { applicant, opening }) }
  }

  placements
}
