// Checks and times requests that name the openings to favor, at sizes where plans can't be listed.
// An argument multiplies the number of people.
import hiring { Applicant, Opening, SeatedPlans, StablePlans }
import ../tests/samples { Rankings }
import ../tests/scripts { scale_from_args, timed }

// Each request takes a small part of this, and would take minutes if it walked the graph, or an
// opening's hires, once for each name.
const time_limit = 5s

fn main() {
  scale = scale_from_args()
  favor_towns(100_000 * scale)
  favor_rungs(200_000 * scale)
  favor_team(100_000 * scale)
}

// Each town has two openings, whose applicants swap if either manager is favored.
fn favor_towns(count: Size) {
  rankings = samples.circles(count, 2)
  all = List.filled_by(2 * count, o => Opening(o))
  try_names("one town", rankings, [0, 1], o => if o < 2 { o ^ 1 } else { o })
  try_names("every town", rankings, all, o => o ^ 1)

  even_towns = all.filter(o => Int(o) / 2 % 2 == 0)
  try_names("even towns", rankings, even_towns, o => if o / 2 % 2 == 0 { o ^ 1 } else { o })
}

// Favoring a rung takes applicant 0 past it, which moves everyone before it, and nobody after.
fn favor_rungs(size: Size) {
  rankings = samples.ladder(size)
  middle = size / 2
  try_names("one rung", rankings, [Opening(middle - 1)], o => holder_of_rung(o, middle))

  all = List.filled_by(size, o => Opening(o))
  try_names("every rung", rankings, all, o => holder_of_rung(o, size - 1))
}

fn holder_of_rung(rung: Int, reached: Int) -> Int {
  if rung < reached { rung + 1 } else if rung == reached { 0 } else { rung }
}

// Asks without seats, and with one seat each.
fn try_names(name: Str, rankings: Rankings, named: [Opening], holder_of: fn(Int) -> Int) {
  single = StablePlans.new(rankings.applicants, rankings.managers)
  seated = SeatedPlans.new(rankings.applicants, rankings.managers, rankings.seats())
  plan = timed(name, time_limit, () => single.plan_favoring(named, []))
  seated_plan = timed("{name}, with seats", time_limit, () => seated.plan_favoring(named, []))
  for index in 0..single.opening_count {
    (opening, holder) = (Opening(index), Applicant(holder_of(index)))
    if plan.applicant_in(opening) != holder or seated_plan.hires(opening) != [holder] {
      panic("opening {index} has the wrong hire")
    }
  }
}

// Favoring either manager swaps both whole teams.
fn favor_team(size: Size) {
  everyone = List.filled_by(2 * size, a => Applicant(a))
  rankings = samples.two_teams(size)
  plans = SeatedPlans.new(rankings.applicants, rankings.managers, rankings.seats())
  named = List<Opening>.filled(size, 0)
  plan = timed("one team, named over and over", time_limit, () => plans.plan_favoring(named, []))
  if plan.hires(0) != everyone[size..] or plan.hires(1) != everyone[..size] {
    panic("the teams didn't swap")
  }
}
