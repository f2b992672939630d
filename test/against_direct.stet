// Compares the built package's plans and refusals with a search that uses no rotations.
import hiring { Placement, StablePlans }
import random
import ../tests/direct { Outcome }
import ../tests/samples { Rankings }

fn main() {
  var rng = random.new(1), mixed = samples.opposed(edit rng, 300, 300, taste: 0.1)
  for seed in 0..40 { mixed.add_market(samples.medium(seed)) }
  for rankings in [
    samples.chain(edit rng, 20_000),
    samples.shuffled(edit rng, 600, 600),
    samples.opposed(edit rng, 400, 400, taste: 0.1),
    mixed.renumbered(edit rng),
  ] {
    if grow_request(edit rng, rankings, 80).size < Outcome.all.size {
      panic("some kind of answer wasn't tried")
    }
  }

  for seed in 0..1000 { _ = grow_request(edit rng, samples.medium(seed), 20) }
}

// Keeps each placement that's honored, so that fewer and fewer plans are left for the next.
fn grow_request(edit rng: random.Rng, rankings: Rankings, turns: Int) -> Set<Outcome> {
  plans = StablePlans.new(rankings.applicants, rankings.managers)
  doubtful = direct.doubtful_placements(rankings)
  var request = List<Placement>(), outcomes = Set<Outcome>()
  for _ in 0..turns {
    request.push(rng.choice(doubtful) else break)
    outcome = direct.check_request(rankings, plans, request)
    if outcome != :honored { request.pop() }
    outcomes.add(outcome)
  }

  outcomes
}
