// Compares the answers for openings with seats to a list of all the stable plans.
import random
import ./either_kind { Plans }
import ./model_checks
import ./samples

fn sample(seed: Int) -> Plans { Plans.seated(samples.small_with_seats(seed)) }

test "the starting plan is stable, and the best for every applicant" (seed: Int) {
  model_checks.expect_best_start(sample(seed))
}

test "the rotations lead through stable plans, and meet every stable placement" (seed: Int) {
  model_checks.expect_rotations_meet_all(sample(seed))
}

test "the graph holds every stable plan once, and no other plan" (seed: Int) {
  model_checks.expect_exact_graph(sample(seed))
}

test "an opening's candidates are those who have a seat there in some stable plan" (seed: Int) {
  model_checks.expect_exact_candidates(sample(seed))
}

test "a request gets the answers of the plans that have it, or a true refusal" (seed: Int) {
  model_checks.expect_right_answers(sample(seed), seed)
}

test "named openings get their managers' favorites, and others change only if they must" (
  seed: Int,
) {
  model_checks.expect_right_favoring(sample(seed), seed)
}

fn error_of<T: Owned, E: Shown>(build: fn() -> T fails E) -> Text? {
  _ = build() catch error { return "{error}" }
  none
}

test "a fault in a list gets the same error as it does without seats" (seed: Int) {
  var rankings = samples.small_with_seats(seed), rng = random.stream(seed, 1)
  for _ in 0..rng.between(1, 3) { rankings.spoil(edit rng) }
  expected = error_of(() => Plans.single(rankings))
  expect error_of(() => Plans.seated(rankings)) == expected
}
