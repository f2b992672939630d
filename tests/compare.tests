test "every answer is the plain version's, on small rankings" (seed: Int) {
  var rng = random.stream(seed, 1)
  compare_with_plain(edit rng, samples.small(seed))
}

test "every answer is the plain version's, on medium rankings" (seed: Int) {
  var rng = random.stream(seed, 1)
  compare_with_plain(edit rng, samples.medium(seed))
}

test "bad rankings get the plain version's error, however many faults they have" (seed: Int) {
  var rng = random.stream(seed, 1), rankings = samples.medium(seed)
  for _ in 0..rng.between(1, 3) { rankings.spoil(edit rng) }
  compare_with_plain(edit rng, rankings)
}
