// Compares the built package with its plain version, on rankings large enough to use every core.
import random
import ../tests/compare { compare_with_plain }
import ../tests/samples { Rankings }

fn main() {
  var rng = random.new(1)
  compare_variants(edit rng, samples.chain(edit rng, 70_000))
  compare_variants(edit rng, samples.circles(40_000, 2))
  compare_variants(edit rng, samples.stores(edit rng, 70_000, 4, 4, samples.hashed_store))
  compare_variants(edit rng, samples.shuffled(edit rng, 1100, 1100))
  compare_variants(edit rng, samples.opposed(edit rng, 501, 501))
  compare_variants(edit rng, samples.opposed(edit rng, 700, 699, taste: 0.1))
  compare_variants(edit rng, samples.tangled(256))

  // These are on either side of the most that fit in 16 bits.
  for many in [65_534, 65_535, 70_000] {
    compare_variants(edit rng, samples.shuffled(edit rng, many, 3))
    compare_variants(edit rng, samples.shuffled(edit rng, 3, many))
  }

  var mixed = samples.opposed(edit rng, 400, 400, taste: 0.1)
  for seed in 0..200 { mixed.add_market(samples.medium(seed)) }
  compare_variants(edit rng, mixed)
  for seed in 0..2000 { compare_with_plain(edit rng, samples.medium(seed)) }
}

// Tries the rankings as they are, renumbered, and with more and more faults.
fn compare_variants(edit rng: random.Rng, take rankings: Rankings) {
  compare_with_plain(edit rng, rankings)
  compare_with_plain(edit rng, rankings.renumbered(edit rng))
  for _ in 0..3 {
    rankings.spoil(edit rng)
    compare_with_plain(edit rng, rankings)
  }
}
