import random
import /tests/samples
import ../dense/dense

test "rounds find the table's starting plan, however the openings are split" (seed: Int) {
  var rng = random.new(seed)
  drawn = match rng.below(3) {
    0 => samples.chain(edit rng, 400)
    1 => samples.short_lists(edit rng, 700, 4)
    else => samples.shuffled(edit rng, 600, 5)
  }

  (expected, _) = dense.market_of(drawn.applicants, drawn.managers)
  region_size = u32(rng.between(1, drawn.managers.size))
  hires = propose_in_rounds(drawn.applicants, Ranks.new(drawn.managers), region_size)
  expect hires.map(hire => Holder { applicant: hire.applicant, rank: hire.rank })
    == expected.holders
}
