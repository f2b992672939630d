import random
import /tests/samples
import ../dense/dense

test "rounds find the table's starting plan, however the openings are split" (seed: Int) {
  var rng = random.new(seed)
  drawn = match rng.below(3) {
    0 => samples.chain(edit rng, 400)
    1 => samples.short_lists(edit rng, 700, 4)
    else => samples.shuffled(edit rng, 600, 5)
  }

  (expected, _) = dense.market_of(drawn.applicants, drawn.managers)
  region_size = u32(rng.between(1, drawn.managers.size))
  hires = propose_in_rounds(drawn.applicants, Ranks.new(drawn.managers), region_size)
  expect hires.map(hire => Holder { applicant: hire.applicant, rank: hire.rank })
    == expected.holders
}

test "an opening is unsettled just if its path never ends" (targets: List<u8>) {
  count = targets.size
  next = targets.map(target => {
    if target % (count + 1) == count { nowhere } else { Opening(target % (count + 1)) }
  })

  endless = List.filled_by(count, opening => u32(opening)).filter(first => {
    var opening = Opening(first)
    for _ in 0..count { opening = next.get(Int(opening)) else nowhere }
    opening != nowhere
  })

  expect unsettled_openings(next) == endless
}
