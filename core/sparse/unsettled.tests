test "an opening is unsettled just if its path never ends" (targets: List<u8>) {
  count = targets.size
  next = targets.map(target => {
    if target % (count + 1) == count { nowhere } else { Opening(target % (count + 1)) }
  })

  endless = List.filled_by(count, opening => u32(opening)).filter(first => {
    var opening = Opening(first)
    for _ in 0..count { opening = next.get(Int(opening)) else nowhere }
    opening != nowhere
  })

  expect unsettled_openings(next) == endless
}
