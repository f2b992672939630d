import random

// With a stride, the graph is several graphs interleaved, whose closures have too many runs to
// keep.
fn any_graph(edit rng: random.Rng) -> Rows<Rotation> {
  (density, span, stride) = (rng.float(), rng.between(1, 60), rng.between(1, 3))
  var edges = Rows<Rotation>.new()
  for node in 0..rng.between(1, 300) {
    for distance in 1..=min(span, node / stride) {
      if rng.chance(density) { edges.push(Rotation(node - distance * stride)) }
    }

    edges.end_row()
  }

  edges
}

test "a walk finds everything that its edges lead to, and nothing else" (seed: Int) {
  var rng = random.new(seed)
  edges = any_graph(edit rng)
  order = Order.new(BatchedRows.of(edges))
  count = edges.count()

  // With many seeds, the walk may have to stop using closures partway.
  seeds = List.filled_by(rng.below(each(4, 100)), _ => Rotation(rng.below(count)))
  var needed = List.filled_by(count, node => seeds.has(Rotation(node)))
  var barred = copy needed
  for node in reverse 0..count {
    if needed[node] {
      for next in edges.row(node) { needed[Int(next)] = true }
    }
  }

  for node in 0..count {
    if edges.row(node).any(next => barred[Int(next)]) { barred[node] = true }
  }

  (least, most) = (order.least_with(seeds), order.most_without(seeds))
  expect List.filled_by(count, node => least.has(Rotation(node))) == needed
  expect List.filled_by(count, node => not most.has(Rotation(node))) == barred
}
