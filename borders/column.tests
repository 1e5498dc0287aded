import random

test "a column acts as a plain list does, however it grows and shrinks" (seed: u64) {
  var rng = random.new(seed), column = Column<Int>.new(), model = List<Int>()
  for _ in 0..60 {
    low = rng.between(-50, 600)
    high = low + [0, 1, 5, 100, 600][rng.below(5)]
    (below, above) = (model.filter(item => item < low), model.filter(item => item >= high))

    run = column.find(item => if item < low { 1 } else if item < high { 0 } else { -1 })
    expect column.items(run) == model[below.size..model.size - above.size]
    expect column.below(run) == below.last() and column.above(run) == above.first()

    share = [0.0, 0.1, 1.0][rng.below(3)]
    items = List.filled_by(high - low, index => low + index).filter(_ => rng.chance(share))
    column.replace(run, items)
    model = below + items + above
    expect column.blocks.join([]) == model
    expect column.blocks.all(block => block.size <= 2 * block_size)
  }
}
