// A sequence that's searched and changed in the middle. It's kept in short blocks, so that a change
// doesn't move all that comes after it. std's SortedMap won't do, since the items have no keys.

const block_size = 32

// No block is empty, unless it's the only one.
pub type Column<Item: Plain> { blocks: List<List<Item>> }

// Some items that are next to each other, or a gap between two. It's good until the next change.
pub type Run { block: Int, start: Int, end: Int }

pub fn Column.new() -> Column<Item> { Column { blocks: [[]] } }

// Finds the items for which `side` is 0. It has to be positive for all the items below those, and
// negative for all that are above.
pub fn Column.find(edit self, side: fn(Item) -> Int) -> Run {
  block = @blocks[..@blocks.size - 1].partition_point(items => side(items[items.size - 1]) > 0)
  start = @blocks[block].partition_point(item => side(item) > 0)
  var end = start
  loop {
    if end == @blocks[block].size {
      if block + 1 == @blocks.size { break }
      next = @blocks.remove(block + 1)
      @blocks[block].append(next)
    }

    if side(@blocks[block][end]) != 0 { break }
    end += 1
  }

  Run { block, start, end }
}

pub fn Column.items(self, run: Run) -> [Item] { @blocks[run.block][run.start..run.end] }

pub fn Column.below(self, run: Run) -> Item? {
  if run.start > 0 { return @blocks[run.block][run.start - 1] }
  if run.block > 0 { @blocks[run.block - 1].last() } else { none }
}

// A run only reaches the end of the last block, since `find` joins any other to the next.
pub fn Column.above(self, run: Run) -> Item? { @blocks[run.block].get(run.end) }

pub fn Column.replace(edit self, run: Run, items: [Item]) {
  edit block = @blocks[run.block]
  if items.size == run.end - run.start {
    for index, item in items { block[run.start + index] = item }
  } else {
    block.replace_range(run.start, run.end, copy items)
  }

  if block.size > 2 * block_size {
    pieces = block.chunks(block_size).map(piece => copy piece)
    @blocks.replace_range(run.block, run.block + 1, pieces)
  } else if block.is_empty() and @blocks.size > 1 {
    @blocks.remove(run.block)
  }
}
