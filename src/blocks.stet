// How plants and helpers are numbered, and how plants are grouped into blocks and pairs into tiles.

// Plants are numbered from 0 in the order of the input.
pub type Plant = Size

// A plant that's compared is given a place, and each block is a run of places. Both count from 0.
pub type Place = Size
pub type Block = Size
pub type Count = Int where it >= 1

// Helpers are numbered from 0. A process that replaces another takes over its number.
pub type HelperId = Size

// How many blocks a helper may hold. With fewer than two, it couldn't compare different blocks.
pub type BlockLimit = Int where it >= 2

// The unit of work: every pair with one plant in each of two blocks, or with both in one.
pub data Tile { low: Block, high: Block } where low <= high

pub fn Tile.needs(self, block: Block) -> Bool { block == @low or block == @high }

pub fn Tile.block_count(self) -> Size {
  if @low == @high { 1 } else { 2 }
}

pub fn all_tiles(block_count: Size) -> List<Tile> {
  claim every tile: Tile {
    if tile.high < block_count { result.has(tile) }
  }

  var tiles = List<Tile>()
  for low in 0..block_count {
    invariant every tile: Tile {
      if tile.low < low and tile.high < block_count { tiles.has(tile) }
    }

    for high in low..block_count { tiles.push(Tile { low, high }) }
  }

  tiles
}

// How many pairs come before those of this row, which is a plant of the tile's low block.
pub spec fn Tile.pairs_before(self, row: Int, column_count: Int) -> Int {
  row * column_count - if @low == @high { row * (row + 1) / 2 } else { 0 }
}

// Where a helper's answer has the pair of the low block's plant `row` and the high one's `column`.
pub spec fn Tile.position(self, row: Int, column: Int, column_count: Int) -> Int {
  @pairs_before(row, column_count) + if @low == @high { column - row - 1 } else { column }
}

// `plant_count` counts only the plants that have places.
pub data Layout { plant_count: Size, block_size: Count }

pub fn Layout.block_count(self) -> Size { @plant_count.ceil_div(@block_size) }

pub fn Layout.first_place(self, block: Block) -> Place { block * @block_size }

// The last block may be smaller than the others.
pub fn Layout.size_of(self, block: Block) -> Count {
  // A block has just the plants whose places fall in it.
  claim every row: Size {
    (row < result) == (row < @block_size and block * @block_size + row < @plant_count)
  }

  min(@block_size, @plant_count - @first_place(block))
}

pub fn Layout.pair_count(self, tile: Tile) -> Int {
  claim result == tile.pairs_before(@size_of(tile.low), @size_of(tile.high))

  rows = @size_of(tile.low)
  if tile.low == tile.high { rows * (rows - 1) / 2 } else { rows * @size_of(tile.high) }
}

pub fn Layout.tile_of(self, first: Place, second: Place) -> Tile {
  require first < second < @plant_count

  // No pair falls outside the tiles that are scheduled.
  claim result.high < @block_count()

  // Each plant is among those that are sent as its block.
  claim 0 <= first - @first_place(result.low) < @size_of(result.low)
  claim 0 <= second - @first_place(result.high) < @size_of(result.high)

  Tile { low: first / @block_size, high: second / @block_size }
}

// Returns where a pair comes in its tile's answer, which is ordered by first plant, then by second.
pub fn Layout.position_in_tile(self, first: Place, second: Place) -> Int {
  spec own = @tile_of(first, second)
  claim result == own.position(
    first - @first_place(own.low),
    second - @first_place(own.high),
    @size_of(own.high),
  )

  tile = @tile_of(first, second)
  (row, column) = (first % @block_size, second % @block_size)
  position = row * @size_of(tile.high) + column

  // Within one block, each row leaves out the columns up to and including its own.
  if tile.low == tile.high { position - (row + 1) * (row + 2) / 2 } else { position }
}

test "each pair has a position of its own, and together they fill each tile" {
  layout = Layout { plant_count: each(0..12), block_size: each(1..6) }
  var filled = Map<Tile, Int>()
  for first in 0..layout.plant_count {
    for second in first + 1..layout.plant_count {
      edit count = filled.get_or_insert(layout.tile_of(first, second), 0)
      expect layout.position_in_tile(first, second) == count
      count += 1
    }
  }

  for tile, count in filled { expect layout.pair_count(tile) == count }
}
