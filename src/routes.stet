// The order of the work, which decides how often blocks have to be loaded.
//
// A helper that can hold c blocks keeps a band of c - 1 of them in place, and passes each later
// block through the one slot that's left. Each such load then allows c - 1 comparisons, which is
// the most that any load can.
import ./blocks { Block, BlockLimit, Tile }

// Tiles for one helper to compare in turn. The next one is last, so that taking it is cheap.
pub type Route = List<Tile>

pub spec fn covers(routes: [Route], tile: Tile) -> Bool {
  any route in routes { route.has(tile) }
}

// Returns a route for each band. The longest is last, as it should be started first.
pub fn plan(block_count: Size, limit: BlockLimit) -> List<Route> {
  claim every tile: Tile {
    if tile.high < block_count { covers(result, tile) }
  }

  var routes = List<Route>(), first = 0
  while first < block_count {
    invariant every tile: Tile {
      if tile.low < first and tile.high < block_count { covers(routes, tile) }
    }

    end = min(first + limit - 1, block_count)
    routes.push(band_route(first, end, block_count))
    first = end
  }

  routes.reverse()
  routes
}

// A route begins with the tiles inside its band. It then goes from the last block back toward the
// band, so that it ends on a block that the next band needs.
fn band_route(first: Block, end: Block, block_count: Size) -> Route {
  claim every tile: Tile {
    if first <= tile.low < end and tile.high < block_count { result.has(tile) }
  }

  var route = List<Tile>()
  for high in end..block_count { add_column(edit route, first, end, high) }

  for high in reverse first..end {
    invariant every tile: Tile {
      if first <= tile.low < end and high <= tile.high < block_count { route.has(tile) }
    }

    add_column(edit route, first, high + 1, high)
  }

  route
}

// Adds the tiles that pair `high` with each block from `first` up to `end`.
fn add_column(edit route: Route, first: Block, end: Block, high: Block) {
  claim every tile: Tile {
    if (old route).has(tile) or (first <= tile.low < end and tile.high == high) { route.has(tile) }
  }

  for low in reverse first..end { route.push(Tile { low, high }) }
}

// Returns the block that the route needs last, or never. This is Belady's rule, which leads to the
// fewest loads for a given route.
pub fn needed_last(take candidates: List<Block>, route: Route) -> Block {
  require not candidates.is_empty()

  for tile in reverse route {
    for block in [tile.low, tile.high] {
      if candidates.size == 1 { return candidates[0] }
      if candidates.find(block) is some(at) { _ = candidates.remove(at) }
    }
  }

  candidates[0]
}

// Both halves of a route need its band, so a split costs up to `band_size` extra loads. It pays
// only if it moves at least that many comparisons to a helper that would be idle.
pub fn is_worth_splitting(route: Route, band_size: Size) -> Bool { route.size / 2 >= band_size }

test "every tile is in exactly one route" {
  block_count = each(0..12)
  tiles = plan(block_count, each(2..6)).flat_map(route => route)
  expect tiles.all(tile => tile.high < block_count)
  expect tiles.size == block_count * (block_count + 1) / 2 and Set.of(tiles).size == tiles.size
}

test "the block to drop is the one that's needed last, or never" {
  route: Route = [Tile { low: 1, high: 9 }, Tile { low: 2, high: 3 }]
  expect needed_last([2, 1, 3], route) == 1
  expect needed_last([1, 2, 7], route) == 7
}
