// The order of the work, which decides how often blocks have to be loaded.
//
// A helper that can hold c blocks keeps a band of c - 1 of them in place, and passes each later
// block through the one slot that's left. Each such load then allows c - 1 comparisons, which is
// the most that any load can.
import ./blocks { Block, BlockLimit, Tile }

// Tiles for one helper to compare in turn. The next one is last, so that taking it is cheap.
pub type Route = List<Tile>

pub spec fn covers(routes: [Route], tile: Tile) -> Bool {
  any route in routes { route.has(tile) }
}

// Returns a route for each band that has any of these tiles. The first band's is last, as it tends
// to be the longest, and so should be started first.
pub fn plan(tiles: [Tile], limit: BlockLimit) -> List<Route> {
  claim every tile in tiles { covers(result, tile) }

  width = limit - 1
  ordered = tiles.sorted_by(tile => sort_key(tile, width))
  var routes = List<Route>()
  for done, tile in ordered {
    invariant every earlier in ordered[..done] { covers(routes, earlier) }

    if done == 0 or ordered[done - 1].low / width != tile.low / width { routes.push([]) }
    routes[routes.size - 1].push(tile)
  }

  routes
}

// A route begins with the tiles inside its band. It then goes from the last block back toward the
// band, so that it ends on a block that the next band needs. The highest key is compared first.
fn sort_key(tile: Tile, width: Int) -> (Int, Bool, Int, Int) {
  band = tile.low / width
  is_inside = tile.high / width == band
  (-band, is_inside, if is_inside { -tile.high } else { tile.high }, -tile.low)
}

// Returns the most blocks that a route keeps in place for any one that passes them.
pub fn band_size(tiles: [Tile], limit: BlockLimit) -> Size {
  var heights = Map<Block, Int>()
  for tile in tiles { heights.increment(tile.high) }
  min(limit - 1, heights.values().max() else 0)
}

// Returns how many loads the plan takes, if each route loads each of its blocks once.
pub fn load_count(tiles: [Tile], limit: BlockLimit) -> Size {
  var loads = Set<(Int, Block)>()
  for tile in tiles {
    band = tile.low / (limit - 1)
    loads.extend([(band, tile.low), (band, tile.high)])
  }

  loads.size
}

// Returns the block that the route needs last, or never. This is Belady's rule, which leads to the
// fewest loads for a given route.
pub fn needed_last(take candidates: List<Block>, route: Route) -> Block {
  require not candidates.is_empty()

  for tile in reverse route {
    for block in [tile.low, tile.high] {
      if candidates.size == 1 { return candidates[0] }
      if candidates.find(block) is some(at) { _ = candidates.remove(at) }
    }
  }

  candidates[0]
}

// Both halves of a route need its band, so a split costs up to `band_size` extra loads. It pays
// only if it moves at least that many comparisons to a helper that would be idle.
pub fn is_worth_splitting(route: Route, band_size: Size) -> Bool { route.size / 2 >= band_size }

test "every tile is in exactly one route" {
  block_count = each(0..12)
  tiles = plan(blocks.all_tiles(block_count), each(2..6)).flat_map(route => route)
  expect tiles.all(tile => tile.high < block_count)
  expect tiles.size == block_count * (block_count + 1) / 2 and Set.of(tiles).size == tiles.size
}

test "only the given tiles are planned, and a band with none has no route" {
  tiles = [(0, 1), (0, 7), (1, 7), (1, 5), (4, 6)].map(((low, high)) => Tile { low, high })
  expect plan(tiles, 3).map(route => route.reversed().map(tile => (tile.low, tile.high)))
    == [[(4, 6)], [(0, 1), (0, 7), (1, 7), (1, 5)]]
  expect band_size(tiles, 2) == 1 and band_size(tiles, 100) == 2
  expect load_count(tiles, 3) == 6
}

test "the block to drop is the one that's needed last, or never" {
  route: Route = [Tile { low: 1, high: 9 }, Tile { low: 2, high: 3 }]
  expect needed_last([2, 1, 3], route) == 1
  expect needed_last([1, 2, 7], route) == 7
}
