// The tiles that no helper has started, and how they move from one helper to another.
import ./blocks { BlockLimit, Count, HelperId, Tile }
import ./routes { Route }

// The first `helper_count` routes are the helpers' own, and the rest are unclaimed.
pub type Backlog { helper_count: Count, band_size: Size, routes: List<Route> }

pub spec fn Backlog.has(self, tile: Tile) -> Bool { routes.covers(@routes, tile) }

pub fn Backlog.new(tiles: [Tile], helper_count: Count, limit: BlockLimit) -> Backlog {
  claim every tile in tiles { result.has(tile) }

  Backlog {
    helper_count,
    band_size: routes.band_size(tiles, limit),
    routes: List.filled(helper_count, List<Tile>()) + routes.plan(tiles, limit),
  }
}

pub fn Backlog.is_empty(self) -> Bool {
  claim if result {
    every tile: Tile { not @has(tile) }
  }

  @routes.all(route => route.is_empty())
}

pub fn Backlog.tiles(self) -> List<Tile> { @routes.flat_map(route => route) }

pub fn Backlog.route_of(self, helper: HelperId) -> read Route { @routes[helper] }

// Returns the tile that `next` would give this helper, if that would come from an unclaimed route.
pub fn Backlog.next_unclaimed(self, helper: HelperId) -> Tile? {
  if not @routes[helper].is_empty() { return none }
  (try @routes[@helper_count..].last()).last()
}

// Removes and returns the helper's next tile. When its route has ended, it gets an unclaimed one,
// or else part of another helper's. `is_slow` has an item for each helper.
pub fn Backlog.next(edit self, helper: HelperId, is_slow: [Bool]) -> Tile? {
  require helper < @helper_count
  claim every tile: Tile {
    if (old self).has(tile) { @has(tile) or result == tile }
  }

  if @routes[helper].is_empty() {
    if @routes.size > @helper_count {
      _ = @routes.swap_remove(helper)  // The last unclaimed route takes the empty one's place.
    } else if @choose_donor(is_slow) is some(donor) {
      @split(donor, helper)
    }
  }

  @routes[helper].pop()
}

// A slow helper gives up work however little it has left, even though that costs loads.
fn Backlog.choose_donor(self, is_slow: [Bool]) -> HelperId? {
  List
    .filled_by(@helper_count, helper => helper)
    .filter(helper => is_slow[helper] or routes.is_worth_splitting(@routes[helper], @band_size))
    .max_by(helper => @routes[helper].size)
}

// The donor keeps the half that it would do first, which needs the blocks that it holds now.
fn Backlog.split(edit self, donor: HelperId, receiver: HelperId) {
  claim every tile: Tile {
    if (old self).has(tile) { @has(tile) }
  }

  var later = replace(edit @routes[donor], [])
  @routes[donor] = later.split_off(later.size.ceil_div(2))
  @routes[receiver].append(later)
}

// Takes a tile out of its turn.
pub fn Backlog.remove(edit self, tile: Tile) {
  claim every other: Tile {
    if (old self).has(other) and other != tile { @has(other) }
  }

  at = @routes.find_where(route => route.has(tile)) else panic("the tile is waiting")
  @routes[at].retain(other => other != tile)

  // A helper that claimed an empty route would find nothing to do.
  if at >= @helper_count and @routes[at].is_empty() { _ = @routes.remove(at) }
}

// Makes `tile` the helper's next one again.
pub fn Backlog.put_back(edit self, helper: HelperId, tile: Tile) {
  claim every other: Tile {
    if (old self).has(other) or other == tile { @has(other) }
  }

  @routes[helper].push(tile)
}

// Hands the helper's whole route to whichever helper next needs one.
pub fn Backlog.release(edit self, helper: HelperId) {
  claim every tile: Tile {
    if (old self).has(tile) { @has(tile) }
  }

  route = replace(edit @routes[helper], [])
  if not route.is_empty() { @routes.push(route) }
}

pub fn Backlog.take_all(edit self) -> List<Tile> {
  claim every tile: Tile {
    if (old self).has(tile) { result.has(tile) }
  }

  replace(edit @routes, List.filled(@helper_count, List<Tile>())).flat_map(route => route)
}
