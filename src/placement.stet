// Which plants go in which blocks, and which tiles that leaves to compare.
import ./blocks { Block, BlockLimit, Count, Layout, Place, Plant, Tile }
import ./eligibility { Eligibility, Group }
import ./routes

pub type Placement {
  pub readonly layout: Layout,
  pub readonly order: List<Plant>,    // The plant in each place.
  pub readonly places: List<Place?>,  // Each plant's place, if it has one.
}

// Whether one of the two plants is in each of the tile's blocks.
pub spec fn Placement.is_in(self, tile: Tile, first: Plant, second: Plant) -> Bool {
  (some(some(a)), some(some(b))) = (@places.get(first), @places.get(second)) else return false
  tile.low == min(a, b) / @layout.block_size and tile.high == max(a, b) / @layout.block_size
}

// A route keeps the early blocks in place and passes the later ones by. So the plants with the most
// mates come first, and each group stays together, wherever its plants are in the input.
pub fn Placement.new(pairs: Eligibility, block_size: Count, limit: BlockLimit) -> Placement {
  order = List
    .filled_by(pairs.parents.size, plant => Plant(plant))
    .filter(plant => not pairs.is_restricted or pairs.is_in_a_pair(plant))
    .sorted_by(plant => (-pairs.mates_of(plant).size, pairs.groups[plant]))
  var best = Placement.in_order(order, pairs.parents.size, block_size)

  // A group that's cut by the end of a band may need its mates loaded twice, where once would do.
  for group in order.chunks_by(plant => pairs.groups[plant]) {
    moved = best.at_next_band(best.place_of(group[0]), limit) else continue
    if moved.load_count(pairs, limit) < best.load_count(pairs, limit) { best = moved }
  }

  best
}

// Moves the plants from `start` on to the beginning of a band. The last plants fill the gap, so the
// blocks stay full. Returns none if they begin a band already, or there's no later one.
fn Placement.at_next_band(self, start: Place, limit: BlockLimit) -> Placement? {
  gap = (-start).floor_mod(try (limit - 1).checked_mul(@layout.block_size))
  end = @order.size - gap
  if gap == 0 or end <= start { return none }
  order = @order[..start] + @order[end..] + @order[start..end]
  Placement.in_order(order, @places.size, @layout.block_size)
}

fn Placement.load_count(self, pairs: Eligibility, limit: BlockLimit) -> Size {
  routes.load_count(@tiles(pairs), limit)
}

fn Placement.in_order(take order: List<Plant>, plant_count: Size, block_size: Count) -> Placement {
  var places: List<Place?> = List.filled(plant_count, none)
  for place, plant in order { places[plant] = place }
  Placement { layout: Layout { plant_count: order.size, block_size }, order, places }
}

pub fn Placement.place_of(self, plant: Plant) -> Place {
  @places[plant] else panic("each plant of an eligible pair has a place")
}

pub fn Placement.block_of(self, plant: Plant) -> Block { @place_of(plant) / @layout.block_size }

pub fn Placement.plants_in(self, block: Block) -> [Plant] {
  start = @layout.first_place(block)
  @order[start..start + @layout.size_of(block)]
}

// Returns the tiles that have an eligible pair, or all of them in a run on all pairs.
pub fn Placement.tiles(self, pairs: Eligibility) -> List<Tile> {
  if not pairs.is_restricted { return blocks.all_tiles(@layout.block_count()) }

  var tiles = List<Tile>()
  for low in 0..@layout.block_count() {
    for high in @blocks_to_meet(low, pairs) {
      if high >= low { tiles.push(Tile { low, high }) }
    }
  }

  tiles
}

// Returns the blocks that have a mate for any of this one's plants.
fn Placement.blocks_to_meet(self, block: Block, pairs: Eligibility) -> Set<Block> {
  var found = Set<Block>(), seen = Set<Group>()
  for plant in @plants_in(block) {
    if not seen.add(pairs.groups[plant]) { continue }  // Its mates would add nothing.
    for mate in pairs.mates_of(plant) {
      if mate != plant { found.add(@block_of(mate)) }
    }
  }

  found
}
