// Which plants go in which blocks, and which tiles that leaves to compare.
part proofs/placement

import ./blocks { Block, BlockLimit, Count, Layout, Place, Plant, Tile }
import ./eligibility { Eligibility }
import ./routes

pub type Placement {
  pub readonly layout: Layout,
  pub readonly order: List<Plant>,    // The plant in each place.
  pub readonly places: List<Place?>,  // Each plant's place, if it has one.
}
  // A plant's scores are looked for in the place that it's sent in.
  claim @layout.plant_count == @order.size
  claim every plant, found in @places {
    if found is some(place) { @order.get(place) == plant }
  }

  // No plant has two places, so the blocks are as few as can hold these plants.
  claim every place, plant in @order { @places.get(plant) is some(some(own)) and own == place }

// Whether the blocks have just the plants that have to be compared.
pub spec fn Placement.is_for(self, pairs: Eligibility) -> Bool {
  every plant: Plant { @order.has(plant) == pairs.is_compared(plant) }
}

// The plant's block, or -1 if it isn't in any.
pub spec fn Placement.block_at(self, plant: Int) -> Int {
  if @places.get(plant) is some(some(place)) { place / @layout.block_size } else { -1 }
}

// The tile that has this pair, if both plants are in blocks.
pub spec fn Placement.tile_at(self, first: Plant, second: Plant) -> Tile? {
  (a, b) = (@block_at(first), @block_at(second))
  if a < 0 or b < 0 {
    none
  } else if a <= b {
    Tile { low: a, high: b }
  } else {
    Tile { low: b, high: a }
  }
}

// Whether some eligible pair has a plant in each of these blocks.
spec fn Placement.have_a_pair(self, pairs: Eligibility, block: Int, other: Int) -> Bool {
  any first in @order {
    @block_at(first) == block and any second in @order {
      @block_at(second) == other and pairs.is_eligible(first, second)
    }
  }
}

// A route keeps the early blocks in place and passes the later ones by. So the plants with the most
// mates come first, and each group stays together, wherever its plants are in the input.
pub fn Placement.new(pairs: Eligibility, block_size: Count, limit: BlockLimit) -> Placement {
  claim result.is_for(pairs) and result.layout.block_size == block_size

  order = List
    .filled_by(pairs.parents.size, plant => Plant(plant))
    .filter(plant => not pairs.is_restricted or pairs.is_in_a_pair(plant))
    .sorted_by(plant => (-pairs.mates_of(plant).size, pairs.groups[plant]))
  var best = Placement.in_order(order, pairs.parents.size, block_size)

  // A group that's cut by the end of a band may need its mates loaded twice, where once would do.
  for group in order.chunks_by(plant => pairs.groups[plant]) {
    invariant is_permutation(best.order, order) and best.layout.block_size == block_size

    moved = best.at_next_band(best.place_of(group[0]), limit) else continue
    if moved.load_count(pairs, limit) < best.load_count(pairs, limit) { best = moved }
  }

  best
}

// Moves the plants from `start` on to the beginning of a band. The last plants fill the gap, so the
// blocks stay full. Returns none if they begin a band already, or there's no later one.
fn Placement.at_next_band(self, start: Place, limit: BlockLimit) -> Placement? {
  claim if result is some(moved) {
    is_permutation(moved.order, @order) and moved.layout == @layout
  }

  gap = (-start).floor_mod(try (limit - 1).checked_mul(@layout.block_size))
  end = @order.size - gap
  if gap == 0 or end <= start { return none }
  order = @order[..start] + @order[end..] + @order[start..end]
  Placement.in_order(order, @places.size, @layout.block_size)
}

fn Placement.load_count(self, pairs: Eligibility, limit: BlockLimit) -> Size {
  proved require @is_for(pairs)

  routes.load_count(@tiles(pairs), limit)
}

fn Placement.in_order(take order: List<Plant>, plant_count: Size, block_size: Count) -> Placement {
  proved require has_no_repeats(order)
  claim result.order == order and result.layout.block_size == block_size

  var places: List<Place?> = List.filled(plant_count, none)
  for place, plant in order { places[plant] = place }

  Placement { layout: Layout { plant_count: order.size, block_size }, order, places }
}

pub fn Placement.place_of(self, plant: Plant) -> Place {
  @places[plant] else panic("each plant of an eligible pair has a place")
}

pub fn Placement.block_of(self, plant: Plant) -> Block {
  claim result == @block_at(plant)

  @place_of(plant) / @layout.block_size
}

pub fn Placement.plants_in(self, block: Block) -> [Plant] {
  claim every plant: Plant { result.has(plant) == (@block_at(plant) == block) }

  start = @layout.first_place(block)
  @order[start..start + @layout.size_of(block)]
}

// Returns the tiles that have an eligible pair, or all of them in a run on all pairs.
pub fn Placement.tiles(self, pairs: Eligibility) -> List<Tile> {
  proved require @is_for(pairs)

  // No eligible pair is left out, and no tile is compared for nothing.
  claim every first: Plant {
    every second: Plant {
      if pairs.is_eligible(first, second) {
        @tile_at(first, second) is some(tile) and result.has(tile)
      }
    }
  }

  claim if pairs.is_restricted {
    every tile in result { @have_a_pair(pairs, tile.low, tile.high) }
  }

  proof @has_each_pair(pairs)
  if not pairs.is_restricted { return blocks.all_tiles(@layout.block_count()) }

  var tiles = List<Tile>()
  for low in 0..@layout.block_count() {
    invariant every tile in tiles { @have_a_pair(pairs, tile.low, tile.high) }
    invariant every first: Plant {
      every second: Plant {
        if pairs.is_eligible(first, second)
            and 0 <= @block_at(first) < low
            and @block_at(first) <= @block_at(second) {
          tiles.has(Tile { low: @block_at(first), high: @block_at(second) })
        }
      }
    }

    spec earlier = tiles
    mates = @blocks_to_meet(low, pairs).keys()
    for at, high in mates {
      invariant every tile in earlier { tiles.has(tile) }
      invariant every done in mates[..at] {
        if done >= low { tiles.has(Tile { low, high: done }) }
      }

      if high >= low { tiles.push(Tile { low, high }) }
    }
  }

  tiles
}

// Returns the blocks that have a mate for any of this one's plants.
fn Placement.blocks_to_meet(self, block: Block, pairs: Eligibility) -> Set<Block> {
  proved require @is_for(pairs)
  claim every other in result { @have_a_pair(pairs, block, other) }
  claim every plant: Plant {
    if @block_at(plant) == block { @has_mates(pairs, plant, result) }
  }

  proof @has_each_pair(pairs)
  own = @plants_in(block)
  var found = Set<Block>()
  for at, plant in own {
    invariant every other in found { @have_a_pair(pairs, block, other) }
    invariant every earlier in 0..at { @has_mates(pairs, own[earlier], found) }

    // Another plant of the same group would add nothing.
    if at > 0 and pairs.groups[own[at - 1]] == pairs.groups[plant] {
      proof pairs.share_mates(own[at - 1], plant)
      prove @has_mates(pairs, own[at - 1], found)
      prove @block_at(own[at - 1]) == block and @block_at(plant) == block
      prove @has_mates(pairs, plant, found)
      continue
    }

    spec earlier = found
    mates = pairs.mates_of(plant)
    for done, mate in mates {
      invariant every other in found { @have_a_pair(pairs, block, other) }
      invariant every other in earlier { found.has(other) }
      invariant every met in mates[..done] {
        met == plant or (@block_at(met) >= 0 and found.has(@block_at(met)))
      }

      if mate != plant { found.add(@block_of(mate)) }
    }

    prove @has_mates(pairs, plant, found)
  }

  found
}
