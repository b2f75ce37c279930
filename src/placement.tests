import ./trials { Trial, ploidies_of }

test "the blocks and tiles are just those that the eligible pairs need" (trial: Trial) {
  (pairs, block_size) = (trial.eligibility(), each(1, 2, 5))
  if not pairs.is_restricted { return }
  placed = Placement.new(pairs, block_size, each(2, 3))
  var used = Set<Plant>(), needed = Set<Tile>()
  for first in 0..trial.plants.size {
    for second in 0..trial.plants.size {
      if not trial.is_pair(first, second) { continue }
      used.add(first)
      (low, high) = (placed.block_of(first), placed.block_of(second))
      expect placed.plants_in(low).has(first)
      if low <= high { needed.add(Tile { low, high }) }
    }
  }

  expect placed.order.sorted() == used.keys()
  expect placed.layout.block_count() == used.size.ceil_div(block_size)
  tiles = placed.tiles(pairs)
  expect Set.of(tiles) == needed and tiles.size == needed.size
}

test "a run on all pairs keeps the input's order, and every tile" {
  (plant_count, block_size) = (each(0..6), each(1, 2))
  pairs = Eligibility.new(List.filled_by(plant_count, plant => u8(2 + plant % 3)), none, none)
  placed = Placement.new(pairs, block_size, each(2, 3))
  expect placed.order == List.filled_by(plant_count, plant => Plant(plant))
  expect placed.tiles(pairs) == blocks.all_tiles(plant_count.ceil_div(block_size))
}

test "the few plants that meet all the others come first" {
  pairs = Eligibility.new([2, 3, 4, 2, 2, 4, 2], none, ploidies_of(each("4x2", "2x4")))
  expect Placement.new(pairs, 2, 4).order == [2, 5, 0, 3, 4, 6]
}

test "a block size and a limit far beyond the input's size do no harm" {
  pairs = Eligibility.new([2, 4, 2], none, ploidies_of("4x2"))
  expect Placement.new(pairs, each(2, Int.max_value()), Int.max_value()).order == [1, 0, 2]
}
