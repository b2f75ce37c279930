// Steps toward the claims about blocks and tiles.
part of placement

// Whether `found` has the block of each of this plant's mates.
spec fn Placement.has_mates(self, pairs: Eligibility, plant: Int, found: Set<Block>) -> Bool {
  every mate: Plant {
    if pairs.is_eligible(plant, mate) { @block_at(mate) >= 0 and found.has(@block_at(mate)) }
  }
}

proof fn Placement.has_each_pair(self, pairs: Eligibility) {
  require @is_for(pairs)
  claim every first: Plant {
    every second: Plant {
      if pairs.is_eligible(first, second) {
        @order.has(first)
          and @order.has(second)
          and 0 <= @block_at(first) < @layout.block_count()
          and 0 <= @block_at(second) < @layout.block_count()
      }
    }
  }
}

spec fn has_no_repeats(plants: [Plant]) -> Bool {
  every later, plant in plants {
    every earlier in 0..later { plants[earlier] != plant }
  }
}
