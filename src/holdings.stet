// What one helper is known to hold. Every request for a helper is made here.
import ./blocks { Block, BlockLimit, Tile }
import ./routes { Route }

pub type Step = load(Block) | drop(Block) | compare(Tile)

// A helper has one request at a time, and `loaded` changes only when it confirms that request.
pub type Holdings {
  pub readonly limit: BlockLimit,
  pub readonly loaded: Set<Block> = Set(),
  pub readonly awaiting: Step? = none,
}
  // No helper is asked to hold more than its limit, counting a block that's on its way.
  claim @loaded.size <= @limit
  claim if @awaiting is some(:load(_)) { @loaded.size < @limit }

  // A block that's loaded isn't sent again.
  claim if @awaiting is some(:load(block)) { not @loaded.has(block) }

  // A comparison is requested only after both blocks are confirmed loaded.
  claim if @awaiting is some(:compare(tile)) { @loaded.has(tile.low) and @loaded.has(tile.high) }

pub fn Holdings.new(limit: BlockLimit) -> Holdings {
  claim result.limit == limit and result.loaded.is_empty() and result.awaiting is none

  Holdings { limit }
}

// Returns the next request on the way to comparing `tile`. `route` is what will follow that tile.
pub fn Holdings.request(edit self, tile: Tile, route: Route) -> Step {
  proved require @awaiting is none
  claim @awaiting == result and identical(@loaded, old @loaded) and @limit == old @limit
  claim if result is :compare(compared) { compared == tile }
  claim if result is :load(block) { tile.needs(block) }

  // A block stays loaded until its room is needed.
  claim if result is :drop(_) { @loaded.size == @limit }
  claim if @loaded.has(tile.low) and @loaded.has(tile.high) { result is :compare(_) }

  wanted = if @loaded.has(tile.low) { tile.high } else { tile.low }
  step: Step = if @loaded.has(wanted) {
    :compare(tile)
  } else if @loaded.size < @limit {
    :load(wanted)
  } else {
    :drop(routes.needed_last(@loaded.keys().filter(block => not tile.needs(block)), route))
  }

  @awaiting = step
  step
}

// Records that the helper says it has done `step`. Returns false if it wasn't asked to.
pub fn Holdings.confirm(edit self, step: Step) -> Bool {
  claim result == (old @awaiting == step) and @limit == old @limit
  claim if result { @awaiting is none } else { identical(self, old self) }

  // A block counts as loaded from the confirmation of its load until that of its drop.
  claim every block: Block {
    @loaded.has(block)
      == if (old @loaded).has(block) {
        not (result and step == :drop(block))
      } else {
        result and step == :load(block)
      }
  }

  if @awaiting != step { return false }
  @awaiting = none
  match step {
    :load(block) => { @loaded.add(block) }
    :drop(block) => { @loaded.swap_remove(block) }
    :compare(_) => {}
  }

  true
}
