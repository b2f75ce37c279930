// What became of each tile.
import ./blocks { Tile }

// Why a tile has no scores. The messages go in the score table.
pub table Failure | message: Str {
  died            | "helper died"
  timed_out       | "helper timed out"
  bad_reply       | "helper sent an invalid reply"
  no_helper       | "no helper could be started"
}

// A tile's scores are kept on disk, and `offset` says where.
pub type Outcome = scored(offset: Size) | failed(Failure)

pub type Ledger { pub readonly outcomes: Map<Tile, Outcome> }
  // An outcome is never replaced or removed, even if a slow helper answers after its stand-in.
  claim every method {
    every tile, outcome in old @outcomes { @outcomes.get(tile) == outcome }
  }

pub fn Ledger.new() -> Ledger { Ledger { outcomes: Map() } }

pub fn Ledger.is_settled(self, tile: Tile) -> Bool { @outcomes.has(tile) }

pub spec fn Ledger.is_complete(self, tiles: [Tile]) -> Bool {
  every tile in tiles { @outcomes.has(tile) }
}

// Gives the tile this outcome, unless it has one already.
pub fn Ledger.settle(edit self, tile: Tile, outcome: Outcome) {
  claim @outcomes.get(tile) == ((old @outcomes).get(tile) else outcome)
  claim every other: Tile {
    other == tile or @outcomes.get(other) == (old @outcomes).get(other)
  }

  if not @is_settled(tile) { @outcomes[tile] = outcome }
}

pub fn Ledger.fail_all(edit self, tiles: [Tile], cause: Failure) {
  claim every tile in tiles { @is_settled(tile) }
  claim every tile, outcome in @outcomes { (old @outcomes).has(tile) or outcome == :failed(cause) }

  for tile in tiles { @settle(tile, :failed(cause)) }
}
