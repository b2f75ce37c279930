// What the tests of the schedule and of whole runs share about teams of helpers.
import ./blocks { BlockLimit }

// Small ranges, so that drawn values often coincide.
pub type Few = Int where 0 <= it < 4
pub type Several = Int where 0 <= it < 12
pub type BlockSize = Int where 1 <= it <= 4
pub type HelperCount = Int where 1 <= it <= 5
pub type Room = Int where 2 <= it <= 5  // How many blocks fit in a helper.

pub table Limit | max_blocks: Int {
  two           | 2
  three         | 3
  four          | 4
  ample         | 64
}

// A drawn team.
pub data Shape { helper_count: HelperCount, limit: Limit }

pub fn Shape.options(self) -> Text { "--helpers {@helper_count} --max-blocks {@limit.max_blocks}" }

// For a run on all pairs.
pub fn expect_nearly_fewest_loads(loads: Int, block_count: Int, limit: BlockLimit) {
  // A block that's loaded meets at most limit - 1 others, and every two blocks have to meet.
  fewest = (block_count * (block_count - 1) / 2).ceil_div(limit - 1)
  expect fewest <= loads <= fewest * 115 / 100
}
