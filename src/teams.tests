// What the tests of the schedule and of whole runs share about teams of helpers.
import ./blocks { BlockLimit }

// For a run on all pairs.
pub fn expect_nearly_fewest_loads(loads: Int, block_count: Int, limit: BlockLimit) {
  // A block that's loaded meets at most limit - 1 others, and every two blocks have to meet.
  fewest = (block_count * (block_count - 1) / 2).ceil_div(limit - 1)
  expect fewest <= loads <= fewest * 115 / 100
}
