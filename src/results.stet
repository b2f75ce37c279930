// The result for each pair. Scores wait in a scratch file, since their number grows with the square
// of the plants'.
import io
import ./blocks { Layout, Plant, Tile }
import ./genotype { MarkerCount, Similarity }
import ./ledger { Failure, Ledger }

// Only the first case has a score, so no code can read one from the others.
pub type Verdict = scored(Similarity) | too_few_markers(shared: Int) | failed(Failure)

pub fn judge(answer: Similarity?, min_shared: MarkerCount) -> Verdict {
  // A pair's score is the one that its helper gave, and it has one if enough markers were shared.
  claim if result is :scored(similarity) { answer == similarity }
  claim (result is :scored(_)) == (answer is some(given) and given.shared_markers >= min_shared)

  found = answer else return :too_few_markers(0)
  if found.shared_markers >= min_shared {
    :scored(found)
  } else {
    :too_few_markers(found.shared_markers)
  }
}

pub data ScoreFile { file: io.File }

// A pair is stored as its count of shared markers, which is 0 if it has no score, and its score.
const pair_bytes = 12

fn encode_pair(answer: Similarity?) -> List<u8> {
  found = answer else return List.filled(pair_bytes, u8(0))
  concat([u64(found.shared_markers).le_bytes(), u32(found.score).le_bytes()])
}

fn decode_pair(stored: [u8]) -> Similarity? {
  require stored.size == pair_bytes

  shared_markers = try MarkerCount.of(stored.load_le64(0))
  Similarity { shared_markers, score: stored.load_le32(8) }
}

// A missing score comes back missing, and a score of zero comes back as zero.
pub proof fn stored_pair_reads_back(answer: Similarity?) {
  claim decode_pair(encode_pair(answer)) == answer
}

// Stores a tile's answers, and returns their offset.
pub fn ScoreFile.add(self, answers: [Similarity?]) -> Size {
  offset = @file.size()
  @file.add(answers.flat_map(answer => encode_pair(answer)))
  offset
}

pub data Results { layout: Layout, ledger: Ledger, scores: ScoreFile }

// Visits every pair once, ordered by first plant and then by second. Only the tiles of one block
// are in memory at a time.
pub fn Results.each_pair<E>(
  self,
  min_shared: MarkerCount,
  visit: fn(Plant, Plant, Verdict) fails E,
) {
  for low in 0..@layout.block_count() {
    var tiles = List<List<Verdict>>()
    for high in low..@layout.block_count() { tiles.push(@verdicts(Tile { low, high }, min_shared)) }

    start = @layout.first_plant(low)
    for first in start..start + @layout.size_of(low) {
      for second in first + 1..@layout.plant_count {
        tile = tiles[@layout.tile_of(first, second).high - low]
        visit(first, second, tile[@layout.position_in_tile(first, second)])
      }
    }
  }
}

fn Results.verdicts(self, tile: Tile, min_shared: MarkerCount) -> List<Verdict> {
  pair_count = @layout.pair_count(tile)
  match @ledger.outcomes.get(tile) else panic("a finished schedule has settled every tile") {
    :failed(cause) => List.filled(pair_count, Verdict.failed(cause))
    :scored(offset) => {
      stored = @scores.file.read_exact(offset, pair_count * pair_bytes)
        else panic("the ledger only names scores that were stored")
      stored.chunks(pair_bytes).map(pair => judge(decode_pair(pair), min_shared))
    }
  }
}
