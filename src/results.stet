// The result for each pair. Scores wait in a scratch file, since their number grows with the square
// of the plants'.
import io
import ./blocks { Block, Layout, Plant, Tile }
import ./genotype { MarkerCount, Similarity }
import ./ledger { Failure, Ledger }

// Only the first case has a score, so no code can read one from the others.
pub type Verdict = scored(Similarity) | too_few_markers(shared: Int) | failed(Failure)

// A failed sample has so few calls that it can look unrelated by chance.
pub fn default_min_shared(marker_count: Size) -> MarkerCount {
  if marker_count == 0 { return 1 }  // An input with no plants has no markers, and no pairs.
  min(marker_count.ceil_div(4), 1000)
}

pub fn judge(answer: Similarity?, min_shared: MarkerCount) -> Verdict {
  // A pair's score is the one that its helper gave, and it has one if enough markers were shared.
  claim if result is :scored(similarity) { answer == similarity }
  claim (result is :scored(_)) == (answer is some(given) and given.shared_markers >= min_shared)

  found = answer else return :too_few_markers(0)
  if found.shared_markers >= min_shared {
    :scored(found)
  } else {
    :too_few_markers(found.shared_markers)
  }
}

pub data ScoreFile { file: io.File }

// A pair is stored as its count of shared markers, which is 0 if it has no score, and its score.
const pair_bytes = 12

fn encode_pair(answer: Similarity?) -> List<u8> {
  found = answer else return List.filled(pair_bytes, u8(0))
  concat([u64(found.shared_markers).le_bytes(), u32(found.score).le_bytes()])
}

fn decode_pair(stored: [u8]) -> Similarity? {
  require stored.size == pair_bytes

  shared_markers = try MarkerCount.of(stored.load_le64(0))
  Similarity { shared_markers, score: stored.load_le32(8) }
}

// A missing score comes back missing, and a score of zero comes back as zero.
pub proof fn stored_pair_reads_back(answer: Similarity?) {
  claim decode_pair(encode_pair(answer)) == answer
}

// Whether a tile that was stored at `offset` has this answer at this position.
spec fn is_stored(stored: [u8], offset: Int, position: Int, answer: Similarity?) -> Bool {
  at = offset + position * pair_bytes
  0 <= at <= stored.size - pair_bytes and stored[at..at + pair_bytes] == encode_pair(answer)
}

// Stores a tile's answers, and returns their offset.
pub fn ScoreFile.add(self, answers: [Similarity?]) -> Size {
  claim before io.File.add(_, bytes) {
    every position, answer in answers { is_stored(bytes, 0, position, answer) }
  }

  var encoded = List<u8>()
  for done, answer in answers {
    invariant encoded.size == done * pair_bytes

    encoded.append(encode_pair(answer))
  }

  offset = @file.size()
  @file.add(encoded)
  offset
}

pub data Results { layout: Layout, ledger: Ledger, scores: ScoreFile }

// Whether this is the tile's failure, or follows from the answer that the score file has there.
spec fn Results.is_verdict_at(
  self,
  stored: [u8],
  min_shared: MarkerCount,
  tile: Tile,
  position: Int,
  verdict: Verdict,
) -> Bool {
  match @ledger.outcomes.get(tile) {
    some(:failed(cause)) => verdict == :failed(cause)
    some(:scored(offset)) => every answer: Similarity? {
      if is_stored(stored, offset, position, answer) { verdict == judge(answer, min_shared) }
    }
    none => false
  }
}

// Whether this is the pair's own verdict, if `stored` is what the score file holds.
pub spec fn Results.is_verdict(
  self,
  stored: [u8],
  min_shared: MarkerCount,
  first: Plant,
  second: Plant,
  verdict: Verdict,
) -> Bool {
  if first >= second { return false }
  size = @layout.block_size
  tile = Tile { low: first / size, high: second / size }
  column_count = min(size, @layout.plant_count - tile.high * size)
  @is_verdict_at(
    stored,
    min_shared,
    tile,
    tile.position(first % size, second % size, column_count),
    verdict,
  )
}

// The verdicts of the pairs whose first plant is in one block. Only one strip is in memory at once.
pub type Strip { pub readonly layout: Layout, pub readonly low: Block, tiles: List<List<Verdict>> }

pub spec fn Strip.is_from(self, found: Results, stored: [u8], min_shared: MarkerCount) -> Bool {
  @layout == found.layout and every index, verdicts in @tiles {
    @low + index <= Size.largest() and every position, verdict in verdicts {
      found.is_verdict_at(
        stored,
        min_shared,
        Tile { low: @low, high: @low + index },
        position,
        verdict,
      )
    }
  }
}

pub fn Results.strip(self, low: Block, min_shared: MarkerCount) -> Strip {
  claim never uses files except [files.read]
  claim if succeeds { result.layout == @layout and result.low == low }
  claim every stored: List<u8> {
    if succeeds and io.holds(@scores.file.name, stored) { result.is_from(self, stored, min_shared) }
  }

  var strip = Strip { layout: @layout, low, tiles: [] }
  for high in low..@layout.block_count() {
    strip.tiles.push(@verdicts(Tile { low, high }, min_shared))
  }

  strip
}

pub fn Strip.verdict(self, first: Plant, second: Plant) -> Verdict {
  proved require first / @layout.block_size == @low
  claim every found: Results {
    every stored: List<u8> {
      every min_shared: MarkerCount {
        if @is_from(found, stored, min_shared) {
          found.is_verdict(stored, min_shared, first, second, result)
        }
      }
    }
  }

  @tiles[@layout.tile_of(first, second).high - @low][@layout.position_in_tile(first, second)]
}

fn Results.verdicts(self, tile: Tile, min_shared: MarkerCount) -> List<Verdict> {
  claim every stored: List<u8> {
    if succeeds and io.holds(@scores.file.name, stored) {
      every position, verdict in result {
        @is_verdict_at(stored, min_shared, tile, position, verdict)
      }
    }
  }

  pair_count = @layout.pair_count(tile)
  match @ledger.outcomes.get(tile) else panic("a finished schedule has settled every tile") {
    :failed(cause) => List.filled(pair_count, Verdict.failed(cause))
    :scored(offset) => {
      stored = @scores.file.read_exact(offset, pair_count * pair_bytes)
        else panic("the ledger only names scores that were stored")
      stored.chunks(pair_bytes).map(pair => judge(decode_pair(pair), min_shared))
    }
  }
}
