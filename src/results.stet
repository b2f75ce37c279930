// The result for each pair. Scores wait in a scratch file, since their number grows with the square
// of the plants'.
import io
import ./blocks { Plant, Tile }
import ./eligibility { Group }
import ./genotype { MarkerCount, Similarity }
import ./ledger { Failure, Ledger }
import ./placement { Placement }

// Only the first case has a score, so no code can read one from the others.
pub type Verdict = scored(Similarity) | too_few_markers(shared: Int) | failed(Failure)

// A failed sample has so few calls that it can look unrelated by chance.
pub fn default_min_shared(marker_count: Size) -> MarkerCount {
  if marker_count == 0 { return 1 }  // An input with no plants has no markers, and no pairs.
  min(marker_count.ceil_div(4), 1000)
}

pub fn judge(answer: Similarity?, min_shared: MarkerCount) -> Verdict {
  // A pair's score is the one that its helper gave, and it has one if enough markers were shared.
  claim if result is :scored(similarity) { answer == similarity }
  claim (result is :scored(_)) == (answer is some(given) and given.shared_markers >= min_shared)

  found = answer else return :too_few_markers(0)
  if found.shared_markers >= min_shared {
    :scored(found)
  } else {
    :too_few_markers(found.shared_markers)
  }
}

pub data ScoreFile { file: io.File }

// A pair is stored as its count of shared markers, which is 0 if it has no score, and its score.
const pair_bytes = 12

fn encode_pair(answer: Similarity?) -> List<u8> {
  found = answer else return List.filled(pair_bytes, u8(0))
  concat([u64(found.shared_markers).le_bytes(), u32(found.score).le_bytes()])
}

fn decode_pair(stored: [u8]) -> Similarity? {
  require stored.size == pair_bytes

  shared_markers = try MarkerCount.of(stored.load_le64(0))
  Similarity { shared_markers, score: stored.load_le32(8) }
}

// A missing score comes back missing, and a score of zero comes back as zero.
pub proof fn stored_pair_reads_back(answer: Similarity?) {
  claim decode_pair(encode_pair(answer)) == answer
}

// Whether a tile that was stored at `offset` has this answer at this position.
spec fn is_stored(stored: [u8], offset: Int, position: Int, answer: Similarity?) -> Bool {
  at = offset + position * pair_bytes
  0 <= at <= stored.size - pair_bytes and stored[at..at + pair_bytes] == encode_pair(answer)
}

// Stores a tile's answers, and returns their offset.
pub fn ScoreFile.add(self, answers: [Similarity?]) -> Size {
  claim before io.File.add(_, bytes) {
    every position, answer in answers { is_stored(bytes, 0, position, answer) }
  }

  var encoded = List<u8>()
  for done, answer in answers {
    invariant encoded.size == done * pair_bytes

    encoded.append(encode_pair(answer))
  }

  offset = @file.size()
  @file.add(encoded)
  offset
}

pub data Results { placement: Placement, ledger: Ledger, scores: ScoreFile }

// Whether this is the tile's failure, or follows from the answer that the score file has there.
spec fn Results.is_verdict_at(
  self,
  stored: [u8],
  min_shared: MarkerCount,
  tile: Tile,
  position: Int,
  verdict: Verdict,
) -> Bool {
  match @ledger.outcomes.get(tile) {
    some(:failed(cause)) => verdict == :failed(cause)
    some(:scored(offset)) => every answer: Similarity? {
      if is_stored(stored, offset, position, answer) { verdict == judge(answer, min_shared) }
    }
    none => false
  }
}

// Whether this is the pair's own verdict, if `stored` is what the score file holds.
pub spec fn Results.is_verdict(
  self,
  stored: [u8],
  min_shared: MarkerCount,
  first: Plant,
  second: Plant,
  verdict: Verdict,
) -> Bool {
  (some(some(a)), some(some(b))) =
    (@placement.places.get(first), @placement.places.get(second)) else return false
  if a == b { return false }
  (low, high, size) = (min(a, b), max(a, b), @placement.layout.block_size)
  tile = Tile { low: low / size, high: high / size }
  column_count = min(size, @placement.layout.plant_count - tile.high * size)
  @is_verdict_at(
    stored,
    min_shared,
    tile,
    tile.position(low % size, high % size, column_count),
    verdict,
  )
}

data ReadTile { tile: Tile, verdicts: List<Verdict> }

// The tiles that are in memory. As the rows follow the input, each group's plants go through their
// blocks one at a time. So each group has a strip, with room for one tile for each block of mates.
pub type Strips { slots: List<ReadTile?> }

pub spec fn Strips.is_from(self, found: Results, stored: [u8], min_shared: MarkerCount) -> Bool {
  every slot in @slots {
    if slot is some(held) {
      every position, verdict in held.verdicts {
        found.is_verdict_at(stored, min_shared, held.tile, position, verdict)
      }
    }
  }
}

pub fn Strips.new(found: Results, group_count: Size) -> Strips {
  Strips { slots: List.filled(group_count * found.placement.layout.block_count(), none) }
}

// `group` is that of `first`.
pub fn Strips.verdict(
  edit self,
  found: Results,
  min_shared: MarkerCount,
  group: Group,
  first: Plant,
  second: Plant,
) -> Verdict {
  claim never uses files except [files.read]
  claim every stored: List<u8> {
    if succeeds
        and io.holds(found.scores.file.name, stored)
        and (old self).is_from(found, stored, min_shared) {
      @is_from(found, stored, min_shared)
        and found.is_verdict(stored, min_shared, first, second, result)
    }
  }

  layout = found.placement.layout
  (own, other) = (found.placement.place_of(first), found.placement.place_of(second))
  (low, high) = (min(own, other), max(own, other))
  (tile, position) = (layout.tile_of(low, high), layout.position_in_tile(low, high))
  slot = group * layout.block_count() + if own < other { tile.high } else { tile.low }
  if @slots[slot] is some(held) and held.tile == tile { return held.verdicts[position] }

  verdicts = found.verdicts(tile, min_shared)
  verdict = verdicts[position]
  @slots[slot] = ReadTile { tile, verdicts }
  verdict
}

fn Results.verdicts(self, tile: Tile, min_shared: MarkerCount) -> List<Verdict> {
  claim every stored: List<u8> {
    if succeeds and io.holds(@scores.file.name, stored) {
      every position, verdict in result {
        @is_verdict_at(stored, min_shared, tile, position, verdict)
      }
    }
  }

  pair_count = @placement.layout.pair_count(tile)
  match @ledger.outcomes.get(tile) else panic("a finished schedule has settled every tile") {
    :failed(cause) => List.filled(pair_count, Verdict.failed(cause))
    :scored(offset) => {
      stored = @scores.file.read_exact(offset, pair_count * pair_bytes)
        else panic("the ledger only names scores that were stored")
      stored.chunks(pair_bytes).map(pair => judge(decode_pair(pair), min_shared))
    }
  }
}
