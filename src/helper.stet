// The comparison helper. It answers requests from standard input, one at a time.
import io
import ./blocks { Block, BlockLimit, Count, Tile }
import ./genotype { Genotype, Similarity }
import ./protocol { Reply, Request }

// A request that a correct scheduler never makes. The helper gives up, and doesn't guess.
pub table Refusal   | message: LogLine {
  unknown_request   | "that isn't a request"
  over_limit        | "it was asked to hold more blocks than its limit"
  already_loaded    | "that block is already loaded"
  not_loaded        | "that block isn't loaded"
  cut_short         | "the input ended in the middle of a block"
  invalid_record    | "a plant's record is invalid"
  different_markers | "the plants don't all have the same number of markers"
}

type Helper {
  limit: BlockLimit,
  held: Map<Block, List<Genotype>> = Map(),
  record_bytes: Count? = none,
}

pub fn serve(limit: BlockLimit) {
  var helper = Helper { limit }, input = io.stdin()
  io.write_stdout(Reply.ready.line())
  while input.read_line() is some(line) {
    request = Request.parse(line) else fail Refusal.unknown_request
    reply = match request {
      :load(block, plants, record_bytes) => helper.load(block, plants, record_bytes, edit input)
      :drop(block) => helper.drop(block)
      :compare(tile) => helper.compare(tile)
    }

    io.write_stdout(reply.line())
  }
}

fn Helper.load(
  edit self,
  block: Block,
  plant_count: Count,
  record_bytes: Count,
  edit input: io.Reader,
) -> Reply {
  if @held.has(block) { fail Refusal.already_loaded }
  if @held.size >= @limit { fail Refusal.over_limit }
  if @record_bytes is some(expected) and expected != record_bytes { fail Refusal.different_markers }
  @record_bytes = record_bytes

  // Reading a plant at a time keeps a second copy of the block out of memory.
  var plants = List<Genotype>()
  for _ in 0..plant_count {
    if input.fill(record_bytes) < record_bytes { fail Refusal.cut_short }
    plants.push(Genotype.decode(input.buffered()[..record_bytes]) else fail Refusal.invalid_record)
    input.skip(record_bytes)
  }

  @held[block] = plants
  :loaded(block)
}

fn Helper.drop(edit self, block: Block) -> Reply {
  if @held.swap_remove(block) is none { fail Refusal.not_loaded }
  :dropped(block)
}

fn Helper.compare(self, tile: Tile) -> Reply {
  // The answer has each pair's own score, at the position where the scheduler looks for it.
  claim succeeds == (@held.has(tile.low) and @held.has(tile.high))
  claim if succeeds {
    result is :scores(answered, answers)
      and answered == tile
      and answers.size == tile.pairs_before(@held[tile.low].size, @held[tile.high].size)
      and has_rows(answers, tile, @held[tile.low], @held[tile.high])
  }

  rows = @held.get(tile.low) else fail Refusal.not_loaded
  columns = @held.get(tile.high) else fail Refusal.not_loaded
  var pairs = List<Similarity?>()
  for row, plant in rows {
    invariant pairs.size == tile.pairs_before(row, columns.size)
    invariant has_rows(pairs, tile, rows[..row], columns)

    first_column = if tile.low == tile.high { row + 1 } else { 0 }
    spec earlier = pairs
    for at, other in columns[first_column..] {
      invariant pairs.size == earlier.size + at and pairs[..earlier.size] == earlier
      invariant every column in first_column..first_column + at {
        is_answer(pairs, earlier.size + column - first_column, plant, columns[column])
      }

      pairs.push(plant.similarity(other))
    }
  }

  :scores(tile, pairs)
}

spec fn is_answer(pairs: [Similarity?], position: Int, plant: Genotype, other: Genotype) -> Bool {
  0 <= position < pairs.size and plant.has_similarity(other, pairs[position])
}

spec fn has_rows(pairs: [Similarity?], tile: Tile, rows: [Genotype], columns: [Genotype]) -> Bool {
  every row in 0..rows.size {
    every column in 0..columns.size {
      if tile.low != tile.high or row < column {
        is_answer(pairs, tile.position(row, column, columns.size), rows[row], columns[column])
      }
    }
  }
}
