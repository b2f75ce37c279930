// The lines that pass between the scheduler and a helper. README.md describes them for people who
// write helpers of their own.
import ./blocks { Block, Count, Tile }
import ./genotype { MarkerCount, Score, Similarity }

pub type Request =
  | load(block: Block, plants: Count, record_bytes: Count)  // The plants' records follow the line.
  | drop(Block)
  | compare(Tile)

pub type Reply = ready | loaded(Block) | dropped(Block) | scores(Tile, List<Similarity?>)

pub fn Request.line(self) -> Text {
  match self {
    :load(block, plants, record_bytes) => "load {block} {plants} {record_bytes}\n"
    :drop(block) => "drop {block}\n"
    :compare(tile) => "compare {tile.low} {tile.high}\n"
  }
}

pub fn Request.parse(line: [u8]) -> Request? {
  match (try line.utf8()).split(' ').list() {
    ["load", block, plants, record_bytes] =>
      :load(try parse_size(block), try parse_count(plants), try parse_count(record_bytes))
    ["drop", block] => :drop(try parse_size(block))
    ["compare", low, high] => :compare(try parse_tile(low, high))
    else => none
  }
}

pub fn Reply.line(self) -> Text {
  match self {
    :ready => "ready\n"
    :loaded(block) => "loaded {block}\n"
    :dropped(block) => "dropped {block}\n"
    :scores(tile, pairs) => {
      var line = "scores {tile.low} {tile.high}"
      for pair in pairs {
        line.add(if pair is some(found) { " {found.score}:{found.shared_markers}" } else { " -" })
      }

      line + "\n"
    }
  }
}

// Returns a size that no valid reply exceeds, so that a helper can't fill the scheduler's memory.
pub fn max_reply_bytes(pair_count: Size) -> Size { 64 + 32 * pair_count }

pub fn Reply.parse(line: [u8]) -> Reply? {
  words = (try line.utf8()).split(' ').list()
  match words {
    ["ready"] => :ready
    ["loaded", block] => :loaded(try parse_size(block))
    ["dropped", block] => :dropped(try parse_size(block))
    ["scores", low, high, ..] => {
      var pairs = List<Similarity?>()
      for word in words[3..] {
        pairs.push(if word == "-" { none } else { try parse_similarity(word) })
      }

      :scores(try parse_tile(low, high), pairs)
    }
    else => none
  }
}

fn parse_size(word: Str) -> Size? { Size.of(try word.parse_digits(10)) }

fn parse_count(word: Str) -> Count? { Count.of(try word.parse_digits(10)) }

fn parse_tile(low_word: Str, high_word: Str) -> Tile? {
  (low, high) = (try parse_size(low_word), try parse_size(high_word))
  if low <= high { Tile { low, high } } else { none }
}

fn parse_similarity(word: Str) -> Similarity? {
  (score, shared) = word.cut(':')
  Similarity {
    score: try Score.of(try parse_size(score)),
    shared_markers: try MarkerCount.of(try (try shared).parse_digits(10)),
  }
}

test "a request reads back as it was written" (request: Request) {
  expect Request.parse(request.line().trim_end()) == request
}

test "a reply reads back as it was written" (reply: Reply) {
  expect Reply.parse(reply.line().trim_end()) == reply
  expect reply.line().size
    <= max_reply_bytes(if reply is :scores(_, pairs) { pairs.size } else { 0 })
}

test "a blank or impossible score spoils the reply, and isn't read as zero" {
  score = each("", ":5", "0:", "0:0", "0", "NA:5", "-1:5", "1000001:5")
  expect Reply.parse("scores 0 1 7:5 {score}") is none
}

test "any line can be parsed without a panic" (line: List<u8>) {
  _ = (Request.parse(line), Reply.parse(line))
}
