import system { FakeDisk }
import ./eligibility { Eligibility }

with Fs, Disk, FileInfo, FileControl = FakeDisk.new()

test "each pair gets its own answer or its tile's failure, in whatever order the tiles ended" {
  scores = ScoreFile { file: io.open_to_write("scores") }
  zero = Similarity { score: 0, shared_markers: 5 }
  sparse = Similarity { score: 9, shared_markers: 4 }
  close = Similarity { score: 900_000, shared_markers: 6 }
  var settled = Ledger.new()
  settled.settle(Tile { low: 1, high: 1 }, :failed(:died))
  settled.settle(Tile { low: 0, high: 1 }, :scored(scores.add([zero, none, sparse, zero])))
  settled.settle(Tile { low: 0, high: 0 }, :scored(scores.add([close])))

  var seen = List<(Plant, Plant, Verdict)>()
  placed = Placement.new(Eligibility.new([2, 2, 2, 2], none, none), 2, 2)
  results = Results { placement: placed, ledger: settled, scores }
  var strips = Strips.new(results, 1)
  for first in 0..4 {
    for second in first + 1..4 {
      seen.push((first, second, strips.verdict(results, 5, 0, first, second)))
    }
  }

  expect seen == [
    (0, 1, :scored(close)),
    (0, 2, :scored(zero)),
    (0, 3, :too_few_markers(0)),
    (1, 2, :too_few_markers(4)),
    (1, 3, :scored(zero)),
    (2, 3, :failed(:died)),
  ]
}
