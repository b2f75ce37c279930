// Lemmas about the score.
part of genotype

// The order of the input can't change a score.
pub proof fn similarity_is_symmetric(a: Genotype, b: Genotype) {
  require a.packed.size == b.packed.size
  claim if a.similarity(b) returns forward and b.similarity(a) returns backward {
    forward == backward
  }

  markers = 2 * a.packed.size
  count = shared_before(a.packed, b.packed, markers)
  total = distance_before(a.packed, a.ploidy, b.packed, b.ploidy, markers)
  scale = count * a.ploidy * b.ploidy
  prove count == shared_before(b.packed, a.packed, markers)
  prove total == distance_before(b.packed, b.ploidy, a.packed, a.ploidy, markers)
  if a.similarity(b) returns some(x) and b.similarity(a) returns some(y) {
    nearest_is_unique(x.score, y.score, 1_000_000 * (scale - total), scale)
  }
}

// A clone is never made to look like a good partner, however many of its calls are missing.
pub proof fn clones_are_alike(a: Genotype, b: Genotype) {
  require a.packed.size == b.packed.size, a.ploidy == b.ploidy
  require every marker: Size {
    if is_shared_at(a.packed, b.packed, marker) {
      call_at(a.packed, marker) == call_at(b.packed, marker)
    }
  }

  claim if a.similarity(b) is some(found) { found.score == 1_000_000 }
}

proof fn nearest_is_unique(x: Int, y: Int, numerator: Int, denominator: Int) {
  require denominator > 0, x >= 0, y >= 0
  claim if is_nearest(x, numerator, denominator) and is_nearest(y, numerator, denominator) {
    x == y
  }
}

// The sums over a run of bytes continue those over the bytes before it.
proof fn add_run(
  left: [u8],
  left_ploidy: Int,
  right: [u8],
  right_ploidy: Int,
  start: Int,
  end: Int,
) {
  require 0 <= start <= end <= left.size, left.size == right.size
  claim shared_before(left, right, 2 * end)
    == shared_before(left, right, 2 * start)
      + shared_before(left[start..end], right[start..end], 2 * (end - start))
  claim distance_before(left, left_ploidy, right, right_ploidy, 2 * end)
    == distance_before(left, left_ploidy, right, right_ploidy, 2 * start) + distance_before(
      left[start..end],
      left_ploidy,
      right[start..end],
      right_ploidy,
      2 * (end - start),
    )

  prove every marker in 0..2 * (end - start) {
    call_at(left[start..end], marker) == call_at(left, 2 * start + marker)
      and call_at(right[start..end], marker) == call_at(right, 2 * start + marker)
  }
}
