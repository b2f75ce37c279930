fn similarity_of(left_ploidy: Ploidy, left: Str, right_ploidy: Ploidy, right: Str) -> Similarity? {
  Genotype.parse(left_ploidy, left).similarity(Genotype.parse(right_ploidy, right))
}

expect similarity_of(2, "012", 2, "012") == Similarity { score: 1_000_000, shared_markers: 3 }
expect similarity_of(2, "02", 3, "30") == Similarity { score: 0, shared_markers: 2 }
expect similarity_of(2, "1", 4, "2") == Similarity { score: 1_000_000, shared_markers: 1 }
expect similarity_of(2, "1", 3, "1") == Similarity { score: 833_333, shared_markers: 1 }

test "a marker that wasn't called is left out, and isn't read as zero" {
  expect similarity_of(2, "2.2", 2, "22.") == Similarity { score: 1_000_000, shared_markers: 1 }
  expect similarity_of(2, "0.", 2, ".0") is none
}

test "a call has to be a dot, or a digit up to the ploidy" {
  expect Genotype.parse(2, each("03", "0x", "0 ", "0/")) fails InvalidCall { marker: 2 }
}

test "a record with a bad ploidy or call is refused" {
  expect Genotype.decode([]) is none
  expect Genotype.decode(each([0, 0x00], [10, 0x00], [2, 0x03], [2, 0x30])) is none
}

fn calls_text(ploidy: Ploidy, calls: [u8?]) -> Text {
  calls.map(call => if call is some(copies) { "{copies % (ploidy + 1)}" } else { "." }).join("")
}

test "a plant reads back as it was sent" (ploidy: Ploidy, calls: List<u8?>) {
  plant = Genotype.parse(ploidy, calls_text(ploidy, calls))
  expect Genotype.decode(plant.encode()) == plant
}

test "matches the definition, worked out a marker at a time" (
  left_ploidy: Ploidy,
  right_ploidy: Ploidy,
  markers: List<(u8?, u8?)>,
  repeats: u8,
) {
  left = calls_text(left_ploidy, markers.map(marker => marker.0)).repeat(repeats)
  right = calls_text(right_ploidy, markers.map(marker => marker.1)).repeat(repeats)
  var shared = 0, alike = 0.0
  for at in 0..left.size {
    if left[at] == '.' or right[at] == '.' { continue }
    shared += 1
    alike += 1.0
      - (F64(left[at] - '0') / F64(left_ploidy) - F64(right[at] - '0') / F64(right_ploidy)).abs()
  }

  found = similarity_of(left_ploidy, left, right_ploidy, right)
  expect (found is none) == (shared == 0)
  if found is some(similarity) {
    expect similarity.shared_markers == shared
    expect (F64(similarity.score) - 1e6 * alike / F64(shared)).abs() < 0.501
  }
}

test "the largest differences don't overflow a run's sums" {
  expect similarity_of(9, "9".repeat(5001), 9, "0".repeat(5001))
    == Similarity { score: 0, shared_markers: 5001 }
}
