// One plant's marker data, and the relatedness of two plants.
part proofs/genotype

// How many sets of chromosomes a plant has. A call is one digit, so 9 is the most there can be.
pub type Ploidy = u8 where 1 <= it <= 9

pub fn parse_ploidy(text: Str) -> Ploidy? { Ploidy.of(try text.parse_digits(10)) }

// Relatedness in millionths, from 0 for opposite at every marker to a million for alike at all.
pub type Score = Int where 0 <= it <= max_score
pub const max_score = 1_000_000

pub type MarkerCount = Int where it >= 1

// A score, and how many markers it rests on. There's no such value for plants that share none.
pub data Similarity { score: Score, shared_markers: MarkerCount }

// Each byte of `packed` holds two calls, with the earlier one in its low four bits. A call is the
// number of copies of the alternate allele, or `no_call`.
pub type Genotype { ploidy: Ploidy, packed: List<u8> }

const no_call: u8 = 15

// The number of copies at this marker, or none if it wasn't called or is past the end.
spec fn call_at(packed: [u8], marker: Int) -> Int? {
  byte = try packed.get(marker / 2)
  copies = if marker % 2 == 0 { Int(byte) % 16 } else { Int(byte) / 16 }
  if copies == 15 { none } else { copies }
}

// The call at this position, counting from 1, is neither a dot nor a digit up to the ploidy.
pub data InvalidCall { marker: Int }

// Reads calls such as "01.2", in which a dot is a marker that wasn't called.
pub fn Genotype.parse(ploidy: Ploidy, calls: [u8]) -> Genotype {
  claim succeeds == every call in calls { call == '.' or '0' <= call <= '0' + ploidy }

  // Each digit is kept at its own marker. A dot is no call, and nor is the last byte's padding.
  claim if succeeds {
    result.ploidy == ploidy and every marker: Size {
      if calls.get(marker) is some(call) and call != '.' {
        call_at(result.packed, marker) == Int(call) - '0'
      } else {
        call_at(result.packed, marker) is none
      }
    }
  }

  if calls.find_where(call => not is_valid_call(call, ploidy)) is some(at) {
    fail InvalidCall { marker: at + 1 }
  }

  packed = List.filled_by(calls.size.ceil_div(2), at => {
    call_code(calls[2 * at]) | (call_code(calls.get(2 * at + 1) else '.') << 4)
  })

  Genotype { ploidy, packed }
}

fn is_valid_call(call: u8, ploidy: Ploidy) -> Bool {
  (call == '.') | ((call >= '0') & (call <= '0' + ploidy))
}

fn call_code(call: u8) -> u8 {
  if call == '.' { no_call } else { call & 15 }
}

// Returns the plant as it's sent to a helper: a byte for its ploidy, and then its packed calls.
pub fn Genotype.encode(self) -> List<u8> { concat([[@ploidy], @packed]) }

pub fn Genotype.decode(record: [u8]) -> Genotype? {
  ploidy = try Ploidy.of(try record.first())
  packed = record[1..]
  if has_call_above(packed, ploidy) { none } else { Genotype { ploidy, packed } }
}

// A record is never taken for another plant than the one that was sent.
pub proof fn record_reads_back(plant: Genotype) {
  claim if Genotype.decode(plant.encode()) is some(received) { received == plant }
}

simd fn has_call_above(packed: [u8], ploidy: Ploidy) -> Bool {
  var found: u8 = 0
  for byte in packed {
    (low, high) = (byte & 15, byte >> 4)
    found |= u8((low > ploidy) & (low != no_call)) | u8((high > ploidy) & (high != no_call))
  }

  found != 0
}

spec fn is_shared_at(left: [u8], right: [u8], marker: Int) -> Bool {
  call_at(left, marker) is not none and call_at(right, marker) is not none
}

// |a / left_ploidy - b / right_ploidy| for the calls a and b, multiplied by both ploidies.
spec fn difference_at(
  left: [u8],
  left_ploidy: Int,
  right: [u8],
  right_ploidy: Int,
  marker: Int,
) -> Int {
  a = call_at(left, marker) else return 0
  b = call_at(right, marker) else return 0
  (a * right_ploidy - b * left_ploidy).abs()
}

spec fn shared_before(left: [u8], right: [u8], end: Int) -> Int {
  range_list(0, end).count(marker => is_shared_at(left, right, marker))
}

spec fn distance_before(
  left: [u8],
  left_ploidy: Int,
  right: [u8],
  right_ploidy: Int,
  end: Int,
) -> Int {
  range_list(0, end).sum(marker => difference_at(left, left_ploidy, right, right_ploidy, marker))
}

// Whether `rounded` is the whole number that's nearest to the fraction, or the even one of two.
pub spec fn is_nearest(rounded: Int, numerator: Int, denominator: Int) -> Bool {
  twice_error = 2 * (rounded * denominator - numerator).abs()
  twice_error < denominator or (twice_error == denominator and rounded % 2 == 0)
}

// The definition of the score, a marker at a time and in exact arithmetic.
pub spec fn Genotype.has_similarity(self, other: Genotype, answer: Similarity?) -> Bool {
  markers = 2 * @packed.size
  shared = shared_before(@packed, other.packed, markers)
  distance = distance_before(@packed, @ploidy, other.packed, other.ploidy, markers)
  scale = shared * @ploidy * other.ploidy
  found = answer else return shared == 0
  found.shared_markers == shared and is_nearest(found.score, 1_000_000 * (scale - distance), scale)
}

// Identity by state: 1 less the mean difference in the plants' shares of the alternate allele,
// over the markers that were called in both. Returns none if there are no such markers.
pub fn Genotype.similarity(self, other: Genotype) -> Similarity? {
  require @packed.size == other.packed.size

  claim @has_similarity(other, result)

  var shared = 0, distance = 0
  for start in 0..@packed.size by run_bytes {
    invariant shared == shared_before(@packed, other.packed, 2 * min(start, @packed.size))
    invariant distance
      == distance_before(@packed, @ploidy, other.packed, other.ploidy, 2 * min(start, @packed.size))

    end = min(start + run_bytes, @packed.size)
    (run_shared, run_distance) =
      compare_run(@packed[start..end], @ploidy, other.packed[start..end], other.ploidy)
    proof add_run(@packed, @ploidy, other.packed, other.ploidy, start, end)
    shared += run_shared
    distance += run_distance
  }

  shared_markers = try MarkerCount.of(shared)
  max_distance = shared * @ploidy * other.ploidy
  score = (max_distance - distance).mul_div(max_score, max_distance, :half_even)
    else panic("a score is at most a million")
  Similarity { score, shared_markers }
}

// A byte adds less than 256 to a distance, so the sums for this many fit 16-bit vector lanes.
const run_bytes = 256

// Returns how many markers were called in both plants, and the sum of their differences. Each call
// is multiplied by the other plant's ploidy, which puts both over the same denominator.
simd fn compare_run(
  left: [u8],
  left_ploidy: Ploidy,
  right: [u8],
  right_ploidy: Ploidy,
) -> (u16, u16) {
  require left.size == right.size, left.size <= run_bytes
  claim result.0 == shared_before(left, right, 2 * left.size)
  claim result.1 == distance_before(left, left_ploidy, right, right_ploidy, 2 * left.size)

  var shared: u16 = 0, distance: u16 = 0
  for at in 0..left.size {
    invariant shared <= 2 * at and distance <= 255 * at
    invariant shared == shared_before(left, right, 2 * at)
    invariant distance == distance_before(left, left_ploidy, right, right_ploidy, 2 * at)

    low = compare_calls(left[at] & 15, left_ploidy, right[at] & 15, right_ploidy)
    high = compare_calls(left[at] >> 4, left_ploidy, right[at] >> 4, right_ploidy)
    shared += low.0 + high.0
    distance += low.1 + high.1
  }

  (shared, distance)
}

inline fn compare_calls(
  left: u8,
  left_ploidy: Ploidy,
  right: u8,
  right_ploidy: Ploidy,
) -> (u8, u8) {
  require left <= no_call, right <= no_call

  is_shared = (left != no_call) & (right != no_call)
  (a, b) = (left * right_ploidy, right * left_ploidy)
  (u8(is_shared), if is_shared { max(a, b) - min(a, b) } else { 0 })
}
