// One plant's marker data, and the relatedness of two plants.

// How many sets of chromosomes a plant has. A call is one digit, so 9 is the most there can be.
pub type Ploidy = u8 where 1 <= it <= 9

// Relatedness in millionths, from 0 for opposite at every marker to a million for alike at all.
pub type Score = Int where 0 <= it <= max_score
pub const max_score = 1_000_000

pub type MarkerCount = Int where it >= 1

// A score, and how many markers it rests on. There's no such value for plants that share none.
pub data Similarity { score: Score, shared_markers: MarkerCount }

// Each byte of `packed` holds two calls, with the earlier one in its low four bits. A call is the
// number of copies of the alternate allele, or `no_call`.
pub type Genotype { ploidy: Ploidy, packed: List<u8> }

const no_call: u8 = 15

// The call at this position, counting from 1, is neither a dot nor a digit up to the ploidy.
pub data InvalidCall { marker: Int }

// Reads calls such as "01.2", in which a dot is a marker that wasn't called.
pub fn Genotype.parse(ploidy: Ploidy, calls: [u8]) -> Genotype {
  if calls.find_where(call => not is_valid_call(call, ploidy)) is some(at) {
    fail InvalidCall { marker: at + 1 }
  }

  packed = List.filled_by(calls.size.ceil_div(2), at => {
    call_code(calls[2 * at]) | (call_code(calls.get(2 * at + 1) else '.') << 4)
  })

  Genotype { ploidy, packed }
}

fn is_valid_call(call: u8, ploidy: Ploidy) -> Bool {
  (call == '.') | ((call >= '0') & (call <= '0' + ploidy))
}

fn call_code(call: u8) -> u8 {
  if call == '.' { no_call } else { call & 15 }
}

// Returns the plant as it's sent to a helper: a byte for its ploidy, and then its packed calls.
pub fn Genotype.encode(self) -> List<u8> { concat([[@ploidy], @packed]) }

pub fn Genotype.decode(record: [u8]) -> Genotype? {
  ploidy = try Ploidy.of(try record.first())
  packed = record[1..]
  if has_call_above(packed, ploidy) { none } else { Genotype { ploidy, packed } }
}

simd fn has_call_above(packed: [u8], ploidy: Ploidy) -> Bool {
  var found: u8 = 0
  for byte in packed {
    (low, high) = (byte & 15, byte >> 4)
    found |= u8((low > ploidy) & (low != no_call)) | u8((high > ploidy) & (high != no_call))
  }

  found != 0
}

// Identity by state: 1 less the mean difference in the plants' shares of the alternate allele,
// over the markers that were called in both. Returns none if there are no such markers.
pub fn Genotype.similarity(self, other: Genotype) -> Similarity? {
  require @packed.size == other.packed.size

  var shared = 0, distance = 0
  for start in 0..@packed.size by run_bytes {
    end = min(start + run_bytes, @packed.size)
    (run_shared, run_distance) =
      compare_run(@packed[start..end], @ploidy, other.packed[start..end], other.ploidy)
    shared += run_shared
    distance += run_distance
  }

  shared_markers = try MarkerCount.of(shared)
  max_distance = shared * @ploidy * other.ploidy
  score = (max_distance - distance).mul_div(max_score, max_distance, :half_even)
    else panic("a score is at most a million")
  Similarity { score, shared_markers }
}

// A byte adds less than 256 to a distance, so the sums for this many fit 16-bit vector lanes.
const run_bytes = 256

// Returns how many markers were called in both plants, and the sum of their differences. Each call
// is multiplied by the other plant's ploidy, which puts both over the same denominator.
simd fn compare_run(
  left: [u8],
  left_ploidy: Ploidy,
  right: [u8],
  right_ploidy: Ploidy,
) -> (u16, u16) {
  require left.size == right.size, left.size <= run_bytes

  var shared: u16 = 0, distance: u16 = 0
  for at in 0..left.size {
    invariant shared <= 2 * at and distance <= 255 * at

    low = compare_calls(left[at] & 15, left_ploidy, right[at] & 15, right_ploidy)
    high = compare_calls(left[at] >> 4, left_ploidy, right[at] >> 4, right_ploidy)
    shared += low.0 + high.0
    distance += low.1 + high.1
  }

  (shared, distance)
}

inline fn compare_calls(
  left: u8,
  left_ploidy: Ploidy,
  right: u8,
  right_ploidy: Ploidy,
) -> (u8, u8) {
  require left <= no_call, right <= no_call

  is_shared = (left != no_call) & (right != no_call)
  (a, b) = (left * right_ploidy, right * left_ploidy)
  (u8(is_shared), if is_shared { max(a, b) - min(a, b) } else { 0 })
}
