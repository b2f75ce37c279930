// One plant's least related partners, and its mean relatedness to all of its partners.
import ./blocks { Count, Plant }
import ./genotype { Score, Similarity, is_nearest }
import ./results { Verdict }

pub data Partner { plant: Plant, similarity: Similarity }

pub data Offer { plant: Plant, verdict: Verdict }

// The lower score ranks first, and in a tie, the plant that's earlier in the input.
spec fn Partner.ranks_before(self, plant: Plant, score: Int) -> Bool {
  @similarity.score < score or (@similarity.score == score and @plant < plant)
}

spec fn Partner.is_from(self, offer: Offer) -> Bool {
  offer.plant == @plant and offer.verdict == :scored(@similarity)
}

spec fn scores_in(offers: [Offer]) -> [Int] {
  offers.filter_map(offer => if offer.verdict is :scored(given) { given.score } else { none })
}

// `unscored` counts the partners that couldn't be ranked, any of which may really be less related.
pub type Shortlist {
  pub readonly max_size: Count,
  pub readonly partners: List<Partner> = [],
  pub readonly unscored: Int = 0,
  scored: Int = 0,
  score_sum: Int = 0,  // This includes the scores that the list has no room for.
  pub readonly offered: ProofOnly<List<Offer>> = proof_only([]),
}
  // Every pair without a score is counted, and the others fill the list as far as they can.
  claim @unscored == @offered.count(offer => offer.verdict is not :scored(_))
  claim @partners.size == min(@max_size, @offered.size - @unscored)

  // The mean comes from every score that was offered, and nothing else.
  claim @scored == scores_in(@offered).size and @score_sum == scores_in(@offered).sum()

  // No plant is offered twice.
  claim every later, offer in @offered {
    every earlier in 0..later { @offered[earlier].plant < offer.plant }
  }

  // The list is in order, and has only scores that were really given.
  claim every later, partner in @partners {
    every earlier in 0..later {
      @partners[earlier].ranks_before(partner.plant, partner.similarity.score)
    }
  }
  claim every partner in @partners {
    any offer in @offered { partner.is_from(offer) }
  }

  // A scored partner is left out only if the list is full of those that rank before it.
  claim every offer in @offered {
    if offer.verdict is :scored(similarity) {
      (any partner in @partners { partner.is_from(offer) })
        or (@partners.size == @max_size
          and every partner in @partners { partner.ranks_before(offer.plant, similarity.score) })
    }
  }

pub spec fn Shortlist.was_offered(self, plant: Int) -> Bool {
  any offer in @offered { offer.plant == plant }
}

pub fn Shortlist.new(max_size: Count) -> Shortlist {
  claim result.max_size == max_size and result.offered.is_empty()

  Shortlist { max_size }
}

// Keeps the `max_size` lowest scores, lowest first. Plants are offered in the input's order.
pub fn Shortlist.offer(edit self, plant: Plant, verdict: Verdict) {
  proved require every earlier in @offered { earlier.plant < plant }
  claim @offered == old @offered + [Offer { plant, verdict }] and @max_size == old @max_size

  @offered = proof_only(@offered + [Offer { plant, verdict }])
  :scored(similarity) = verdict else {
    @unscored += 1
    return
  }

  @scored += 1
  @score_sum += similarity.score
  rank = @partners.partition_point(partner => partner.similarity.score <= similarity.score)
  if rank >= @max_size { return }
  @partners.insert(rank, Partner { plant, similarity })
  @partners.truncate(@max_size)
}

// Dividing by every pair that was offered would read each missing score as zero.
pub fn Shortlist.mean(self) -> Score? {
  spec scores = scores_in(@offered)
  claim (result is none) == every offer in @offered { offer.verdict is not :scored(_) }
  claim if result is some(mean) { is_nearest(mean, scores.sum(), scores.size) }

  // However many scores are missing, a plant's mean is never below its lowest real score.
  claim if result is some(mean) {
    any offer in @offered { offer.verdict is :scored(given) and given.score <= mean }
  }

  if @scored == 0 { return none }
  @score_sum.mul_div(1, @scored, :half_even) else panic("a mean is at most its sum")
}

// The same scores give the same mean, whatever their order, the missing ones and the list's size.
pub proof fn mean_ignores_order(a: Shortlist, b: Shortlist) {
  require is_permutation(scores_in(a.offered), scores_in(b.offered))
  claim a.mean() == b.mean()
}

// Returns the plant with the lowest mean, and that mean. In a tie, it's the first in the input.
pub fn lowest_mean(shortlists: [Shortlist]) -> (Plant, Score)? {
  claim (result is none) == every shortlist in shortlists { shortlist.mean() is none }
  claim if result is some((chosen, least)) {
    chosen < shortlists.size
      and shortlists[chosen].mean() == least
      and every plant, shortlist in shortlists {
        if shortlist.mean() is some(mean) { least < mean or (least == mean and chosen <= plant) }
      }
  }

  var lowest: (Plant, Score)? = none
  for plant, shortlist in shortlists {
    mean = shortlist.mean() else continue
    if lowest is some((_, earlier_mean)) and earlier_mean <= mean { continue }
    lowest = (plant, mean)
  }

  lowest
}

test "matches a stable sort of the pairs that have scores" (scores: List<u8?>, room: u8) {
  max_size = 1 + room % 5
  var shortlist = Shortlist.new(max_size), scored = List<Partner>()
  for plant, score in scores {
    if score is some(value) {
      similarity = Similarity { score: value % 4, shared_markers: 1 }
      scored.push(Partner { plant, similarity })
      shortlist.offer(plant, :scored(similarity))
    } else {
      shortlist.offer(plant, :failed(:died))
    }
  }

  scored.sort_by(partner => partner.similarity.score)
  expect shortlist.partners == scored.first_items(max_size)
  expect shortlist.unscored == scores.size - scored.size
}
