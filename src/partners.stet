// One plant's least related partners.
import ./blocks { Count, Plant }
import ./genotype { Similarity }
import ./results { Verdict }

pub data Partner { plant: Plant, similarity: Similarity }

// `unscored` counts the partners that couldn't be ranked, any of which may really be less related.
pub type Shortlist { pub readonly partners: List<Partner> = [], pub readonly unscored: Int = 0 }

pub fn Shortlist.new() -> Shortlist { Shortlist {} }

// Keeps the `max_size` lowest scores, lowest first. In a tie, the one that was offered first wins.
pub fn Shortlist.offer(edit self, plant: Plant, verdict: Verdict, max_size: Count) {
  // A pair without a score is counted, and never ranked.
  claim if verdict is not :scored(_) {
    @partners == old @partners and @unscored == old @unscored + 1
  }

  // A partner is listed only with a score that it really got.
  claim every partner in @partners {
    (old @partners).has(partner)
      or (partner.plant == plant and verdict == :scored(partner.similarity))
  }

  :scored(similarity) = verdict else {
    @unscored += 1
    return
  }

  rank = @partners.partition_point(partner => partner.similarity.score <= similarity.score)
  if rank >= max_size { return }
  @partners.insert(rank, Partner { plant, similarity })
  @partners.truncate(max_size)
}

test "matches a stable sort of the pairs that have scores" (scores: List<u8?>, room: u8) {
  max_size = 1 + room % 5
  var shortlist = Shortlist.new(), scored = List<Partner>()
  for plant, score in scores {
    if score is some(value) {
      similarity = Similarity { score: value % 4, shared_markers: 1 }
      scored.push(Partner { plant, similarity })
      shortlist.offer(plant, :scored(similarity), max_size)
    } else {
      shortlist.offer(plant, :failed(:died), max_size)
    }
  }

  scored.sort_by(partner => partner.similarity.score)
  expect shortlist.partners == scored.first_items(max_size)
  expect shortlist.unscored == scores.size - scored.size
}
