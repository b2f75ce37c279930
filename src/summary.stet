// What a run prints when it ends.
import ./eligibility { Eligibility }
import ./genotype { MarkerCount, Score }
import ./partners { Shortlist, lowest_mean }
import ./runner { Traffic }
import ./tables { Totals, score_text }

// An optional field is none if the run's options don't call for its line.
pub data Summary {
  scored: Int,
  unscored: Int,
  block_count: Int,
  traffic: Traffic,
  below_minimum: Int,
  min_shared: MarkerCount,
  ineligible: Int?,
  least_related: LeastRelated?,
}

// The plant with the lowest mean, if any has a mean.
pub type LeastRelated = plant(name: Text, mean: Score) | unknown

pub fn find_least_related(names: [Text], shortlists: [Shortlist]) -> LeastRelated {
  (plant, mean) = lowest_mean(shortlists) else return :unknown
  :plant(names[plant], mean)
}

// Returns none for a run on all pairs.
pub fn count_ineligible(pairs: Eligibility, totals: Totals) -> Int? {
  if not pairs.is_restricted { return none }
  plant_count = pairs.parents.size
  plant_count * (plant_count - 1) / 2 - totals.scored - totals.unscored
}

pub fn Summary.print(self) {
  scored = @scored.with_noun("pair", "pairs")
  Console.print("{scored} scored, {@unscored.with_commas()} without a score")
  blocks = @block_count.with_noun("block", "blocks")
  loads = @traffic.loads.with_noun("load", "loads")
  Console.print("{blocks}, {loads}, {@traffic.bytes.with_commas()} bytes of plants sent")

  // The minimum has no commas, so that it can be copied to a command line.
  if @below_minimum > 0 {
    Console.print("{@below_minimum.with_noun("pair", "pairs")} below --min-shared {@min_shared}")
  }

  if @ineligible is some(count) {
    Console.print("{count.with_noun("pair", "pairs")} not eligible")
  }

  match @least_related {
    some(:plant(name, mean)) => Console.print("lowest mean relatedness {score_text(mean)}: {name}")
    some(:unknown) => Console.print("lowest mean relatedness NA")
    none => {}
  }
}
